// The state of one puzzle while it's being played.
import extra/undo
import ./pictures/shapes { Point }
import ./pointer { dots_passed, nearest_dot }
import ./rules/answer { Answer }
import ./rules/attempt { Attempt, Move }
import ./rules/grid { Dot, Shift }
import ./rules/puzzle { Puzzle }
import ./rules/solver { shortest_answer }
import ./rules/stroke { Refusal, Stroke }

// The pointer that holds the pen, where it was last, and the stroke as it found it.
data Grip { pointer: Int, point: Point, dot: Dot, before: List<Dot>, is_tap: Bool = true }

const steps_per_hint = 3
const first_aim = Dot(0, 0)  // This is the first letter's top left corner.

// The page is blank if what was saved has been edited into something that can't be drawn.
fn attempt_from(puzzle: Puzzle, saved: [(Int, Int)]) -> Attempt {
  Attempt(Stroke.from_pairs(puzzle, saved) else Stroke(puzzle))
}

pub helper play(puzzle: Puzzle, saved: [(Int, Int)], on.draw: Stroke, on.solve: Answer) {
  var attempt = attempt_from(puzzle, saved)
  pub var has_drawn = false         // Whether the stroke has changed since the puzzle was opened.
  pub var refusal: Refusal? = none  // Why the latest move wasn't made.
  pub var aim: Dot? = none          // The dot that's being pointed at, while the pen isn't held.
  var hinted_dots = 0
  var grip: Grip? = none
  var history = undo.History<List<Dot>>.new()

  pub live stroke = @attempt.stroke
  pub live is_lifted = @attempt.is_lifted
  pub live sight = @stroke.sight()
  pub live is_solved = @stroke.is_solved()
  pub live has_strays = not @sight.strays.is_empty()
  pub live can_undo = @history.can_undo()

  live answer = shortest_answer(puzzle) else panic("every puzzle has an answer")
  pub live pencil: List<Dot> = @answer[..@hinted_dots]
  pub live has_more_hints = @hinted_dots < @answer.size

  task open { report_answer() }

  // There may have been room to save the stroke, but not the cabinet's copy.
  fn report_answer() {
    if Answer.of(@stroke) is some(found) { on.solve(found) }
  }

  // Opens the puzzle again at a stroke that was drawn elsewhere, which isn't a move.
  pub fn take_up(latest: [(Int, Int)]) {
    if latest == @stroke.pairs() { return }
    @attempt = attempt_from(puzzle, latest)
    @has_drawn = false
    @refusal = none
    @aim = none
    @grip = none
    @history.clear()
    report_answer()
  }

  pub fn press(pointer: Int, point: Point) {
    // A second finger mustn't take the pen from the first.
    if @is_solved or (@grip?.pointer else pointer) != pointer { return }
    let_go()
    before = copy @stroke.dots
    dot = nearest_dot(point)
    @aim = none
    @refusal = make(:press(dot))
    if @refusal is not some(:too_far | :off_the_page) {
      @grip = Grip { pointer, point, dot, before }
    }
  }

  pub fn move(pointer: Int, point: Point) {
    var held = @grip else return point_at(nearest_dot(point))
    if held.pointer != pointer { return }
    for dot in dots_passed(held.point, point) {
      if dot == held.dot or @is_solved { continue }
      held = Grip { ..held, dot, is_tap: false }
      @refusal = make(:drag(dot))
    }

    @grip = Grip { ..held, point }
  }

  pub fn release(pointer: Int) {
    held = copy @grip else return
    if held.pointer != pointer { return }
    if held.is_tap { _ = make(:join_taps(held.before)) }
    let_go()
  }

  // The browser has taken this pointer away, so it wasn't a tap.
  pub fn interrupt(pointer: Int) {
    if @grip?.pointer == pointer { let_go() }
  }

  pub fn leave() { @aim = none }

  // The keys move the aim until the pen is down, and then they move the pen.
  pub fn step(shift: Shift) {
    if @is_solved { return }
    nib = @stroke.nib() else return move_aim(shift)
    @aim = none
    make_undoable(:step(nib.moved(shift)))
  }

  pub fn toggle_pen() {
    if @is_solved { return }
    nib = @stroke.nib()
    make_undoable(:toggle_pen(@aim else first_aim))
    @aim = if @stroke.dots.is_empty() { nib } else { none }
  }

  fn move_aim(shift: Shift) {
    dot = @aim?.moved(shift) else first_aim
    if puzzle.sheet.has(dot) { @aim = dot }
  }

  fn point_at(dot: Dot) {
    @aim = if puzzle.sheet.has(dot) { dot } else { none }
  }

  // Every move comes through here, so none can change the stroke without saying so.
  fn make(move: Move) -> Refusal? {
    before = copy @stroke.dots
    outcome = @attempt.make(move)
    if @stroke.dots != before {
      @has_drawn = true
      on.draw(@stroke)
    }

    match outcome {
      :made => {}
      :refused(reason) => return reason
      :solved(found) => on.solve(found)
    }

    none
  }

  // A move by a key or a button ends any drag, and is one step to undo.
  fn make_undoable(move: Move) {
    let_go()
    before = copy @stroke.dots
    @refusal = make(move)
    remember(before)
  }

  // All that was drawn in one grip is one step to undo.
  fn let_go() {
    held = @grip.take() else return
    remember(held.before)
  }

  fn remember(before: List<Dot>) {
    if before != @stroke.dots { @history.record(before) }
  }

  // The first hint shows only where to start.
  pub fn hint() {
    @hinted_dots = if @hinted_dots == 0 {
      1
    } else {
      min(@hinted_dots + steps_per_hint, @answer.size)
    }
  }

  pub fn lift_or_lower() { _ = make(:lift_or_lower) }

  pub fn take_back() {
    if @is_solved { return }
    let_go()
    var dots = copy @stroke.dots
    @history.undo(edit dots)
    @refusal = make(:restore(dots))
  }

  // With no stray it returns false, and doesn't even end a drag.
  pub fn rub_out_strays() -> Bool {
    if not @has_strays { return false }
    make_undoable(:rub_out_strays)
    true
  }

  pub fn start_over() {
    if @is_solved { @hinted_dots = 0 }
    make_undoable(:start_over)
  }
}
