// One try at a puzzle: the stroke, and whether the slabs have been lifted. Only `make` changes it,
// so its claims cover every way of playing.
import ./answer { Answer }
import ./gestures
import ./grid { Dot }
import ./strays { rub_out_strays }
import ./stroke { Refusal, Stroke }

pub type Move =
  | press(Dot)
  | drag(Dot)
  | step(Dot)
  | join_taps(before: List<Dot>)
  | toggle_pen(aim: Dot)
  | restore(List<Dot>)
  | rub_out_strays
  | start_over
  | lift_or_lower

pub type Outcome = made | refused(Refusal) | solved(Answer)

pub type Attempt { pub readonly stroke: Stroke, pub readonly is_lifted: Bool }
  claim if @is_lifted { @stroke.is_solved() }

pub fn Attempt.new(stroke: Stroke) -> Attempt {
  claim identical(result.stroke, stroke) and not result.is_lifted

  Attempt { stroke, is_lifted: false }
}

pub fn Attempt.make(edit self, move: Move) -> Outcome {
  spec was_solved = (old @stroke).is_solved()

  // Whichever move solves the figure hands over the stroke that did it, and no other move does.
  claim (result is :solved(_)) == (@stroke.is_solved() and not was_solved)
  claim if result is :solved(answer) { identical(answer.stroke, @stroke) }

  // No move brings more ink, or an easier figure.
  claim identical(@stroke.puzzle, old @stroke.puzzle)

  // A slip of the hand can't spoil a solved figure.
  claim if was_solved and move != :start_over { @stroke.dots == old @stroke.dots }
  claim if move == :lift_or_lower { @stroke.dots == old @stroke.dots }
  claim if move == :start_over { @stroke.dots.is_empty() }
  claim if move == :rub_out_strays { @stroke.sight().strays.is_empty() }
  claim if move == :rub_out_strays {
    every step in @stroke.segments() { (old @stroke).segments().has(step) }
  }

  claim if not was_solved and move is :restore(dots) { @stroke.dots == dots }
  claim @is_lifted == match move {
    :lift_or_lower => was_solved and not old @is_lifted
    :start_over => false
    else => old @is_lifted
  }

  if @stroke.is_solved() {
    if move == :lift_or_lower { @is_lifted = not @is_lifted }
    if move == :start_over { self = Attempt(Stroke(copy @stroke.puzzle)) }
    return :made
  }

  refusal = draw(edit @stroke, move)
  if Answer.of(@stroke) is some(answer) { return :solved(answer) }
  if refusal is some(reason) { :refused(reason) } else { :made }
}

fn draw(edit stroke: Stroke, move: Move) -> Refusal? {
  match move {
    :press(dot) => return gestures.press(edit stroke, dot)
    :drag(dot) => return gestures.drag(edit stroke, dot)
    :step(dot) => return gestures.step(edit stroke, dot)
    :join_taps(before) => gestures.join_taps(edit stroke, before)
    :toggle_pen(aim) => gestures.toggle_pen(edit stroke, aim)
    :restore(dots) => {
      stroke = Stroke.through(copy stroke.puzzle, dots) else panic("it was drawn before")
    }
    :rub_out_strays => rub_out_strays(edit stroke)
    :start_over => stroke.keep(0)
    :lift_or_lower => {}
  }

  none
}
