// Finds the stroke that solves a puzzle with the least ink.
import ./grid { Dot, Segment }
import ./puzzle { Puzzle }
import ./slab { twin_of }

// A step that leaves no stray. It names segments by their positions in the figure.
data Step { to: Dot, segment: Int, twin: Int? }

type Search {
  path: List<Dot> = [],
  is_inked: List<Bool>,
  times_shown: List<Int>,
  missing: Int,
  ink: Int,  // Each answer lowers this, so that the next one has to be shorter.
  best: List<Dot>? = none,
}

// Returns none if the puzzle can't be solved with its ink.
pub fn shortest_answer(puzzle: Puzzle) -> List<Dot>? {
  steps = clean_steps(puzzle)
  size = puzzle.figure.size
  var search = Search {
    is_inked: List.filled(size, false),
    times_shown: List.filled(size, 0),
    missing: size,
    ink: puzzle.ink,
  }

  for start, _ in steps { search.visit(start, steps) }

  search.best
}

fn clean_steps(puzzle: Puzzle) -> Map<Dot, List<Step>> {
  var positions = Map<Segment, Int>()
  for segment in puzzle.figure { positions[segment] = positions.size }

  var steps = Map<Dot, List<Step>>()
  for segment, position in positions {
    var twin: Int? = none
    if twin_of(segment, puzzle.slabs) is some(image) { twin = positions.get(image) else continue }
    steps.get_or_insert(segment.from, []).push(Step { to: segment.to, segment: position, twin })
    steps.get_or_insert(segment.to, []).push(Step { to: segment.from, segment: position, twin })
  }

  steps
}

fn Search.visit(edit self, dot: Dot, steps: Map<Dot, List<Step>>) {
  spent = @path.size

  // At best, a drop of ink shows two segments.
  if @missing > 2 * (@ink - spent) { return }

  @path.push(dot)
  if @missing == 0 {
    @best = @path
    @ink = spent - 1
  }

  for step in steps[dot] {
    if @is_inked[step.segment] { continue }
    @set_inked(step, true)
    @visit(step.to, steps)
    @set_inked(step, false)
  }

  @path.truncate(spent)
}

fn Search.set_inked(edit self, step: Step, is_inked: Bool) {
  change = if is_inked { 1 } else { -1 }
  @is_inked[step.segment] = is_inked
  @count(step.segment, change)
  if step.twin is some(twin) { @count(twin, change) }
}

fn Search.count(edit self, segment: Int, change: Int) {
  if @times_shown[segment] == 0 { @missing -= 1 }
  @times_shown[segment] += change
  if @times_shown[segment] == 0 { @missing += 1 }
}
