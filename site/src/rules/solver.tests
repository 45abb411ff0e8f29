import ./grid { Shift }
import ./samples { along, square }
import ./slab { Slab }
import ./stroke { Stroke }

expect shortest_answer(square(ink: 8))?.size == 7
expect shortest_answer(square(ink: 6))?.size == 7
expect shortest_answer(square(ink: 5)) is none

// Tries every stroke that keeps to the figure, by the player's own rules.
fn fewest_dots(stroke: Stroke) -> Int? {
  if stroke.is_solved() { return stroke.dots.size }
  var sizes = List<Int>()
  for segment in stroke.puzzle.figure {
    for (from, to) in [(segment.from, segment.to), (segment.to, segment.from)] {
      if (stroke.nib() else from) != from { continue }
      var longer = copy stroke
      if stroke.dots.is_empty() { _ = longer.add(from) }
      if longer.add(to) is none and fewest_dots(longer) is some(size) { sizes.push(size) }
    }
  }

  sizes.min()
}

type Place = Int where 0 <= it <= 2
type Offset = Int where -2 <= it <= 2

test "it agrees with trying every stroke" (x: Place, y: Place, right: Offset, down: Offset) {
  ladder = along([(0, 1), (0, 0), (2, 0), (2, 2), (0, 2), (0, 1), (2, 1)])
  slab = Slab.over([Dot(0, 0), Dot(x, 0), Dot(x, y), Dot(0, y)], Shift(right, down))
  puzzle = Puzzle.of(Set.of(ladder), [slab], 9) else panic("one slab can't overlap")
  answer = shortest_answer(puzzle)
  expect answer?.size == fewest_dots(Stroke(puzzle))
  if answer is some(dots) { expect Stroke.through(puzzle, dots)?.is_solved() == true }
}
