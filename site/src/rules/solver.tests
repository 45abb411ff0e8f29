import random { Rng }
import ./grid { Shift, segments_along }
import ./plain_search { fewest_dots }
import ./samples { along, square }
import ./slab { Slab, are_apart }
import ./stroke { Stroke }

expect shortest_answer(square(ink: 8))?.size == 7
expect shortest_answer(square(ink: 6))?.size == 7
expect shortest_answer(square(ink: 5)) is none

fn expect_answer(puzzle: Puzzle, size: Int?) {
  answer = shortest_answer(puzzle)
  expect answer?.size == size
  if answer is some(dots) { expect Stroke.through(puzzle, dots)?.is_solved() == true }
}

type Place = Int where 0 <= it <= 2
type Offset = Int where -2 <= it <= 2

test "the solver agrees with trying every stroke" (
  x: Place,
  y: Place,
  right: Offset,
  down: Offset,
) {
  ladder = along([(0, 1), (0, 0), (2, 0), (2, 2), (0, 2), (0, 1), (2, 1)])
  slab = Slab.over([Dot(0, 0), Dot(x, 0), Dot(x, y), Dot(0, y)], Shift(right, down))
  puzzle = Puzzle.of(Set.of(ladder), [slab], 9) else panic("one slab can't overlap")
  expect_answer(puzzle, fewest_dots(puzzle))
}

// Its figure is all that a random scribble shows, since a random figure can seldom be solved.
fn random_puzzle(edit rng: Rng) -> Puzzle {
  ends = List.filled_by(rng.between(2, 5), _ => (rng.below(4), rng.below(4)))
  scribble = along([(1, 1), (2, 1)] + ends)
  var slabs = List<Slab>()
  for _ in 0..rng.below(8) {
    first = rng.below(scribble.size)
    part = scribble[first..min(first + rng.between(1, 4), scribble.size)]
    corners = part.map(step => step.from) + part.map(step => step.to)
    slab = Slab.over(corners, Shift(rng.between(-2, 2), rng.between(-2, 2)))
    if are_apart(slabs + [slab]) { slabs.push(slab) }
  }

  blank = Puzzle.of(Set(), slabs, 0) else panic("the slabs overlap")
  var figure = scribble + blank.look_at(scribble).twins

  // The solver mustn't depend on the figure's order, or on there being an answer.
  rng.shuffle(edit figure)
  if figure.size > 1 and rng.chance(0.25) { _ = figure.pop() }
  Puzzle.of(Set.of(figure), slabs, scribble.size + 1) else panic("the slabs overlap")
}

test "the solver agrees with the plain search on drawn figures, with any ink" (seed: Int) {
  set_time_limit(3m)
  var rng = random.new(seed)
  puzzle = random_puzzle(edit rng)
  fewest = fewest_dots(puzzle)
  for ink in 0..=puzzle.ink {
    poorer = Puzzle.of(puzzle.figure, puzzle.slabs, ink) else panic("the slabs overlap")
    expected = if fewest is some(dots) and dots - 1 <= ink { fewest } else { none }
    expect_answer(poorer, expected)
  }
}

test "the solver's drawn figures include hopeless ones, and ones whose answers use several slabs" {
  var rng = random.new(1669), hopeless = 0, with_several = 0
  for _ in 0..500 {
    puzzle = random_puzzle(edit rng)
    drawn = segments_along(shortest_answer(puzzle) else [])
    if drawn.is_empty() { hopeless += 1 }
    if puzzle.slabs.count(slab => drawn.any(step => slab.covers(step))) > 1 { with_several += 1 }
  }

  expect hopeless >= 25 and with_several >= 25
}
