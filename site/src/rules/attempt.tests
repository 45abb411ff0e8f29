import ./grid { Shift }
import ./puzzle { Puzzle }
import ./samples { along }
import ./slab { Slab }

test "two taps can solve a figure, and hand over its answer" {
  rails = Set.of(along([(0, 0), (0, 2)]) + along([(2, 0), (2, 2)]))
  slab = Slab.over([Dot(0, 0), Dot(0, 2)], Shift(2, 0))
  puzzle = Puzzle.of(rails, [slab], 2) else panic("one slab can't overlap")
  var attempt = Attempt(Stroke(puzzle))
  for dot in [Dot(0, 0), Dot(0, 2)] { expect attempt.make(:press(dot)) == :made }

  :solved(answer) = attempt.make(:join_taps([Dot(0, 0)])) else panic("it wasn't solved")
  expect answer.pairs() == [(0, 0), (0, 1), (0, 2)]
}
