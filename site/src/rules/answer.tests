import ./grid { line_through }
import ./samples { square }

fn is_accepted(corners: [(Int, Int)], ink: Size = 6) -> Bool {
  pairs = line_through(corners).map(dot => (dot.x, dot.y))
  Answer.from_pairs(square(ink: ink), pairs) is not none
}

expect is_accepted([(2, 0), (0, 0), (0, 2), (2, 2)])

test "a saved stroke is refused if it leaves a gap, has a stray or takes too much ink" {
  expect not is_accepted([])
  expect not is_accepted([(2, 0), (0, 0), (0, 2), (1, 2)])
  expect not is_accepted([(2, 0), (0, 0), (0, 2), (3, 2)], ink: 7)
  expect not is_accepted([(2, 0), (0, 0), (0, 2), (2, 2)], ink: 5)
}
