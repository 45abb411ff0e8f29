import ./samples { drawn, square }

test "a step that's refused is given its reason" {
  var stroke = drawn([(1, 0), (3, 0)], ink: 2)
  expect stroke.add(Dot(4, 0)) == :off_the_page
  expect stroke.add(Dot(3, 2)) == :too_far
  expect stroke.add(Dot(2, 0)) == :already_inked
  expect stroke.add(Dot(3, 1)) == :out_of_ink
}

test "the last drop can be used" {
  stroke = drawn([(2, 0), (0, 0), (0, 2), (2, 2)])
  expect stroke.ink_left() == 0 and stroke.is_solved()
}

test "a stroke may cross itself at a dot" {
  expect drawn([(0, 1), (2, 1), (1, 0), (1, 2)]).ink_left() == 1
}

test "a stroke can be turned round and cut back" {
  var stroke = drawn([(0, 0), (3, 0)])
  stroke.turn_round()
  stroke.keep(2)
  expect stroke.dots == [Dot(3, 0), Dot(2, 0)] and stroke.ink_left() == 5
}

expect Stroke.through(square(), [Dot(0, 0), Dot(2, 0)]) is none
expect Stroke.through(square(), [Dot(0, 2), Dot(0, Int.min_value())]) is none
