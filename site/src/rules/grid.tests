expect Dot(2, 2).is_beside(Dot(1, 3))
expect not Dot(2, 2).is_beside(Dot(2, 2))
expect not Dot(2, 2).is_beside(Dot(4, 2))

expect line(Dot(3, 0), Dot(0, 1)) == [Dot(3, 0), Dot(2, 1), Dot(1, 1), Dot(0, 1)]
expect line_through([(0, 0), (0, 2), (1, 1)]) == [Dot(0, 0), Dot(0, 1), Dot(0, 2), Dot(1, 1)]

expect segments_along([]).is_empty()
expect segments_along([Dot(1, 1)]).is_empty()

test "a line is unbroken, and as short as it can be" (x: i8, y: i8) {
  dots = line(Dot(0, 0), Dot(x, y))
  expect is_unbroken(dots)
  expect dots.first() == Dot(0, 0) and dots.last() == Dot(x, y)
  expect segments_along(dots).size == max(Int(x).abs(), Int(y).abs())
}
