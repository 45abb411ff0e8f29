expect path_through([Dot(0, 1), Dot(-1, 2)]) == "M0 40L-40 80"
expect path_through([]) == ""
expect degrees(Shift(0, 3)) == 90.0 and degrees(Shift(-2, -2)) == -135.0

// The corners go clockwise, so the inside is to the right of every side.
fn is_inside(point: Point, corners: [Point]) -> Bool {
  for i, a in corners {
    b = corners[(i + 1) % corners.size]
    if (b.x - a.x) * (point.y - a.y) <= (b.y - a.y) * (point.x - a.x) { return false }
  }

  true
}

type Place = Int where -3 <= it <= 3

test "a slab is drawn over just the dots that it doubles" (more: List<(Place, Place)>) {
  slab = Slab.over([Dot(1, 0)] + more.map(((x, y)) => Dot(x, y)), Shift(1, 0))
  page = Span { low: -4, high: 4 }
  sheet = Sheet { x: page, y: page }
  for dot in sheet.dots() {
    expect is_inside(Point.at(dot), outline(slab)) == slab.is_over(dot)
  }
}
