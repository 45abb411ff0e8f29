// The stroke by itself, as a broad nib in a real hand would have written it.
import ../rules/grid { Dot }
import ./shapes { Point }

// It's written out from its start when it appears.
pub view Scrawl(dots: [Dot]) {
  live path = handwriting(dots)

  <g class="scrawl">
    // Fine lines side by side make a mark that's thick one way and thin the other.
    for hair in -4..=4 {
      <path d={@path} pathLength="1" transform="translate({F64(hair) * 1.1} {F64(hair) * -0.75})"/>
    }
  </g>
}

// Curves from the middle of each segment to the middle of the next.
fn handwriting(dots: [Dot]) -> Text {
  points = dots.map(dot => wobbled(dot))
  [first, .., last] = points else return ""
  var path = "M{first.text()}"
  for i in 1..points.size {
    path.add("Q{points[i - 1].text()} {points[i - 1].toward(points[i], 0.5).text()}")
  }

  "{path}L{last.text()}"
}

fn wobbled(dot: Dot) -> Point {
  exact = Point.at(dot)
  Point(exact.x + 2.5 * F64(dot.y).sin(), exact.y + 2.5 * F64(dot.x).sin())
}

expect handwriting([Dot(0, 0)]) == ""

expect handwriting([Dot(0, 0), Dot(1, 0), Dot(1, 1)])
  == "M0.0 0.0Q0.0 0.0 20.0 1.1Q40.0 2.1 41.1 22.1L42.1 42.1"
