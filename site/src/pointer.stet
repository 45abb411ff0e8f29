// Which dots a pointer is aiming at.
import ./pictures/shapes { Point, pitch }
import ./rules/grid { Dot }

// A diagonal passes 0.7 steps from the dots on either side, so this leaves room for a wobble.
const catch_radius = 0.42 * F64(pitch)

pub fn nearest_dot(point: Point) -> Dot { Dot(nearest_step(point.x), nearest_step(point.y)) }

fn nearest_step(length: F64) -> Int { (length / F64(pitch)).round().to_int_clamped(-999, 999) }

// A quick hand may cross several dots between one event and the next.
pub fn dots_passed(from: Point, to: Point) -> List<Dot> {
  samples = (from.distance_to(to) / 4.0).ceil().to_int_clamped(1, 999)
  var dots = List<Dot>()
  for sample in 1..=samples {
    point = from.toward(to, F64(sample) / F64(samples))
    dot = nearest_dot(point)
    if point.distance_to(Point.at(dot)) <= catch_radius and dots.last() != dot { dots.push(dot) }
  }

  dots
}

expect nearest_dot(Point(-25.0, 59.0)) == Dot(-1, 1)
expect dots_passed(Point(20.0, 3.0), Point(118.0, -5.0)) == [Dot(1, 0), Dot(2, 0), Dot(3, 0)]
expect dots_passed(Point(6.0, -6.0), Point(46.0, 34.0)) == [Dot(0, 0), Dot(1, 1)]
