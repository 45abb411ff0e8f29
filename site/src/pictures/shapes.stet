// Turns dots and slabs into SVG's coordinates and paths.
import math { tau }
import ../rules/grid { Dot, Segment, Shift }
import ../rules/puzzle { Sheet }
import ../rules/slab { Slab, Span }

// The distance from one dot to the next.
pub const pitch = 40
const margin = 32

pub data Point { x: F64, y: F64 }

pub fn Point.new(x: F64, y: F64) -> Point { Point { x, y } }

pub fn Point.at(dot: Dot) -> Point { Point(F64(dot.x * pitch), F64(dot.y * pitch)) }

pub fn Point.distance_to(self, other: Point) -> F64 { (other.x - @x).hypot(other.y - @y) }

pub fn Point.toward(self, other: Point, fraction: F64) -> Point {
  Point(@x + (other.x - @x) * fraction, @y + (other.y - @y) * fraction)
}

pub fn Point.text(self) -> Text { "{@x.to_fixed(1)} {@y.to_fixed(1)}" }

// The part of the plane that a picture shows.
pub data Frame { left: Int, top: Int, width: Int, height: Int }

pub fn Frame.around(sheet: Sheet) -> Frame {
  Frame {
    left: sheet.x.low * pitch - margin,
    top: sheet.y.low * pitch - margin,
    width: (sheet.x.high - sheet.x.low) * pitch + 2 * margin,
    height: (sheet.y.high - sheet.y.low) * pitch + 2 * margin,
  }
}

pub fn Frame.view_box(self) -> Text { "{@left} {@top} {@width} {@height}" }

// The point that's these fractions of the way across and down the frame.
pub fn Frame.point(self, across: F64, down: F64) -> Point {
  Point(F64(@left) + across * F64(@width), F64(@top) + down * F64(@height))
}

pub fn path_through(dots: [Dot]) -> Text {
  if dots.is_empty() { return "" }
  "M" + dots.map(dot => "{dot.x * pitch} {dot.y * pitch}").join("L")
}

// A line of no length at each dot, which a round cap turns into a spot.
pub fn spots(dots: [Dot]) -> Text { dots.map(dot => path_through([dot]) + "h0").join("") }

pub fn polygon(points: [Point]) -> Text { "M{points.map(point => point.text()).join("L")}Z" }

// Clockwise from pointing right.
pub fn degrees(shift: Shift) -> F64 { F64(shift.down).atan2(F64(shift.right)) * 360.0 / tau }

// A slab's eight corners, clockwise from the left end of its top side. It overhangs its spans by
// some fraction of a step, and while that's under a half, slabs that are apart can't touch.
pub fn corners(slab: Slab, overhang: F64, diagonal_overhang: F64) -> List<Point> {
  (left, right) = edges(slab.x, overhang)
  (top, bottom) = edges(slab.y, overhang)
  (top_left, bottom_right) = edges(slab.sum, diagonal_overhang)
  (bottom_left, top_right) = edges(slab.difference, diagonal_overhang)
  [
    Point(top_left - top, top),
    Point(top_right + top, top),
    Point(right, right - top_right),
    Point(right, bottom_right - right),
    Point(bottom_right - bottom, bottom),
    Point(bottom_left + bottom, bottom),
    Point(left, left - bottom_left),
    Point(left, top_left - left),
  ]
}

pub fn outline(slab: Slab) -> List<Point> { corners(slab, 0.44, 0.48) }

fn edges(span: Span, overhang: F64) -> (F64, F64) {
  ((F64(span.low) - overhang) * F64(pitch), (F64(span.high) + overhang) * F64(pitch))
}
