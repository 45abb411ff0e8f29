import ../rules/cutter
import ../rules/monogram { initials_of }
import ../rules/plates

// Whether a point is under a mark, or within this distance of one. A mark is 25.4 across.
fn is_near(point: Point, mark: Mark, distance: F64) -> Bool {
  middle = mark.place.point()
  max((point.x - middle.x).abs(), (point.y - middle.y).abs()) < 12.7 + distance
}

fn points_along(from: Point, to: Point) -> List<Point> {
  List.filled_by(41, i => from.toward(to, F64(i) / 40.0))
}

// It measures the picture, in which the figure is 14.5 wide and a dot is 3.4.
pub fn expect_good_marks(puzzle: Puzzle) {
  marks = marks_of(puzzle)
  dots = puzzle.sheet.dots()
  figure =
    puzzle.figure.keys().flat_map(step => points_along(Point.at(step.from), Point.at(step.to)))
  expect marks.size == puzzle.slabs.size
  for i, mark in marks {
    expect not dots.any(dot => is_near(Point.at(dot), mark, 1.7))
    expect not figure.any(point => is_near(point, mark, 7.25))
    expect not marks[..i].any(other => is_near(other.place.point(), mark, 12.7))

    if mark.tied_to is some(end) {
      tie = points_along(mark.place.point(), Point.at(end))
      expect puzzle.slabs[i].is_over(end) and tie[0].distance_to(tie[40]) <= 120.0
      expect dots.filter(dot => tie.any(point => point.distance_to(Point.at(dot)) < 3.0)) == [end]
    } else {
      around = dots.filter(dot => mark.place.point().distance_to(Point.at(dot)) < 30.0)
      expect 2 * around.count(dot => puzzle.slabs[i].is_over(dot)) >= around.size
    }
  }
}

test "each plate's marks lie on their own slabs, and hide nothing" {
  puzzle = plates.all[each(0..plates.all.size)].puzzle()
  expect_good_marks(puzzle)
  expect marks_of(puzzle).all(mark => mark.tied_to is none)
}

test "a slab that the figure fills has its mark tied on" {
  set_time_limit(2m)
  letters = initials_of(each("AAA", "AFK", "OZQ", "SSK")) else panic("those aren't initials")
  puzzle = cutter.cut(letters)?.puzzle else panic("there's no puzzle")
  expect_good_marks(puzzle)
  expect marks_of(puzzle).any(mark => mark.tied_to is not none)
}

expect List.filled_by(7, mark_letter).join("") == "ABCDEFG"
