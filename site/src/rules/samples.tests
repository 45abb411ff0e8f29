// A puzzle that's small enough to work out by hand.
import ./grid { Dot, Segment, Shift, line_through, segments_along }
import ./puzzle { Puzzle }
import ./slab { Slab }
import ./stroke { Stroke }

pub fn along(corners: [(Int, Int)]) -> List<Segment> { segments_along(line_through(corners)) }

// A square of eight segments. A slab over its left side, and the column beyond, doubles that side
// onto the right one.
pub fn square(ink: Size = 6) -> Puzzle {
  figure = Set.of(along([(0, 0), (2, 0), (2, 2), (0, 2), (0, 0)]))
  slab = Slab.over([Dot(-1, 0), Dot(0, 0), Dot(0, 2), Dot(-1, 2)], Shift(2, 0))
  Puzzle.of(figure, [slab], ink) else panic("one slab can't overlap")
}

pub fn drawn(corners: [(Int, Int)], ink: Size = 6) -> Stroke {
  Stroke.through(square(ink: ink), line_through(corners)) else panic("that can't be drawn")
}
