// Where each slab's mark goes. A mark is smaller than a step, so it can lie between the dots.
import ../rules/grid { Dot, Segment }
import ../rules/puzzle { Puzzle, Sheet }
import ../rules/slab { Slab, Span }
import ./shapes { Point, pitch }

// A place on the page, counted in half steps.
pub data Place { x: Int, y: Int }

// A mark that found no room on its slab is tied to one of that slab's dots.
pub data Mark { place: Place, tied_to: Dot? }

// A slab's position in its puzzle chooses its letter. Numbers would run into the offsets.
pub fn mark_letter(position: Int) -> Text { "{Char(u8(Int(u8('A')) + position))}" }

pub fn Place.point(self) -> Point { Point(F64(@x * pitch / 2), F64(@y * pitch / 2)) }

// One for each slab, in the same order.
pub fn marks_of(puzzle: Puzzle) -> List<Mark> {
  claim result.size == puzzle.slabs.size
  claim every mark in result { mark.place.hides_nothing_of(puzzle) }

  var free = clear_places(puzzle), marks = List<Mark>()
  for slab in puzzle.slabs {
    invariant every place in free { place.hides_nothing_of(puzzle) }

    others = puzzle.slabs.filter(other => other != slab)
    choices = free.filter(place => others.all(other => place.depth_in(other) < 0))
    place = choices.min_by(place => place.rank(slab, others)) else panic("the margin has room")
    free.retain(other => (other.x - place.x).abs() > 1 or (other.y - place.y).abs() > 1)

    marks.push(Mark { place, tied_to: place.tie_to(slab) })
  }

  marks
}

// Whether it's at least half a step, across or down, from a point that's in 40ths of a step.
spec fn Place.keeps_off(self, x: Int, y: Int) -> Bool {
  (20 * @x - x).abs() >= 20 or (20 * @y - y).abs() >= 20
}

spec fn Place.keeps_off_all_of(self, step: Segment) -> Bool {
  every part in 0..=40 {
    @keeps_off(
      40 * step.from.x + part * (step.to.x - step.from.x),
      40 * step.from.y + part * (step.to.y - step.from.y),
    )
  }
}

spec fn Place.hides_nothing_of(self, puzzle: Puzzle) -> Bool {
  every dot: Dot { @keeps_off(40 * dot.x, 40 * dot.y) }
    and every step in puzzle.figure { @keeps_off_all_of(step) }
}

fn clear_places(puzzle: Puzzle) -> List<Place> {
  claim every place in result { place.hides_nothing_of(puzzle) }

  var places = List<Place>()
  for y in 2 * puzzle.sheet.y.low..=2 * puzzle.sheet.y.high {
    for x in 2 * puzzle.sheet.x.low..=2 * puzzle.sheet.x.high {
      place = Place { x, y }
      if x % 2 == 0 and y % 2 == 0 { continue }
      if puzzle.figure.all(step => place.is_clear_of(step)) { places.push(place) }
    }
  }

  places
}

// A diagonal also passes too close to the middle of each side of its square.
fn Place.is_clear_of(self, step: Segment) -> Bool {
  claim if result and (@x % 2 != 0 or @y % 2 != 0) { @keeps_off_all_of(step) }

  distance = (step.from.x + step.to.x - @x).abs() + (step.from.y + step.to.y - @y).abs()
  is_diagonal = step.from.x != step.to.x and step.from.y != step.to.y
  distance > if is_diagonal { 1 } else { 0 }
}

// The least is best: on the slab, or else near it and far from the others. Then it's between four
// dots, where it leaves their arrows alone, and as far in as it can be.
fn Place.rank(self, slab: Slab, others: [Slab]) -> (Int, Int, Bool, Int) {
  depth = @depth_in(slab)
  crowding = if depth < 0 { others.count(other => @depth_in(other) >= depth) } else { 0 }
  (max(-depth, 0), crowding, @x % 2 == 0 or @y % 2 == 0, -depth)
}

// The slab's nearest dot, though not by way of another dot if that can be helped.
fn Place.tie_to(self, slab: Slab) -> Dot? {
  if @depth_in(slab) >= 0 { return none }
  box = Sheet { x: slab.x, y: slab.y }
  box.dots().filter(dot => slab.is_over(dot)).min_by(dot => {
    (across, down) = ((2 * dot.x - @x).abs(), (2 * dot.y - @y).abs())
    passes_a_dot = max(across, down) > 1 and (across == 0 or down == 0 or across == down)
    (passes_a_dot, across * across + down * down)
  })
}

// How far it is inside a slab's outermost dots, which is negative if it's outside them.
fn Place.depth_in(self, slab: Slab) -> Int {
  square = min(depth(@x, slab.x), depth(@y, slab.y))
  min(square, min(depth(@x + @y, slab.sum), depth(@x - @y, slab.difference)))
}

fn depth(halves: Int, span: Span) -> Int { min(halves - 2 * span.low, 2 * span.high - halves) }
