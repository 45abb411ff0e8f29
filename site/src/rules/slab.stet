// Slabs of calcite, and the twins that they make of what's drawn beneath them.
import ./grid { Dot, Segment, Shift }

// The whole numbers from low to high, with both ends.
pub data Span { low: Int, high: Int }

pub fn Span.only(n: Int) -> Span { Span { low: n, high: n } }

pub fn Span.has(self, n: Int) -> Bool { @low <= n <= @high }

pub fn Span.including(self, n: Int) -> Span { Span { low: min(@low, n), high: max(@high, n) } }

fn Span.is_apart_from(self, other: Span) -> Bool { @high < other.low or other.high < @low }

// A slab is cleaved along the rows, the columns and both diagonals, so it has up to eight sides.
// It lies over the dots whose x, y, x + y and x - y are all within its spans.
pub data Slab { x: Span, y: Span, sum: Span, difference: Span, shift: Shift }

// The claims' own account of that, which shares no code with `is_over`.
pub spec fn Slab.lies_over(self, dot: Dot) -> Bool {
  @x.low <= dot.x <= @x.high
    and @y.low <= dot.y <= @y.high
    and @sum.low <= dot.x + dot.y <= @sum.high
    and @difference.low <= dot.x - dot.y <= @difference.high
}

// The smallest slab that lies over all of these dots.
pub fn Slab.over(dots: [Dot], shift: Shift) -> Slab {
  require not dots.is_empty()
  claim result.shift == shift
  claim every dot in dots { result.lies_over(dot) }

  Dot { x, y } = dots[0]
  var slab = Slab {
    x: Span.only(x),
    y: Span.only(y),
    sum: Span.only(x + y),
    difference: Span.only(x - y),
    shift,
  }

  for dot in dots { slab = slab.including(dot) }

  slab
}

pub fn Slab.including(self, dot: Dot) -> Slab {
  Slab {
    x: @x.including(dot.x),
    y: @y.including(dot.y),
    sum: @sum.including(dot.x + dot.y),
    difference: @difference.including(dot.x - dot.y),
    shift: @shift,
  }
}

pub fn Slab.is_over(self, dot: Dot) -> Bool {
  claim result == @lies_over(dot)

  @x.has(dot.x) and @y.has(dot.y) and @sum.has(dot.x + dot.y) and @difference.has(dot.x - dot.y)
}

// A segment is under a slab only if all of it is, and not if it pokes out.
pub fn Slab.covers(self, segment: Segment) -> Bool {
  claim result == (@lies_over(segment.from) and @lies_over(segment.to))

  @is_over(segment.from) and @is_over(segment.to)
}

pub fn Slab.is_apart_from(self, other: Slab) -> Bool {
  claim if result {
    every dot: Dot { not (@is_over(dot) and other.is_over(dot)) }
  }

  @x.is_apart_from(other.x)
    or @y.is_apart_from(other.y)
    or @sum.is_apart_from(other.sum)
    or @difference.is_apart_from(other.difference)
}

pub fn are_apart(slabs: [Slab]) -> Bool {
  every later in 0..slabs.size {
    every earlier in 0..later { slabs[earlier].is_apart_from(slabs[later]) }
  }
}

pub fn twin_of(segment: Segment, slabs: [Slab]) -> Segment? {
  proved require are_apart(slabs)
  claim every slab in slabs {
    if slab.covers(segment) { result == segment.moved(slab.shift) }
  }

  claim (result is none) == not slabs.any(slab => slab.covers(segment))

  for slab in slabs {
    if slab.covers(segment) { return segment.moved(slab.shift) }
  }

  none
}

pub fn twins_of(drawn: [Segment], slabs: [Slab]) -> List<Segment> {
  proved require are_apart(slabs)

  // Each drawn segment under a slab has a twin at that slab's offset.
  claim every segment in drawn {
    every slab in slabs {
      if slab.covers(segment) { result.has(segment.moved(slab.shift)) }
    }
  }

  // It has exactly one.
  claim result.size == drawn.count(segment => slabs.any(slab => slab.covers(segment)))

  // Every twin comes straight from a drawn segment, so none is the twin of a twin.
  claim every twin in result {
    any segment in drawn {
      any slab in slabs { slab.covers(segment) and twin == segment.moved(slab.shift) }
    }
  }

  var twins = List<Segment>()
  for segment in drawn {
    if twin_of(segment, slabs) is some(twin) { twins.push(twin) }
  }

  twins
}
