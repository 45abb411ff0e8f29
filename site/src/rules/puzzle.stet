// A figure to make, the slabs that lie over it, and the judgment of what's drawn there.
import ./grid { Dot, Segment }
import ./slab { Slab, Span, are_apart, twins_of }

// The dots of the page.
pub data Sheet { x: Span, y: Span }

pub fn Sheet.has(self, dot: Dot) -> Bool { @x.has(dot.x) and @y.has(dot.y) }

pub fn Sheet.dots(self) -> List<Dot> {
  var dots = List<Dot>()
  for y in @y.low..=@y.high {
    for x in @x.low..=@x.high { dots.push(Dot(x, y)) }
  }

  dots
}

fn Sheet.including(self, dot: Dot) -> Sheet {
  Sheet { x: @x.including(dot.x), y: @y.including(dot.y) }
}

// Adds dots to both ends of the shorter way.
fn Sheet.squared(self) -> Sheet {
  extra = (@x.high - @x.low) - (@y.high - @y.low)
  Sheet { x: widened(@x, max(-extra, 0)), y: widened(@y, max(extra, 0)) }
}

fn widened(span: Span, extra: Int) -> Span {
  Span { low: span.low - extra / 2, high: span.high + (extra + 1) / 2 }
}

// The page is a square, with a margin round the figure, and room for every slab and every twin.
pub fn sheet_for(figure: Set<Segment>, slabs: [Slab]) -> Sheet {
  claim every slab in slabs { result.has_twins_of(slab) }

  var sheet = Sheet { x: Span.only(0), y: Span.only(0) }
  for segment in figure {
    for end in [segment.from, segment.to] {
      sheet = sheet.including(Dot(end.x - 1, end.y - 1)).including(Dot(end.x + 1, end.y + 1))
    }
  }

  for done, slab in slabs {
    invariant every earlier in slabs[..done] { sheet.has_twins_of(earlier) }

    (first, last) = (Dot(slab.x.low, slab.y.low), Dot(slab.x.high, slab.y.high))
    sheet = sheet.including(first).including(first.moved(slab.shift))
    sheet = sheet.including(last).including(last.moved(slab.shift))
  }

  sheet.squared()
}

pub fn Sheet.has_twins_of(self, slab: Slab) -> Bool {
  @has(Dot(slab.x.low, slab.y.low).moved(slab.shift))
    and @has(Dot(slab.x.high, slab.y.high).moved(slab.shift))
}

pub type Puzzle {
  pub readonly figure: Set<Segment>,
  pub readonly slabs: List<Slab>,
  pub readonly ink: Size,  // Each segment takes one drop, even a diagonal one.
  pub readonly sheet: Sheet,
}
  claim are_apart(@slabs)
  claim every slab in @slabs { @sheet.has_twins_of(slab) }

// Returns none if two slabs overlap, since a segment under both would have two twins.
pub fn Puzzle.of(figure: Set<Segment>, slabs: [Slab], ink: Size) -> Puzzle? {
  claim (result is none) == not are_apart(slabs)

  if not are_apart(slabs) { return none }
  Puzzle { figure, slabs, ink, sheet: sheet_for(figure, slabs) }
}

// What someone sees through the slabs, and how that differs from the figure.
pub data Sight { twins: List<Segment>, missing: Set<Segment>, strays: Set<Segment> }

pub fn Sight.is_solved(self) -> Bool { @missing.is_empty() and @strays.is_empty() }

// The brief's own account of what shows, which shares no code with `twins_of`.
pub spec fn Puzzle.shows(self, drawn: [Segment], segment: Segment) -> Bool {
  drawn.has(segment) or any source in drawn {
    any slab in @slabs { slab.covers(source) and segment == source.moved(slab.shift) }
  }
}

pub fn Puzzle.look_at(self, drawn: [Segment]) -> Sight {
  claim result.twins == twins_of(drawn, @slabs)
  claim every segment: Segment {
    result.missing.has(segment) == (@figure.has(segment) and not @shows(drawn, segment))
  }

  claim every segment: Segment {
    result.strays.has(segment) == (@shows(drawn, segment) and not @figure.has(segment))
  }

  // It's solved just when the stroke and its twins cover the figure and nothing else.
  claim result.is_solved()
    == every segment: Segment { @figure.has(segment) == @shows(drawn, segment) }

  // Nobody is held back by a stray twin that has fallen off the page, where they can't see it.
  claim every twin in result.twins { @sheet.has(twin.from) and @sheet.has(twin.to) }

  twins = twins_of(drawn, @slabs)
  shown = Set.of(drawn + twins)
  Sight { twins, missing: @figure.difference(shown), strays: shown.difference(@figure) }
}
