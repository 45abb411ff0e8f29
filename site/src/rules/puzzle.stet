// A figure to make, the slabs that lie over it, and the judgment of what's drawn there.
import ./grid { Dot, Segment }
import ./slab { Slab, Span, are_apart, twins_of }

// The dots of the page.
pub data Sheet { x: Span, y: Span }

pub fn Sheet.has(self, dot: Dot) -> Bool {
  claim result == (@x.low <= dot.x <= @x.high and @y.low <= dot.y <= @y.high)

  @x.has(dot.x) and @y.has(dot.y)
}

spec fn Sheet.holds(self, segment: Segment) -> Bool { @has(segment.from) and @has(segment.to) }

pub fn Sheet.dots(self) -> List<Dot> {
  var dots = List<Dot>()
  for y in @y.low..=@y.high {
    for x in @x.low..=@x.high { dots.push(Dot(x, y)) }
  }

  dots
}

fn Sheet.including(self, dot: Dot) -> Sheet {
  Sheet { x: @x.including(dot.x), y: @y.including(dot.y) }
}

fn Sheet.surrounding(self, dot: Dot) -> Sheet {
  @including(Dot(dot.x - 1, dot.y - 1)).including(Dot(dot.x + 1, dot.y + 1))
}

// Adds dots to both ends of the shorter way.
fn Sheet.squared(self) -> Sheet {
  extra = (@x.high - @x.low) - (@y.high - @y.low)
  Sheet { x: widened(@x, max(-extra, 0)), y: widened(@y, max(extra, 0)) }
}

fn widened(span: Span, extra: Int) -> Span {
  Span { low: span.low - extra / 2, high: span.high + (extra + 1) / 2 }
}

// The page is a square, with a margin round the figure, and room for every slab and every twin.
pub fn sheet_for(figure: Set<Segment>, slabs: [Slab]) -> Sheet {
  claim every segment in figure { result.holds(segment) }
  claim every slab in slabs { result.has_room_for(slab) and result.has_twins_of(slab) }

  var sheet = Sheet { x: Span.only(0), y: Span.only(0) }
  for segment in figure {
    invariant every earlier in figure { _rest.has(earlier) or sheet.holds(earlier) }

    sheet = sheet.surrounding(segment.from).surrounding(segment.to)
  }

  for done, slab in slabs {
    invariant every earlier in slabs[..done] {
      sheet.has_room_for(earlier) and sheet.has_twins_of(earlier)
    }

    (first, last) = (Dot(slab.x.low, slab.y.low), Dot(slab.x.high, slab.y.high))
    sheet = sheet.including(first).including(first.moved(slab.shift))
    sheet = sheet.including(last).including(last.moved(slab.shift))
  }

  sheet.squared()
}

spec fn Sheet.has_room_for(self, slab: Slab) -> Bool {
  @has(Dot(slab.x.low, slab.y.low)) and @has(Dot(slab.x.high, slab.y.high))
}

pub fn Sheet.has_twins_of(self, slab: Slab) -> Bool {
  @has(Dot(slab.x.low, slab.y.low).moved(slab.shift))
    and @has(Dot(slab.x.high, slab.y.high).moved(slab.shift))
}

pub type Puzzle {
  pub readonly figure: Set<Segment>,
  pub readonly slabs: List<Slab>,
  pub readonly ink: Size,  // Each segment takes one drop, even a diagonal one.
  pub readonly sheet: Sheet,
}
  claim are_apart(@slabs)
  // The pen can't leave the page, so a figure that did might be out of its reach.
  claim every segment in @figure { @sheet.holds(segment) }
  claim every slab in @slabs { @sheet.has_room_for(slab) and @sheet.has_twins_of(slab) }

// The pen can reach every dot that's under a slab, and no dot is under two.
pub proof fn slabs_lie_apart_on_the_page(puzzle: Puzzle, dot: Dot) {
  claim every slab in puzzle.slabs {
    if slab.lies_over(dot) { puzzle.sheet.has(dot) }
  }

  claim every later in 0..puzzle.slabs.size {
    every earlier in 0..later {
      not (puzzle.slabs[earlier].lies_over(dot) and puzzle.slabs[later].lies_over(dot))
    }
  }
}

// Returns none if two slabs overlap, since a segment under both would have two twins.
pub fn Puzzle.of(figure: Set<Segment>, slabs: [Slab], ink: Size) -> Puzzle? {
  claim (result is none) == not are_apart(slabs)
  claim if result is some(puzzle) {
    identical(puzzle.figure, figure) and puzzle.slabs == slabs and puzzle.ink == ink
  }

  if not are_apart(slabs) { return none }
  Puzzle { figure, slabs, ink, sheet: sheet_for(figure, slabs) }
}

// What someone sees through the slabs, and how that differs from the figure.
pub data Sight { twins: List<Segment>, missing: Set<Segment>, strays: Set<Segment> }

pub fn Sight.is_solved(self) -> Bool { @missing.is_empty() and @strays.is_empty() }

// The brief's own account of what shows, which shares no code with `twins_of`.
pub spec fn Puzzle.shows(self, drawn: [Segment], segment: Segment) -> Bool {
  drawn.has(segment) or any source in drawn {
    any slab in @slabs { slab.covers(source) and segment == source.moved(slab.shift) }
  }
}

pub fn Puzzle.look_at(self, drawn: [Segment]) -> Sight {
  claim result.twins == twins_of(drawn, @slabs)
  claim every segment: Segment {
    result.missing.has(segment) == (@figure.has(segment) and not @shows(drawn, segment))
  }

  claim every segment: Segment {
    result.strays.has(segment) == (@shows(drawn, segment) and not @figure.has(segment))
  }

  // It's solved just when the stroke and its twins cover the figure and nothing else.
  claim result.is_solved()
    == every segment: Segment { @figure.has(segment) == @shows(drawn, segment) }

  // Nobody is held back by a stray twin that has fallen off the page, where they can't see it.
  claim every twin in result.twins { @sheet.has(twin.from) and @sheet.has(twin.to) }

  twins = twins_of(drawn, @slabs)
  shown = Set.of(drawn + twins)
  (missing, strays) = (@figure.difference(shown), shown.difference(@figure))

  // Without these, the claim about solving takes a long search.
  prove missing.is_empty() == every segment: Segment { not missing.has(segment) }
  prove strays.is_empty() == every segment: Segment { not strays.has(segment) }
  Sight { twins, missing, strays }
}
