// The player's one stroke. Only this file can change it, so no handler can lift the pen part way
// or spend more ink than there is.
import ./grid { Dot, Segment, is_unbroken, segments_along }
import ./puzzle { Puzzle, Sight }

pub type Refusal = off_the_page | too_far | already_inked | out_of_ink

pub type Stroke { pub readonly puzzle: Puzzle, pub readonly dots: List<Dot> }
  claim is_unbroken(@dots)
  claim @dots.size - 1 <= @puzzle.ink
  claim every dot in @dots { @puzzle.sheet.has(dot) }
  // No segment is drawn twice, in either direction.
  claim every later in 1..@dots.size {
    every earlier in 1..later {
      not is_same_step(@dots[earlier - 1], @dots[earlier], @dots[later - 1], @dots[later])
    }
  }

fn is_same_step(a: Dot, b: Dot, c: Dot, d: Dot) -> Bool {
  (a == c and b == d) or (a == d and b == c)
}

// All that a stroke has to keep to, said without `is_same_step`, which the pen relies on.
pub spec fn can_be_drawn(puzzle: Puzzle, dots: [Dot]) -> Bool {
  dots.all(dot => puzzle.sheet.has(dot))
    and is_unbroken(dots)
    and dots.size <= puzzle.ink + 1
    and every later in 1..dots.size {
      every earlier in 1..later {
        Segment.between(dots[earlier - 1], dots[earlier])
          != Segment.between(dots[later - 1], dots[later])
      }
    }
}

pub proof fn every_stroke_can_be_drawn(stroke: Stroke) {
  claim can_be_drawn(stroke.puzzle, stroke.dots)
}

pub fn Stroke.new(puzzle: Puzzle) -> Stroke {
  claim identical(result.puzzle, puzzle) and result.dots.is_empty()

  Stroke { puzzle, dots: [] }
}

// Returns none unless a player could have drawn through these dots.
pub fn Stroke.through(puzzle: Puzzle, dots: [Dot]) -> Stroke? {
  claim (result is not none) == can_be_drawn(puzzle, dots)
  claim if result is some(made) { identical(made.puzzle, puzzle) and made.dots == dots }

  var stroke = Stroke(puzzle)
  for done, dot in dots {
    // Without this, the proof takes a long search.
    invariant stroke.dots == dots[..done] and identical(stroke.puzzle, puzzle)

    if stroke.add(dot) is not none { return none }
  }

  stroke
}

// The form in which it's saved.
pub fn Stroke.pairs(self) -> List<(Int, Int)> { @dots.map(dot => (dot.x, dot.y)) }

pub fn Stroke.from_pairs(puzzle: Puzzle, pairs: [(Int, Int)]) -> Stroke? {
  Stroke.through(puzzle, pairs.map(((x, y)) => Dot(x, y)))
}

pub proof fn a_saved_stroke_comes_back(stroke: Stroke) {
  claim Stroke.from_pairs(stroke.puzzle, stroke.pairs())?.dots == stroke.dots
}

// Where the pen is, once it has been put down.
pub fn Stroke.nib(self) -> Dot? { @dots.last() }

pub fn Stroke.segments(self) -> List<Segment> {
  claim result.size == max(@dots.size - 1, 0)
  claim every i in 0..result.size { result[i] == Segment.between(@dots[i], @dots[i + 1]) }

  segments_along(@dots)
}

pub fn Stroke.ink_left(self) -> Int {
  claim result == @puzzle.ink - @segments().size and result >= 0

  @puzzle.ink - max(@dots.size - 1, 0)
}

pub fn Stroke.joins(self, a: Dot, b: Dot) -> Bool {
  any i in 1..@dots.size { is_same_step(@dots[i - 1], @dots[i], a, b) }
}

pub fn Stroke.sight(self) -> Sight {
  claim identical(result, @puzzle.look_at(@segments()))

  @puzzle.look_at(@segments())
}

pub fn Stroke.is_solved(self) -> Bool {
  claim result == every segment: Segment {
    @puzzle.figure.has(segment) == @puzzle.shows(@segments(), segment)
  }

  @sight().is_solved()
}

spec fn Stroke.may_add(self, dot: Dot) -> Bool {
  nib = @dots.last() else return @puzzle.sheet.has(dot)
  @puzzle.sheet.has(dot)
    and nib.is_beside(dot)
    and not @joins(nib, dot)
    and @dots.size <= @puzzle.ink
}

// Puts the pen down on a dot, or draws on to it. If it can't, it says why.
pub fn Stroke.add(edit self, dot: Dot) -> Refusal? {
  claim if result is none { @dots == old @dots + [dot] } else { @dots == old @dots }
  claim identical(@puzzle, old @puzzle)
  claim (result is none) == (old self).may_add(dot)

  if not @puzzle.sheet.has(dot) { return :off_the_page }
  if @nib() is some(nib) {
    if not nib.is_beside(dot) { return :too_far }
    if @joins(nib, dot) { return :already_inked }
    if @ink_left() == 0 { return :out_of_ink }
  }

  @dots.push(dot)
  none
}

// Takes back all but the first `count` dots, and returns their ink to the pen.
pub fn Stroke.keep(edit self, count: Size) {
  claim @dots == (old @dots)[..min(count, old @dots.size)]
  claim identical(@puzzle, old @puzzle)

  @dots.truncate(count)
}

// Moves the nib to the stroke's other end.
pub fn Stroke.turn_round(edit self) {
  claim @dots == (old @dots).reversed()
  claim identical(@puzzle, old @puzzle)

  // Switching ends neither adds ink to the page nor takes any off.
  claim every a: Dot {
    every b: Dot { @joins(a, b) == (old self).joins(a, b) }
  }

  @dots.reverse()
}
