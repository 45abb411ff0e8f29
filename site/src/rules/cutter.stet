// Makes a puzzle out of any initials. It scribbles along part of their monogram, and then looks
// for slabs whose twins would supply the rest.
import random { Rng }
import ./answer { Answer }
import ./grid { Dot, Segment, Shift }
import ./layouts { Spacing, layouts }
import ./monogram { Letter, Monogram }
import ./puzzle { Puzzle, Sheet, sheet_for }
import ./slab { Slab }
import ./solver { shortest_answer }
import ./stroke { Stroke }

pub data Cut { monogram: Monogram, puzzle: Puzzle }

// A stroke along part of a figure, and how many slabs may be used to finish it.
data Sketch { figure: Set<Segment>, drawn: List<Segment>, most_slabs: Int }

// It hopes for little ink and few slabs, and relents if the letters are stubborn.
table Standard | ink_percent: Int | spare_slabs: Int | tries: Int | spacing: Spacing {
  elegant      | 60               | 1                | 300        | :clear
  good         | 64               | 2                | 600        | :clear
  fair         | 70               | 3                | 3000       | :clear
  passable     | 75               | 4                | 30_000     | :crowded
}

spec fn can_be_solved(puzzle: Puzzle) -> Bool {
  any answer: Answer { identical(answer.stroke.puzzle, puzzle) }
}

// The same letters and seed always give the same puzzle, so a link needs only the letters.
pub fn cut(letters: [Letter], seed: Int = 0) -> Cut? {
  // Nobody is sent a puzzle that can't be solved, or is judged by some other figure.
  claim if result is some(made) { can_be_solved(made.puzzle) }
  claim if result is some(made) { made.puzzle.figure == made.monogram.figure() }
  claim if result is some(made) { 4 * made.puzzle.ink <= 3 * made.puzzle.figure.size }

  var rng = random.new(seed)
  for standard in Standard.all {
    choices = layouts(letters, standard.spacing).map(monogram => (monogram, monogram.figure()))
    if choices.is_empty() { continue }
    for _ in 0..standard.tries {
      (monogram, figure) = choices[rng.below(choices.size)]
      drawn = scribble(figure.keys(), figure.size * standard.ink_percent / 100, edit rng)
      if 2 * drawn.size < figure.size { continue }
      sketch = Sketch { figure, drawn, most_slabs: letters.size + standard.spare_slabs }
      if sketch.puzzle(edit rng) is some(puzzle) { return Cut { monogram, puzzle } }
    }
  }

  none
}

// Stet promises that `below` gives the same numbers in each release, but not that `choice` does.
fn pick<T: Copy>(items: [T], edit rng: Rng) -> T? {
  if items.is_empty() { none } else { items[rng.below(items.size)] }
}

fn scribble(take free: List<Segment>, ink: Int, edit rng: Rng) -> List<Segment> {
  claim result.size <= max(ink, 0)

  start = free[rng.below(free.size)].from
  var drawn = List<Segment>()

  // At a dead end, it goes on from the stroke's other end.
  for _ in 0..2 {
    var nib = start
    while drawn.size < ink {
      touching = free.filter(segment => segment.from == nib or segment.to == nib)
      next = pick(touching, edit rng) else break
      nib = if next.from == nib { next.to } else { next.from }
      free.retain(segment => segment != next)
      drawn.push(next)
    }
  }

  drawn
}

fn Sketch.puzzle(self, edit rng: Rng) -> Puzzle? {
  claim if result is some(made) {
    can_be_solved(made) and identical(made.figure, @figure) and made.ink <= @drawn.size
  }

  gaps = @figure.keys().filter(segment => not @drawn.has(segment))
  var patience = 100  // It's quicker to try another scribble than to exhaust this one.
  slabs = @grow(try @fill(gaps, [], edit patience), edit rng)

  // The larger slabs may allow a shorter answer, and the player gets only the ink for that.
  generous = try Puzzle.of(@figure, slabs, @drawn.size)
  dots = try shortest_answer(generous)
  ink = judged(generous, dots).stroke.segments().size
  judged(try Puzzle.of(@figure, slabs, ink), dots).stroke.puzzle
}

// The solver isn't proved, so what it finds is judged as a player's stroke would be.
fn judged(puzzle: Puzzle, dots: [Dot]) -> Answer {
  stroke = Stroke.through(puzzle, dots) else panic("the solver's answer can't be drawn")
  Answer.of(stroke) else panic("the solver's answer is wrong")
}

// Stretches these slabs, or adds more, until their twins fill every gap.
fn Sketch.fill(self, gaps: [Segment], slabs: [Slab], edit patience: Int) -> List<Slab>? {
  gap = gaps.first() else return slabs
  patience -= 1
  options = @slabs_to_fill(gap, slabs).map(slab => (slab, @left_by(slab, gaps)))
  for (slab, rest) in options.sorted_by(((_, left)) => left.size) {
    if patience <= 0 { break }
    others = slabs.filter(other => other.shift != slab.shift)
    if @fill(rest, others + [slab], edit patience) is some(found) { return found }
  }

  none
}

fn Sketch.slabs_to_fill(self, gap: Segment, slabs: [Slab]) -> List<Slab> {
  var found = List<Slab>()
  for source in @drawn {
    shift = source.from.shift_to(gap.from)
    if source.to.moved(shift) != gap.to { continue }
    existing = slabs.first_where(slab => slab.shift == shift)
    if existing is none and slabs.size == @most_slabs { continue }
    start = existing else Slab.over([source.from], shift)
    slab = start.including(source.from).including(source.to)
    if @allows(slab, slabs) { found.push(slab) }
  }

  found
}

fn Sketch.left_by(self, slab: Slab, gaps: [Segment]) -> List<Segment> {
  twins = @drawn.filter(source => slab.covers(source)).map(source => source.moved(slab.shift))
  gaps.filter(gap => not twins.has(gap))
}

// Whether a slab makes no strays, and is clear of the others. It replaces any that has its shift.
fn Sketch.allows(self, slab: Slab, slabs: [Slab]) -> Bool {
  slabs.all(other => other.shift == slab.shift or other.is_apart_from(slab))
    and @drawn.all(source => not slab.covers(source) or @figure.has(source.moved(slab.shift)))
}

// Slabs that hugged the stroke would give it away, so they spread as far as they harmlessly can.
fn Sketch.grow(self, take slabs: List<Slab>, edit rng: Rng) -> List<Slab> {
  sheet = sheet_for(@figure, slabs)
  for _ in 0..8 {
    for i in 0..slabs.size {
      larger = enlargements(slabs[i], sheet).filter(slab => @allows(slab, slabs))
      slabs[i] = pick(larger, edit rng) else continue
    }
  }

  slabs
}

// The slabs that take in one more neighboring dot, and whose twins still fit on the page.
fn enlargements(slab: Slab, sheet: Sheet) -> List<Slab> {
  dots = sheet.dots()
  inside = dots.filter(dot => slab.is_over(dot))
  rim = dots.filter(dot => not slab.is_over(dot) and inside.any(other => other.is_beside(dot)))
  rim.map(dot => slab.including(dot)).filter(larger => sheet.has_twins_of(larger))
}
