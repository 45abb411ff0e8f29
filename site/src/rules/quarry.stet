// The quarry's fixed puzzles. They're listed in full, and not cut afresh, so that they open at once
// and no change to the cutter can move them.
import ./grid { Shift }
import ./level { Level }
import ./monogram { Initial, Letter, Monogram }
import ./slab { Slab, Span }

pub table Grade | title: Str | story: Str {
  gentle        | "Gentle"   | "Two letters, and a few strokes that look right until the ink runs out."
  tricky        | "Tricky"   | "Dozens of false trails, and steps whose twins would stray."
  fiendish      | "Fiendish" | "A hundred false trails or more, and still only one scrawl."
}

const gentle_listing: Str = embed "../listings/gentle.txt"
const tricky_listing: Str = embed "../listings/tricky.txt"
const fiendish_listing: Str = embed "../listings/fiendish.txt"

const by_grade: List<List<Level>> = [
  read_listing(:gentle, gentle_listing),
  read_listing(:tricky, tricky_listing),
  read_listing(:fiendish, fiendish_listing),
]

// In the order of their numbers. Each one's id is like "tricky-7".
pub fn Grade.levels(self) -> [Level] { by_grade[Int(self)] }

// The grade of the puzzle with just this id, and its position there.
pub fn locate(id: Str) -> (Grade, Int)? {
  claim if result is some((grade, i)) { grade.levels().get(i)?.id == id }
  claim if result is none {
    every grade: Grade { grade.levels().all(level => level.id != id) }
  }

  for grade in Grade.all {
    if grade.levels().find_where(level => level.id == id) is some(i) { return (grade, i) }
  }

  none
}

// The first unsolved position after this one, going round from the last to the first. It's never
// this one, which is still unsolved if there was no room for its answer.
pub fn next_unsolved(is_solved: [Bool], after: Int) -> Int? {
  require 0 <= after < is_solved.size
  claim (result is none) == every i in 0..is_solved.size { i == after or is_solved[i] }

  // Nobody is sent to a puzzle that they've solved, or past one that they haven't.
  claim if result is some(next) { is_solved.get(next) == false and next != after }
  claim if result is some(next) {
    every i in 0..is_solved.size {
      is_passed = if next > after { after < i < next } else { i > after or i < next }
      if is_passed { is_solved[i] }
    }
  }

  for i in after + 1..is_solved.size {
    if not is_solved[i] { return i }
  }

  for i in 0..after {
    if not is_solved[i] { return i }
  }

  none
}

fn read_listing(grade: Grade, listing: Str) -> List<Level> {
  lines = listing.lines()
  List.filled_by(lines.size, i => read_level("{grade.name}-{i + 1}", lines[i]))
}

// A line has where each letter stands, the ink, and each slab's four spans and its shift, as in
// "a 0 0, l 4 2; 13; 3 8 1 5 6 12 0 7 by -4 2, 0 4 -1 3 -1 3 -3 5 by -1 1".
fn read_level(id: Str, line: Str) -> Level {
  [initials, ink, slabs] = line.split(';').list() else panic("{id} should have three parts")
  monogram = Monogram { initials: initials.split(',').list().map(read_initial) }
  Level {
    id,
    title: monogram.title(),
    story: "Only one scrawl makes this figure, and it takes every drop of the ink.",
    monogram,
    slabs: slabs.split(',').list().map(read_slab),
    ink: Size(number(ink.trim())),
  }
}

fn read_initial(text: Str) -> Initial {
  [name, x, y] = text.words().list() else panic("{text} isn't an initial")
  Initial(Letter.from_name(name) else panic("{name} isn't a letter"), number(x), number(y))
}

fn read_slab(text: Str) -> Slab {
  words = text.words().list()
  [_, _, _, _, _, _, _, _, "by", right, down] = words else panic("{text} isn't a slab")
  spans = words[..8].chunks(2).map(ends => Span { low: number(ends[0]), high: number(ends[1]) })
  shift = Shift(number(right), number(down))
  Slab { x: spans[0], y: spans[1], sum: spans[2], difference: spans[3], shift }
}

fn number(word: Str) -> Int { word.to_int() else panic("{word} isn't a number") }
