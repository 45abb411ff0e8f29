// Prints 50 puzzles of each grade, picked from many of the cutter's. It made the listings in
// site/src/listings, which people now have links to, so its output must never replace them.
import parallel
import random { Rng }
import /site/src/pictures/marks { marks_of }
import /site/src/rules/cutter { Cut, cut }
import /site/src/rules/layouts { layouts }
import /site/src/rules/monogram { Letter, spell }
import /site/src/rules/puzzle { Puzzle }
import /site/src/rules/slab { Slab }
import /site/src/rules/survey { survey }

// The scarcest come first, since they have the first choice of initials.
table Terms | most_letters: Int | most_slabs: Int | least_traps: Int | fewest: Int | most: Int {
  fiendish  | 3                 | 6               | 2                | 100         | 900
  tricky    | 3                 | 5               | 2                | 20          | 99
  gentle    | 2                 | 4               | 0                | 3           | 19
}

// Nobody wants to send these to a friend.
const unwelcome = "BJ BS FU HH KK NS SA SS VD WC ASS CUM FAG FUK GAY JEW KKK KYS SEX TIT WTF"

const looped: List<Letter> = [:a, :b, :b, :d, :o, :p, :q, :r]

data Find { cut: Cut, letters: List<Letter>, false_trails: Int, traps: Int }

// The cutter's own puzzle, and the hardest that a little recutting makes of it.
fn prospect(letters: [Letter], seed: Int) -> List<Find> {
  if unwelcome.words().list().has(spell(letters)) { return [] }
  made = cut(letters, seed: seed) else return []
  if not layouts(letters, :clear).has(made.monogram) { return [] }
  first = assay(made) else return []

  var rng = random.new(seed), hardest = copy first
  for _ in 0..150 {
    next = assay(recut(hardest.cut, edit rng) else continue) else continue
    if (min(next.traps, 2), next.false_trails) > (min(hardest.traps, 2), hardest.false_trails) {
      hardest = next
    }
  }

  [first, hardest].filter(found => marks_of(found.cut.puzzle).all(mark => mark.tied_to is none))
}

// Moves one side of one slab by a step, in or out.
fn recut(made: Cut, edit rng: Rng) -> Cut? {
  var slabs = copy made.puzzle.slabs
  edit slab = slabs[rng.below(slabs.size)]
  edit span = match rng.below(4) {
    0 => slab.x
    1 => slab.y
    2 => slab.sum
    else => slab.difference
  }

  change = 2 * rng.below(2) - 1
  if rng.below(2) == 0 { span.low += change } else { span.high += change }
  dots = made.puzzle.sheet.dots().filter(dot => slab.is_over(dot))
  if dots.size < 6 { return none }
  slab = Slab.over(dots, slab.shift)
  Cut { ..made, puzzle: try Puzzle.of(made.puzzle.figure, slabs, made.puzzle.ink) }
}

// Returns none unless it keeps the terms that all grades share, and is small enough for a phone.
fn assay(made: Cut) -> Find? {
  puzzle = made.puzzle
  if 3 * puzzle.ink > 2 * puzzle.figure.size { return none }
  if puzzle.sheet.x.high - puzzle.sheet.x.low > 14 { return none }
  found = survey(puzzle)
  if found.scrawls != 1 or not found.needs_last_drop { return none }
  letters = made.monogram.initials.map(initial => initial.letter)
  Find { cut: made, letters, false_trails: found.false_trails, traps: found.traps }
}

fn Terms.admit(self, found: Find) -> Bool {
  found.letters.size <= @most_letters
    and found.cut.puzzle.slabs.size <= @most_slabs
    and found.traps >= @least_traps
    and @fewest <= found.false_trails <= @most
}

// The false trails should climb evenly through a grade, with few slabs and a mix of letters.
fn Terms.cost(self, found: Find, position: Int, earlier: [Find]) -> Int {
  climb = (F64(@most) / F64(@fewest)).log2() * F64(position) / 49.0
  miss = ((F64(found.false_trails) / F64(@fewest)).log2() - climb).abs()
  repeats = found.letters.sum(letter => earlier.count(other => other.letters.has(letter)))
  (60.0 * miss).to_int_clamped(0, 999) + 2 * repeats + 3 * found.cut.puzzle.slabs.size
}

fn listing(made: Cut) -> Text {
  places = made.monogram.initials.map(each => "{each.letter.name} {each.at.x} {each.at.y}")
  slabs = made.puzzle.slabs.map(slab => {
    spans = [slab.x, slab.y, slab.sum, slab.difference].map(span => "{span.low} {span.high}")
    "{spans.join(" ")} by {slab.shift.right} {slab.shift.down}"
  })

  "{places.join(", ")}; {made.puzzle.ink}; {slabs.join(", ")}"
}

fn main() {
  var rng = random.new(1669), orders = List<(List<Letter>, Int)>()

  // Seed 0 is "Cut your own". Most false trails go round loops, so most orders get a looped letter.
  for seed in 1..=36_000 {
    var letters = rng.sample(Letter.all, if seed % 3 == 0 { 2 } else { 3 })
    if seed % 4 != 0 {
      letters[rng.below(letters.size)] = looped[rng.below(looped.size)]
    }

    orders.push((letters, seed))
  }

  var finds = parallel.map(orders, ((letters, seed)) => prospect(letters, seed)).flat_map(it => it)
  for terms in Terms.all {
    Log.line("{finds.count(found => terms.admit(found))} are {terms.name}")
    var chosen = List<Find>()
    for position in reverse 0..50 {
      choices = finds.filter(found => terms.admit(found))
      best = choices.min_by(found => terms.cost(found, position, chosen)) else panic("too few")
      finds.retain(found => found.letters != best.letters)
      chosen.push(best)
    }

    Console.print("# {terms.name}")
    for found in chosen.sorted_by(found => found.false_trails) { Console.print(listing(found.cut)) }
  }
}
