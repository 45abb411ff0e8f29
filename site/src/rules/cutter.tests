// A shared link holds only its initials, so these tests pin the puzzles that they open. If a pin
// fails, links that people have already sent would open something else: mend the code, not the pin.
import ./monogram { initials_of, spell }
import ./pins { describe_slabs, describe_steps, pin_of }
import ./plain_search { fewest_dots }
import ./stroke { Stroke }

fn fair_cut(letters: [Letter]) -> Cut {
  Cut { monogram, puzzle } = cut(letters) else panic("there's no puzzle for {spell(letters)}")
  expect monogram.spelling() == spell(letters) and puzzle.figure == monogram.figure()
  expect 4 * puzzle.ink <= 3 * puzzle.figure.size
  expect puzzle.slabs.size <= 7  // There are seven tints.

  answer = shortest_answer(puzzle) else panic("{spell(letters)} has no answer")
  stroke = Stroke.through(puzzle, answer) else panic("the answer can't be drawn")
  expect stroke.is_solved() and stroke.ink_left() == 0
  expect fewest_dots(puzzle) == answer.size
  Cut { monogram, puzzle }
}

// Where the letters stand, the ink, and each slab's spans and shift.
fn describe(made: Cut) -> List<Text> {
  places = made.monogram.initials.map(each => "{each.letter.name} at {each.at.x} {each.at.y}")
  ["{places.join(", ")}, {made.puzzle.ink} drops"] + describe_slabs(made.puzzle)
}

// Stands for all of that, and for every segment of each figure.
fn fingerprint(cuts: [Cut]) -> Text {
  pin_of(cuts.flat_map(made => describe(made) + describe_steps(made.puzzle)))
}

// Each is for the 26 pairs that begin with one letter.
const pair_fingerprints = """
  a:b293c7ef b:acdb8803 c:a5feb0a9 d:18b7ef69 e:bae0e676 f:3e17746f g:99370510
  h:f49ac6c8 i:1ce98b95 j:8a1d179d k:3e9f5041 l:9a9a061b m:2fffd2d5 n:678d467e
  o:9f686673 p:62ffd018 q:a96628b4 r:e71d7b8e s:bfd1ae20 t:ee690265 u:8217a4d3
  v:47cd9a32 w:a3e3edee x:d6d148c1 y:bc4230af z:10164bfb
  """

test "every pair of initials gets a puzzle that can be solved, and the one that it always has" {
  set_time_limit(10m)
  found = Letter.all.map(first => {
    cuts = Letter.all.map(second => fair_cut([first, second]))
    "{first.name}:{fingerprint(cuts)}"
  })

  expect found.join(" ") == pair_fingerprints.words().list().join(" ")
}

test "20 drawn sets of three initials get puzzles that can be solved, and that never change" {
  set_time_limit(2m)
  var rng = random.new(1669), cuts = List<Cut>()
  for _ in 0..20 { cuts.push(fair_cut(rng.sample(Letter.all, 3))) }

  expect fingerprint(cuts) == "3df7b9c0"
}

test "three initials that repeat a letter get a puzzle that can be solved, and that never changes" {
  set_time_limit(2m)
  names = ["AAA", "III", "JJS", "JRR", "MOM", "XXX"]
  cuts = names.map(name => fair_cut(initials_of(name) else panic("those aren't initials")))
  expect fingerprint(cuts) == "1d3f8a0c"
}

test "the link for AL opens the letters, ink and slabs that it always has" {
  expect describe(fair_cut([:a, :l])) == [
    "a at 0 0, l at 4 2, 13 drops",
    "3..8 1..5 6..12 0..7 by -4 2",
    "0..4 -1..3 -1..3 -3..5 by -1 1",
    "3..9 6..9 9..18 -6..2 by -4 -4",
  ]
}

expect cut([]) is none
