import ./monogram { spell }
import ./stroke { Stroke }

fn expect_fair_puzzle(letters: [Letter]) {
  Cut { monogram, puzzle } = cut(letters) else panic("there's no puzzle for {spell(letters)}")
  expect monogram.spelling() == spell(letters) and puzzle.figure == monogram.figure()
  expect 4 * puzzle.ink <= 3 * puzzle.figure.size
  expect puzzle.slabs.size <= 7  // There are seven tints.

  answer = shortest_answer(puzzle) else panic("{spell(letters)} has no answer")
  stroke = Stroke.through(puzzle, answer) else panic("the answer can't be drawn")
  expect stroke.is_solved() and stroke.ink_left() == 0
}

test "every pair of initials gets a puzzle that can be solved" {
  set_time_limit(10m)
  for first in Letter.all {
    for second in Letter.all { expect_fair_puzzle([first, second]) }
  }
}

test "so do some sets of three" {
  set_time_limit(2m)
  var rng = random.new(1669)
  for _ in 0..20 { expect_fair_puzzle(rng.sample(Letter.all, 3)) }
}

expect cut([]) is none
