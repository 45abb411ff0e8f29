import ./plain_survey { plain_survey }
import ./plates
import ./samples { square }

test "both surveys find the known numbers of scrawls, false trails and traps on five plates" {
  set_time_limit(2m)
  (number, scrawls, false_trails, traps) =
    each((4, 1, 0, 4), (9, 1, 9, 0), (17, 1, 45, 2), (18, 2, 568, 0), (1, 1, 43, 0))
  puzzle = plates.all[number - 1].puzzle()
  expected = Survey { scrawls, false_trails, traps, needs_last_drop: true }
  expect survey(puzzle) == expected and plain_survey(puzzle) == expected
}

// With a seventh drop, the stroke may go on from either end.
test "a longer stroke that also solves is another scrawl" {
  expect survey(square(ink: 6)).scrawls == 1 and survey(square(ink: 6)).needs_last_drop
  expect survey(square(ink: 7)).scrawls == 3 and not survey(square(ink: 7)).needs_last_drop
}

test "the survey agrees with the plain survey, from too little ink to too much" {
  puzzle = square(ink: each(0..=9))
  expect survey(puzzle) == plain_survey(puzzle)
}
