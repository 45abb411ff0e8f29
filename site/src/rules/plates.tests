import ./grid { segments_along }
import ./plain_search { fewest_dots }
import ./solver { shortest_answer }
import ./stroke { Stroke }

expect Set.of(all.map(plate => plate.id)).size == all.size

test "every plate can be solved, and only with its last drop of ink" {
  puzzle = all[each(0..all.size)].puzzle()
  answer = shortest_answer(puzzle) else panic("there's no answer")
  stroke = Stroke.through(puzzle, answer) else panic("the answer can't be drawn")
  expect stroke.is_solved() and stroke.ink_left() == 0
}

test "trying every stroke finds no shorter answer to any plate" {
  set_time_limit(3m)
  puzzle = all[each(0..all.size)].puzzle()
  expect fewest_dots(puzzle) == puzzle.ink + 1
}

test "no plate has ink for more than two thirds of its figure" {
  puzzle = all[each(0..all.size)].puzzle()
  expect puzzle.ink * 3 <= puzzle.figure.size * 2
}

test "the lesson on strays has a part of its figure that would make one" {
  puzzle = lessons[3].puzzle()
  expect not puzzle.look_at(puzzle.figure.keys()).strays.is_empty()
}

test "the last lesson would be spoiled if twins were doubled again" {
  puzzle = lessons[4].puzzle()
  answer = shortest_answer(puzzle) else panic("there's no answer")
  twins = puzzle.look_at(segments_along(answer)).twins
  expect not puzzle.look_at(twins).strays.is_empty()
}
