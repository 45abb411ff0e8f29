import ./grid { line_through, segments_along }
import ./plain_search { fewest_dots }
import ./solver { shortest_answer }
import ./stroke { Stroke }

expect Set.of(all.map(plate => plate.id)).size == all.size

test "every plate can be solved, and only with its last drop of ink" {
  puzzle = all[each(0..all.size)].puzzle()
  answer = shortest_answer(puzzle) else panic("there's no answer")
  stroke = Stroke.through(puzzle, answer) else panic("the answer can't be drawn")
  expect stroke.is_solved() and stroke.ink_left() == 0
}

test "trying every stroke finds no shorter answer to any plate" {
  set_time_limit(3m)
  puzzle = all[each(0..all.size)].puzzle()
  expect fewest_dots(puzzle) == puzzle.ink + 1
}

test "no plate has ink for more than two thirds of its figure" {
  puzzle = all[each(0..all.size)].puzzle()
  expect puzzle.ink * 3 <= puzzle.figure.size * 2
}

test "the lesson on strays has a part of its figure that would make one" {
  puzzle = lessons[3].puzzle()
  expect not puzzle.look_at(puzzle.figure.keys()).strays.is_empty()
}

test "the last lesson would be spoiled if twins were doubled again" {
  puzzle = lessons[4].puzzle()
  answer = shortest_answer(puzzle) else panic("there's no answer")
  twins = puzzle.look_at(segments_along(answer)).twins
  expect not puzzle.look_at(twins).strays.is_empty()
}

// The corners of an answer to each plate, under the id that it's saved by.
const old_answers = """
  seeing-double: 0,3 3,3 4,2 4,1 3,0 0,0 0,3
  bare-paper: 0,5 1,6 3,6 4,5 4,0
  two-crystals: 0,0 0,2 4,2 4,6
  strays: 4,0 0,0 0,3
  only-once: 0,6 0,0 2,2 3,1
  faraday: 0,6 0,0 2,2 4,0 8,0
  land: 4,0 0,0 0,3 3,3 3,6 4,6
  pasteur: 4,6 6,6 7,5 7,4 6,3 3,3 3,9
  lonsdale: 4,0 2,2 4,4 4,10 7,10
  wollaston: 4,-2 4,0 8,0 8,6 10,4 12,6 12,0
  huygens: 3,0 1,0 0,1 0,5 1,6 3,6 4,5 4,-1
  nicol: 0,0 0,6 2,4 4,6 4,0 2,-2 2,-3
  malus: 4,0 0,0 0,3 3,3 5,5 7,3 7,9
  somerville: 0,6 0,0 2,2 3,1 4,2 6,2 7,1 7,0 6,-1 4,-1 3,-2 3,-3
  brewster: 4,2 2,0 0,0 0,6 2,6 4,4 7,4 8,3 8,2 7,1
  newton: 0,6 2,6 2,0 4,0 4,1 8,5 8,1
  bragg: 0,0 0,6 2,4 4,6 4,3 8,3 8,0 11,0 12,-1 12,-2 11,-3
  bartholin: 0,3 1,3 4,6 6,6 7,7 7,8 6,9 3,9 3,3 4,2 4,1 3,0 0,0
  """

fn corner(text: Str) -> (Int, Int)? {
  (x, y) = text.cut(',')
  (try x.to_int(), try y?.to_int())
}

test "no plate is renamed or changed so that an old answer drops out of the cabinet" {
  (id, some(corners)) = old_answers.lines()[each(0..18)].cut(':') else panic("there's no colon")
  plate = all.first_where(other => other.id == id) else panic("there's no plate {id}")
  dots = line_through(corners.words().list().filter_map(corner))
  expect Stroke.through(plate.puzzle(), dots)?.is_solved() == true
}
