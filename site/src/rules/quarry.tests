import ../pictures/marks { expect_good_marks }
import ./attempt { Attempt }
import ./pins { describe_slabs, describe_steps, pin_of }
import ./plain_survey { plain_survey }
import ./plates
import ./solver { shortest_answer }
import ./stroke { Stroke }
import ./survey { Survey, survey }

fn all_levels() -> List<Level> { Grade.all.flat_map(grade => grade.levels()) }

// The table of grades in README.md.
fn meets_terms(grade: Grade, level: Level, found: Survey) -> Bool {
  (letters, slabs) = (level.monogram.initials.size, level.slabs.size)
  match grade {
    :gentle => letters == 2 and slabs <= 4 and 3 <= found.false_trails <= 19
    :tricky =>
      2 <= letters <= 3 and slabs <= 5 and found.traps >= 2 and 20 <= found.false_trails <= 99
    :fiendish => 2 <= letters <= 3 and slabs <= 6 and found.traps >= 2 and found.false_trails >= 100
  }
}

test "each grade has 50 puzzles that meet its terms, and their false trails never fall" {
  set_time_limit(10m)
  grade = Grade.all[each(0..3)]
  expect grade.levels().size == 50
  var trails = List<Int>()
  for level in grade.levels() {
    puzzle = level.puzzle()
    found = plain_survey(puzzle)
    expect survey(puzzle) == found
    expect meets_terms(grade, level, found)
    expect found.scrawls == 1 and found.needs_last_drop
    expect 3 * puzzle.ink <= 2 * puzzle.figure.size
    trails.push(found.false_trails)
  }

  expect trails == trails.sorted()
}

test "no two quarry puzzles have the same initials" {
  expect Set.of(all_levels().map(level => level.monogram.spelling())).size == 150
}

// A puzzle of your own has its initials, in capitals, for an id.
test "no quarry puzzle shares its id, and so its saved stroke, with any other puzzle" {
  ids = all_levels().map(level => level.id)
  expect Set.of(ids + plates.all.map(plate => plate.id)).size == 150 + 18
  expect ids.all(id => id != id.upper_ascii())
}

test "dragging along each quarry puzzle's hints solves it" {
  set_time_limit(2m)
  for level in all_levels() {
    dots = shortest_answer(level.puzzle()) else panic("{level.id} has no answer")
    var attempt = Attempt(Stroke(level.puzzle()))
    _ = attempt.make(:press(dots[0]))
    for dot in dots[1..] { _ = attempt.make(:drag(dot)) }

    expect attempt.stroke.is_solved() and attempt.stroke.dots == dots
  }
}

test "each quarry puzzle's marks lie on their own slabs, and hide nothing" {
  set_time_limit(2m)
  for level in all_levels() { expect_good_marks(level.puzzle()) }
}

fn describe(level: Level) -> Text {
  (slabs, steps) = (describe_slabs(level.puzzle()), describe_steps(level.puzzle()))
  "{level.id}: {level.title}; {level.ink}; {slabs.join(", ")}; {steps.join(", ")}"
}

// If this fails, links that people have sent would open something else: mend the code, not the pin.
test "each quarry id stands for the figure, slabs and ink that it always has" {
  pins = Grade.all.map(grade => pin_of(grade.levels().map(describe)))
  expect pins.join(" ") == "de1c5f7e 54ae54d5 e99d155e"
}

test next_unsolved {
  [false, true, true, false, false], 1 => 3
  [true, false, false, true, true], 3  => 1
  [false, true], 1                     => 0
  [true, true, true], 0                => none
  [true, false, true], 1               => none
}
