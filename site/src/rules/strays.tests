import random
import ./grid { line_through, segments_along }
import ./plates
import ./samples { drawn }

fn rubbed(corners: [(Int, Int)]) -> List<Dot> {
  var stroke = drawn(corners, ink: 20)
  rub_out_strays(edit stroke)
  stroke.dots
}

test "a stroke with no stray is left as it is, even if it's only a dot" {
  for corners in [List<(Int, Int)>(), [(1, 1)], [(0, 0), (2, 0), (2, 2), (0, 2), (0, 0)]] {
    expect rubbed(corners) == line_through(corners)
  }
}

test "steps that are to blame go from either end, and the pen keeps its end" {
  expect rubbed([(0, 0), (2, 0), (3, 0)]) == line_through([(0, 0), (2, 0)])
  expect rubbed([(3, 0), (0, 0)]) == line_through([(2, 0), (0, 0)])
  expect rubbed([(1, 1), (0, 0), (0, 2), (-1, 2)]) == line_through([(0, 0), (0, 2)])
}

test "the pen keeps its end when strays go, even if one led it back to the start" {
  expect rubbed([(0, 0), (2, 0), (1, 1), (0, 0)]) == line_through([(0, 0), (2, 0)])
}

test "a step off the figure is to blame, even if its twin is on it" {
  expect rubbed([(-1, 0), (0, 0), (0, 1)]) == line_through([(0, 0), (0, 1)])
}

test "if every step is to blame, not even a dot is left" {
  expect rubbed([(0, 0), (2, 2)]).is_empty()
}

test "a loop of strays goes, and the good steps on both sides of it stay" {
  expect rubbed([(0, 0), (2, 0), (3, 0), (3, 1), (2, 0), (2, 2)])
    == line_through([(0, 0), (2, 0), (2, 2)])
}

test "a closed loop of good steps keeps its start and its direction" {
  expect rubbed([(1, 0), (2, 0), (2, 2), (0, 2), (0, 0), (1, 0), (1, 1)])
    == line_through([(1, 0), (2, 0), (2, 2), (0, 2), (0, 0), (1, 0)])
}

test "good pieces that meet are joined, whichever way they were drawn" {
  expect rubbed([(0, 0), (2, 0), (3, 1), (2, 2), (2, 0)]) == line_through([(0, 0), (2, 0), (2, 2)])
  expect rubbed([(0, 0), (2, 0), (0, 2), (0, 0)]) == line_through([(0, 2), (0, 0), (2, 0)])
}

test "of good pieces that lie apart, the longest stays, or else the latest" {
  expect rubbed([(0, 0), (2, 0), (0, 2), (1, 2)]) == line_through([(0, 0), (2, 0)])
  expect rubbed([(1, 0), (2, 0), (0, 2), (2, 2)]) == line_through([(0, 2), (2, 2)])
  expect rubbed([(0, 0), (2, 0), (0, 2), (2, 2)]) == line_through([(0, 2), (2, 2)])
}

// Mostly follows the figure, so that its good steps branch and close loops.
fn scribble(puzzle: Puzzle, turns: [u8]) -> Stroke {
  var stroke = Stroke(puzzle)
  _ = stroke.add(puzzle.figure.keys()[Int(turns[0]) % puzzle.figure.size].from)
  for turn in turns[1..] {
    nib = stroke.nib() else panic("the pen is down")
    near = puzzle.sheet.dots().filter(dot => nib.is_beside(dot) and not stroke.joins(nib, dot))
    along = near.filter(dot => puzzle.figure.has(Segment.between(nib, dot)))
    choices = if along.is_empty() or turn % 8 == 7 { near } else { along }
    if choices.is_empty() { break }
    _ = stroke.add(choices[Int(turn) / 8 % choices.size])
  }

  stroke
}

// A slow model, which lists every line of each length in turn, until there's none.
fn longest_lines(steps: [Segment]) -> List<List<Dot>> {
  var lines = List<List<Dot>>()
  for step in steps { lines.append([[step.from, step.to], [step.to, step.from]]) }

  loop {
    var longer = List<List<Dot>>()
    for line in lines {
      for step in steps {
        if segments_along(line).has(step) { continue }
        if line.last() == step.from { longer.push(line + [step.to]) }
        if line.last() == step.to { longer.push(line + [step.from]) }
      }
    }

    if longer.is_empty() { return lines }
    lines = longer
  }
}

test "rubbing out leaves a longest line of good steps, with the pen as late as can be" (seed: Int) {
  set_time_limit(2m)
  var rng = random.new(seed)
  for plate in plates.all {
    before = scribble(plate.puzzle(), List.filled_by(20, _ => u8(rng.below(256))))
    var after = copy before
    rub_out_strays(edit after)

    good = before.segments().filter(step => before.puzzle.look_at([step]).strays.is_empty())
    lines = longest_lines(good)
    expect if good.is_empty() { after.dots.is_empty() } else { lines.has(after.dots) }

    var drawn_from = List<Dot>(), drawn_to = List<Dot>()
    for i, step in before.segments() {
      if not good.has(step) { continue }
      drawn_from.push(before.dots[i])
      drawn_to.push(before.dots[i + 1])
    }

    expect after.nib()
      == (drawn_from + drawn_to).last_where(dot => lines.any(line => line.last() == dot))

    // Good steps that follow on from each other stay just as they were drawn.
    if every i in 1..good.size { drawn_to[i - 1] == drawn_from[i] } {
      expect after.segments() == good
    }
  }
}
