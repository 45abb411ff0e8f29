// Rubs out the steps that make strays, and keeps as much of the rest as one stroke can.
import ./grid { Dot, Segment }
import ./puzzle { Puzzle }
import ./slab { twin_of }
import ./stroke { Stroke }

// A step, taken in one direction.
data Way { from: Dot, to: Dot }

// A good step was drawn, and is on the figure, and so is any twin that it has.
spec fn is_good(step: Segment, stroke: Stroke) -> Bool {
  stroke.segments().has(step) and is_blameless(step, stroke.puzzle)
}

spec fn is_blameless(step: Segment, puzzle: Puzzle) -> Bool {
  puzzle.figure.has(step) and every slab in puzzle.slabs {
    if slab.lies_over(step.from) and slab.lies_over(step.to) {
      puzzle.figure.has(step.moved(slab.shift))
    }
  }
}

spec fn is_good_line(line: Stroke, stroke: Stroke) -> Bool {
  identical(line.puzzle, stroke.puzzle) and every step in line.segments() { is_good(step, stroke) }
}

pub fn rub_out_strays(edit stroke: Stroke) {
  claim identical(stroke.puzzle, old stroke.puzzle)
  claim if stroke.sight() returns sight { sight.strays.is_empty() }
  claim every step in stroke.segments() { (old stroke).segments().has(step) }

  // No more of the player's work is lost than has to be.
  claim if (old stroke).sight().strays.is_empty() {
    identical(stroke, old stroke)
  } else {
    every other: Stroke {
      if is_good_line(other, old stroke) { other.segments().size <= stroke.segments().size }
    }
  }

  if stroke.sight().strays.is_empty() { return }

  // The line is traced backward from the pen's end, and the first of the longest is kept. So good
  // steps that already follow on from each other come out just as they were drawn.
  ways = good_ways(stroke)
  var longest = longest_line(stroke.puzzle, ways)
  longest.turn_round()

  prove keeps_to(longest, ways)
  proof good_lines_keep_to_good_ways(longest, stroke, ways)
  proof good_lines_have_no_strays(longest, stroke)
  prove every other: Stroke {
    if is_good_line(other, stroke) { keeps_to(other, ways) }
  } by {
    good_lines_keep_to_good_ways(other, stroke, ways)
  }

  stroke = longest
}

proof fn good_lines_have_no_strays(line: Stroke, stroke: Stroke) {
  require is_good_line(line, stroke)
  claim if line.sight() returns sight { sight.strays.is_empty() }
}

fn is_to_blame(step: Segment, puzzle: Puzzle) -> Bool {
  claim result == not is_blameless(step, puzzle)

  not puzzle.figure.has(step) or not puzzle.figure.has(twin_of(step, puzzle.slabs) else step)
}

spec fn Way.is_along(self, step: Segment) -> Bool {
  (@from == step.from and @to == step.to) or (@from == step.to and @to == step.from)
}

spec fn are_good_ways(ways: [Way], steps: [Segment], puzzle: Puzzle) -> Bool {
  every way: Way {
    ways.has(way) == any step in steps { way.is_along(step) and is_blameless(step, puzzle) }
  }
}

// The steps that aren't to blame, latest first: all of them backward, and then all as drawn.
fn good_ways(stroke: Stroke) -> List<Way> {
  claim are_good_ways(result, stroke.segments(), stroke.puzzle)

  steps = stroke.segments()
  var backward = List<Way>(), forward = List<Way>()
  for i, step in steps {
    invariant are_good_ways(forward + backward, steps[..i], stroke.puzzle)

    if is_to_blame(step, stroke.puzzle) { continue }
    backward.push(Way { from: stroke.dots[i + 1], to: stroke.dots[i] })
    forward.push(Way { from: stroke.dots[i], to: stroke.dots[i + 1] })
  }

  (forward + backward).reversed()
}

proof fn good_lines_keep_to_good_ways(line: Stroke, stroke: Stroke, ways: [Way]) {
  require are_good_ways(ways, stroke.segments(), stroke.puzzle)
  claim is_good_line(line, stroke)
    == (identical(line.puzzle, stroke.puzzle) and keeps_to(line, ways))
}

// Of the longest lines, it's the one whose first way is listed first.
fn longest_line(puzzle: Puzzle, ways: [Way]) -> Stroke {
  claim identical(result.puzzle, puzzle) and keeps_to(result, ways)
  claim every other: Stroke {
    if identical(other.puzzle, puzzle) and keeps_to(other, ways) and other.dots.size > 1 {
      other.dots.size <= result.dots.size
    }
  }

  var line = Stroke(puzzle), longest = copy line
  starts = Set.of(ways.map(way => way.from))
  for start in starts {
    invariant line.dots.is_empty() and identical(line.puzzle, puzzle)
    invariant every other: Stroke {
      if identical(other.puzzle, puzzle) and keeps_to(other, ways) and other.dots.size > 1 {
        _rest.has(other.dots[0]) or other.dots.size <= longest.dots.size
      }
    }

    trace_from(start, ways, edit line, edit longest)
  }

  longest
}

spec fn keeps_to(line: Stroke, ways: [Way]) -> Bool {
  every i in 1..line.dots.size { ways.has(Way { from: line.dots[i - 1], to: line.dots[i] }) }
}

spec fn goes_on_to(other: Stroke, line: Stroke, dot: Dot) -> Bool {
  identical(other.puzzle, line.puzzle)
    and other.dots.size > line.dots.size
    and other.dots[line.dots.size] == dot
    and every i in 0..line.dots.size { other.dots[i] == line.dots[i] }
}

// Tries every line that goes on to this dot, and from there along the ways.
fn trace_from(dot: Dot, ways: [Way], edit line: Stroke, edit longest: Stroke) {
  proved require identical(longest.puzzle, line.puzzle)
  proved require keeps_to(line, ways) and keeps_to(longest, ways)
  proved require if line.nib() is some(nib) { ways.has(Way { from: nib, to: dot }) }
  claim line.dots == old line.dots and identical(line.puzzle, old line.puzzle)
  claim identical(longest.puzzle, line.puzzle) and keeps_to(longest, ways)
  claim longest.dots.size >= old longest.dots.size
  claim every other: Stroke {
    if goes_on_to(other, old line, dot) and keeps_to(other, ways) {
      other.dots.size <= longest.dots.size
    }
  }

  size = line.dots.size
  if line.add(dot) is not none { return }
  if line.dots.size > longest.dots.size { longest = copy line }
  spec here = line
  for tried, way in ways {
    invariant line.dots == here.dots and identical(line.puzzle, here.puzzle)
    invariant every other: Stroke {
      every earlier in ways[..tried] {
        if earlier.from == dot and goes_on_to(other, here, earlier.to) and keeps_to(other, ways) {
          other.dots.size <= longest.dots.size
        }
      }
    }

    if way.from == dot { trace_from(way.to, ways, edit line, edit longest) }
  }

  line.keep(size)
}
