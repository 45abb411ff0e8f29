// Rubs out the steps that make strays, and keeps as much of the rest as one stroke can.
import ./grid { Dot, Segment }
import ./puzzle { Puzzle }
import ./slab { twin_of }
import ./stroke { Stroke }

// A step, taken in one direction.
data Way { from: Dot, to: Dot }

pub fn rub_out_strays(edit stroke: Stroke) {
  if stroke.sight().strays.is_empty() { return }

  // The line is traced backward from the pen's end, and the first of the longest is kept. So good
  // steps that already follow on from each other come out just as they were drawn.
  ways = good_ways(stroke)
  var line = Stroke(copy stroke.puzzle), longest = copy line
  for start in Set.of(ways.map(way => way.from)) {
    trace_from(start, ways, edit line, edit longest)
  }

  longest.turn_round()
  stroke = longest
}

fn is_to_blame(step: Segment, puzzle: Puzzle) -> Bool {
  not puzzle.figure.has(step) or not puzzle.figure.has(twin_of(step, puzzle.slabs) else step)
}

// The steps that aren't to blame, latest first: all of them backward, and then all as drawn.
fn good_ways(stroke: Stroke) -> List<Way> {
  var backward = List<Way>(), forward = List<Way>()
  for i, step in reverse stroke.segments() {
    if is_to_blame(step, stroke.puzzle) { continue }
    backward.push(Way { from: stroke.dots[i + 1], to: stroke.dots[i] })
    forward.push(Way { from: stroke.dots[i], to: stroke.dots[i + 1] })
  }

  backward + forward
}

// Tries every line that goes on to this dot, and from there along the ways.
fn trace_from(dot: Dot, ways: [Way], edit line: Stroke, edit longest: Stroke) {
  size = line.dots.size
  if line.add(dot) is not none { return }
  if line.dots.size > longest.dots.size { longest = copy line }
  for way in ways {
    if way.from == dot { trace_from(way.to, ways, edit line, edit longest) }
  }

  line.keep(size)
}
