// What a press or a drag means for the stroke. Where one could mean two things, it's taken to mean
// drawing more of the figure.
import ./grid { Dot, line, segments_along }
import ./stroke { Refusal, Stroke }

// A hand that's backing up may skip a dot or two.
const backtrack_reach = 3

// Whether this route keeps to parts of the figure that have no ink yet.
fn is_open(stroke: Stroke, route: [Dot]) -> Bool {
  segments_along(route).all(segment => {
    stroke.puzzle.figure.has(segment) and not stroke.joins(segment.from, segment.to)
  })
}

// A way along the figure from the nib to a dot, with one slight bend at most.
fn open_route(stroke: Stroke, nib: Dot, dot: Dot) -> List<Dot>? {
  [line(nib, dot), line(dot, nib).reversed()].first_where(route => is_open(stroke, route))
}

// Goes as far as it can along a route that starts at the nib.
fn follow(edit stroke: Stroke, route: [Dot]) -> Refusal? {
  for dot in route[1..] {
    if stroke.add(dot) is some(refusal) { return refusal }
  }

  none
}

// Until something is drawn, the pen can be put down anywhere.
pub fn put_down(edit stroke: Stroke, dot: Dot) -> Refusal? {
  if not stroke.puzzle.sheet.has(dot) { return :off_the_page }
  stroke.keep(0)
  stroke.add(dot)
}

pub fn press(edit stroke: Stroke, dot: Dot) -> Refusal? {
  [start, .., nib] = copy stroke.dots else return put_down(edit stroke, dot)
  if open_route(stroke, nib, dot) is some(route) { return follow(edit stroke, route) }
  position = stroke.dots.find_last_where(other => other == dot) else return stroke.add(dot)
  if dot == start { stroke.turn_round() } else { stroke.keep(position + 1) }

  none
}

// A second press on a blank page moves the pen, since a drag may start there. If it turns out to be
// only a tap, this draws the line from the first one.
pub fn join_taps(edit stroke: Stroke, before: Stroke) {
  [first] = before.dots else return
  [second] = copy stroke.dots else return
  route = open_route(before, first, second) else return
  stroke = before
  _ = follow(edit stroke, route)
}

pub fn drag(edit stroke: Stroke, dot: Dot) -> Refusal? {
  nib = stroke.nib() else return stroke.add(dot)
  if open_route(stroke, nib, dot) is some(route) { return follow(edit stroke, route) }
  if stroke.dots.find_last_where(other => other == dot) is some(position)
      and stroke.dots.size - 1 - position <= backtrack_reach {
    stroke.keep(position + 1)
    return none
  }

  // A hand that has wandered off doesn't pull a long stray after it.
  if nib.is_beside(dot) { stroke.add(dot) } else { none }
}
