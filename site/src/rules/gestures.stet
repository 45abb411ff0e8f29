// What a press or a drag means for the stroke. Where one could mean two things, it's taken to mean
// drawing more of the figure.
import ./grid { Dot, Segment, is_unbroken, line, segments_along }
import ./stroke { Refusal, Stroke }

// A hand that's backing up may skip a dot or two.
const backtrack_reach = 3

// Whether this route keeps to parts of the figure that have no ink yet.
fn is_open(stroke: Stroke, route: [Dot]) -> Bool {
  segments_along(route).all(segment => {
    stroke.puzzle.figure.has(segment) and not stroke.joins(segment.from, segment.to)
  })
}

// A way along the figure from the nib to a dot, with one slight bend at most.
fn open_route(stroke: Stroke, nib: Dot, dot: Dot) -> List<Dot>? {
  [line(nib, dot), line(dot, nib).reversed()].first_where(route => is_open(stroke, route))
}

// Goes as far as it can along a route that starts at the nib.
fn follow(edit stroke: Stroke, route: [Dot]) -> Refusal? {
  for dot in route[1..] {
    if stroke.add(dot) is some(refusal) { return refusal }
  }

  none
}

// Until something is drawn, the pen can be put down anywhere.
fn put_down(edit stroke: Stroke, dot: Dot) -> Refusal? {
  if not stroke.puzzle.sheet.has(dot) { return :off_the_page }
  stroke.keep(0)
  stroke.add(dot)
}

pub fn press(edit stroke: Stroke, dot: Dot) -> Refusal? {
  [start, .., nib] = copy stroke.dots else return put_down(edit stroke, dot)
  if dot == nib { return none }
  if stroke.ink_left() > 0 and open_route(stroke, nib, dot) is some(route) {
    return follow(edit stroke, route)
  }

  position = stroke.dots.find_last_where(other => other == dot) else return stroke.add(dot)
  if dot == start { stroke.turn_round() } else { stroke.keep(position + 1) }

  none
}

// A second press on a blank page moves the pen, since a drag may start there. If it turns out to be
// only a tap, this draws the line from the first one.
pub fn join_taps(edit stroke: Stroke, before: [Dot]) {
  [first] = before else return
  [second] = copy stroke.dots else return
  route = open_route(stroke, first, second) else return
  _ = put_down(edit stroke, first)
  _ = follow(edit stroke, route)
}

pub fn drag(edit stroke: Stroke, dot: Dot) -> Refusal? {
  mend_slip(edit stroke, dot)
  nib = stroke.nib() else return stroke.add(dot)
  if open_route(stroke, nib, dot) is some(route) { return follow(edit stroke, route) }
  if back_up(edit stroke, dot, backtrack_reach) { return none }

  // A hand that has wandered off doesn't pull a long stray after it.
  if not nib.is_beside(dot) { return none }
  follow(edit stroke, round_corner(stroke, nib, dot) else [nib, dot])
}

// A key means just what it says, so nothing is guessed.
pub fn step(edit stroke: Stroke, dot: Dot) -> Refusal? {
  if back_up(edit stroke, dot, 1) { none } else { stroke.add(dot) }
}

// Space puts the pen down, or picks up one that hasn't drawn, or else switches ends.
pub fn toggle_pen(edit stroke: Stroke, aim: Dot) {
  match stroke.dots.size {
    0 => _ = stroke.add(aim)
    1 => stroke.keep(0)
    else => stroke.turn_round()
  }
}

// Rubs out as far as this dot, if that's no more than `reach` steps.
fn back_up(edit stroke: Stroke, dot: Dot, reach: Int) -> Bool {
  position = stroke.dots.find_last_where(other => other == dot) else return false
  if stroke.dots.size - 1 - position > reach { return false }
  stroke.keep(position + 1)
  true
}

// A hand that brushed a dot off the figure, on its way to the next one, didn't mean to.
fn mend_slip(edit stroke: Stroke, dot: Dot) {
  [.., before, nib] = copy stroke.dots else return
  has_slipped = not stroke.puzzle.figure.has(Segment.between(before, nib))
  if has_slipped and before.is_beside(dot) and is_open(stroke, [before, dot]) {
    stroke.keep(stroke.dots.size - 1)
  }
}

// Nor did one that cut across a square corner of the figure.
fn round_corner(stroke: Stroke, nib: Dot, dot: Dot) -> List<Dot>? {
  for corner in [Dot(nib.x, dot.y), Dot(dot.x, nib.y)] {
    route: List<Dot> = [nib, corner, dot]
    if is_unbroken(route) and is_open(stroke, route) { return route }
  }

  none
}
