// A slow model of the solver, which shares none of its code. It plays by the proved rules, and
// gives up on a stroke only once that has a stray, which no more ink could take away.
import ./puzzle { Puzzle }
import ./stroke { Stroke }

pub fn fewest_dots(puzzle: Puzzle) -> Int? {
  puzzle.sheet.dots().filter_map(start => fewest_from(try Stroke.through(puzzle, [start]))).min()
}

fn fewest_from(stroke: Stroke) -> Int? {
  sight = stroke.sight()
  if sight.is_solved() { return stroke.dots.size }
  if not sight.strays.is_empty() { return none }

  var sizes = List<Int>()
  for segment in stroke.puzzle.figure {
    for (from, to) in [(segment.from, segment.to), (segment.to, segment.from)] {
      if stroke.nib() != from { continue }
      var longer = copy stroke
      if longer.add(to) is none and fewest_from(longer) is some(size) { sizes.push(size) }
    }
  }

  sizes.min()
}
