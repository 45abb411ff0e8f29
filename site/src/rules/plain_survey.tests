// A slow model of the survey, from README.md's definitions. It shares none of the survey's code,
// and asks the proved rules what can be drawn, what strays and what solves.
import ./grid { Segment }
import ./puzzle { Puzzle }
import ./stroke { Stroke }
import ./survey { Survey }

type Finds { scrawls: Set<List<Segment>> = Set(), false_trails: Set<List<Segment>> = Set() }

pub fn plain_survey(puzzle: Puzzle) -> Survey {
  var finds = Finds {}
  for start in puzzle.sheet.dots() {
    var stroke = Stroke.through(puzzle, [start]) else panic("the pen can be put down anywhere")
    finds.explore(edit stroke)
  }

  Survey {
    scrawls: finds.scrawls.size,
    false_trails: finds.false_trails.size,
    traps: puzzle.figure.keys().count(step => not puzzle.look_at([step]).strays.is_empty()),
    needs_last_drop: finds.scrawls.keys().all(steps => steps.size == puzzle.ink),
  }
}

// It gives up on a stroke only once that has a stray, which no more ink could take away.
fn Finds.explore(edit self, edit stroke: Stroke) {
  sight = stroke.sight()
  if not sight.strays.is_empty() { return }

  // In the figure's order, so that it's the same however it was drawn.
  figure = stroke.puzzle.figure.keys()
  drawn = stroke.segments()
  if sight.is_solved() {
    @scrawls.add(figure.filter(step => drawn.has(step)))
  } else if stroke.ink_left() == 0 {
    @false_trails.add(figure.filter(step => drawn.has(step)))
  }

  for step in figure {
    for (from, to) in [(step.from, step.to), (step.to, step.from)] {
      if stroke.nib() != from or stroke.add(to) is not none { continue }
      @explore(edit stroke)
      stroke.keep(stroke.dots.size - 1)
    }
  }
}
