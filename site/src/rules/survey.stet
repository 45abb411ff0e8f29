// Measures how much thought a puzzle needs, by trying every stroke that makes no stray.
import ./grid { Dot, Segment }
import ./puzzle { Puzzle }
import ./slab { twin_of }

// Scrawls and false trails are sets of steps, so each counts once, however it can be drawn.
pub data Survey { scrawls: Int, false_trails: Int, traps: Int, needs_last_drop: Bool }

// Some of the figure's steps, with a bit for each.
type Steps = u64

// A step that makes no stray, and what it shows with its twin.
data Way { to: Dot, step: Steps, shown: Steps }

type Walk {
  figure: Steps,
  ink: Int,
  scrawls: Set<Steps> = Set(),
  false_trails: Set<Steps> = Set(),
  has_ink_to_spare: Bool = false,
}

pub fn survey(puzzle: Puzzle) -> Survey {
  require puzzle.figure.size <= 64  // Three letters have 63 steps at most.

  var bits = Map<Segment, Steps>()
  for segment in puzzle.figure { bits[segment] = u64(1) << bits.size }

  var ways = Map<Dot, List<Way>>(), traps = 0
  for segment, step in bits {
    twin = bits.get(twin_of(segment, puzzle.slabs) else segment) else {
      traps += 1
      continue
    }

    ways.get_or_insert(segment.from, []).push(Way { to: segment.to, step, shown: step | twin })
    ways.get_or_insert(segment.to, []).push(Way { to: segment.from, step, shown: step | twin })
  }

  var walk = Walk { figure: bits.values().sum(), ink: puzzle.ink }
  for start, _ in ways { walk.go_on(start, 0, 0, ways) }

  Survey {
    scrawls: walk.scrawls.size,
    false_trails: walk.false_trails.size,
    traps,
    needs_last_drop: not walk.has_ink_to_spare,
  }
}

fn Walk.go_on(edit self, nib: Dot, drawn: Steps, shown: Steps, ways: Map<Dot, List<Way>>) {
  is_dry = drawn.count_ones() == @ink
  if shown == @figure {
    @scrawls.add(drawn)
    if not is_dry { @has_ink_to_spare = true }
  } else if is_dry {
    @false_trails.add(drawn)
  }

  if is_dry { return }
  for way in ways[nib] {
    if (drawn & way.step) == 0 { @go_on(way.to, drawn | way.step, shown | way.shown, ways) }
  }
}
