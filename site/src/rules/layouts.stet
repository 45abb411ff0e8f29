// The ways in which some letters can be woven into a monogram.
import ./grid { Shift }
import ./monogram { Initial, Letter, Monogram }

// Letters that are nearly on top of each other are harder to read.
pub type Spacing = clear | crowded

// A taller monogram would have dots too small to touch on a phone.
const most_stagger = 4

// Where a letter may stand, from the one before. All go rightward, so the letters read in order.
fn placings(spacing: Spacing) -> List<Shift> {
  var found = List<Shift>()
  for right in 1..=4 {
    for down in -most_stagger..=most_stagger {
      is_clear = right == 4 or (right > 1 and down.abs() > 1)
      if is_clear or spacing == :crowded { found.push(Shift(right, down)) }
    }
  }

  found
}

pub fn layouts(letters: [Letter], spacing: Spacing) -> List<Monogram> {
  last = letters.last() else return []
  if letters.size == 1 { return [Monogram { initials: [Initial(last, 0, 0)] }] }

  var found = List<Monogram>()
  for start in layouts(letters[..letters.size - 1], spacing) {
    previous = start.initials[start.initials.size - 1]
    for placing in placings(spacing) {
      next = Initial { letter: last, at: previous.at.moved(placing) }
      is_level = start.initials.all(other => (other.at.y - next.at.y).abs() <= most_stagger)
      if is_level and are_woven(previous, next) {
        found.push(Monogram { initials: start.initials + [next] })
      }
    }
  }

  found
}

// They have to meet, so that one stroke can visit both, but neither may hide half of the other.
fn are_woven(a: Initial, b: Initial) -> Bool {
  (first, second) = (a.segments(), b.segments())
  shared = first.count(segment => second.has(segment))
  dots = a.dots()
  b.dots().any(dot => dots.has(dot)) and 2 * shared < min(first.size, second.size)
}

test "an L never vanishes into its neighbor's stem" {
  expect layouts([:h, :l], :crowded).all(monogram => monogram.figure().size > 16 + 5)
}

test "every pair of letters has a layout" {
  for a in Letter.all {
    for b in Letter.all { expect not layouts([a, b], :clear).is_empty() }
  }
}
