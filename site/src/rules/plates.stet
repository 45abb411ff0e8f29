// The puzzles that come with the page, in the order that they're played.
import ../plates/lessons { lessons }
import ../plates/people { people }
import ./grid { Dot, Shift }
import ./monogram { Initial, Monogram }
import ./puzzle { Puzzle }
import ./slab { Slab }

// The id is in the plate's address, and its answer is saved under it.
pub data Plate { key id: Text, title: Text, story: Text, monogram: Monogram, puzzle: Puzzle }

pub fn Plate.new(
  id: Str,
  title: Str,
  story: Str,
  initials: [Initial],
  slabs: [Slab],
  ink: Size,
) -> Plate {
  monogram = Monogram { initials }
  puzzle = Puzzle.of(monogram.figure(), slabs, ink) else panic("a plate's slabs overlap")
  Plate { id, title, story, monogram, puzzle }
}

// A slab with these corners.
pub fn slab(corners: [(Int, Int)], shift: Shift) -> Slab {
  Slab.over(corners.map(((x, y)) => Dot(x, y)), shift)
}

pub const all = lessons + people
