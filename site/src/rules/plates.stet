// The puzzles that come with the page, in the order that they're played.
import ../plates/lessons { lessons }
import ../plates/people { people }
import ./grid { Dot, Shift }
import ./monogram { Initial, Monogram }
import ./puzzle { Puzzle }
import ./slab { Slab }

// The id is in the plate's address, and its stroke and its answer are saved under it.
pub data Plate {
  key id: Text,
  title: Text,
  story: Text,
  monogram: Monogram,
  slabs: List<Slab>,
  ink: Size,
}

// This isn't a field, because plates are constants, and the prover can't look into a constant's
// Set.
pub fn Plate.puzzle(self) -> Puzzle {
  claim result.figure == @monogram.figure() and result.slabs == @slabs and result.ink == @ink

  Puzzle.of(@monogram.figure(), @slabs, @ink) else panic("a plate's slabs overlap")
}

pub fn Plate.new(
  id: Str,
  title: Str,
  story: Str,
  initials: [Initial],
  slabs: [Slab],
  ink: Size,
) -> Plate {
  Plate { id, title, story, monogram: Monogram { initials }, slabs, ink }
}

// A slab with these corners.
pub fn slab(corners: [(Int, Int)], shift: Shift) -> Slab {
  Slab.over(corners.map(((x, y)) => Dot(x, y)), shift)
}

pub const all = lessons + people
