// Any puzzle as the page presents it, whether it's a plate, one of the quarry's, or cut to order.
import ./monogram { Initial, Monogram }
import ./puzzle { Puzzle }
import ./slab { Slab }

// The id is in the level's address, and its stroke and its answer are saved under it.
pub data Level {
  key id: Text,
  title: Text,
  story: Text,
  monogram: Monogram,
  slabs: List<Slab>,
  ink: Size,
}

// This isn't a field, because most levels are constants, and the prover can't look into a
// constant's Set.
pub fn Level.puzzle(self) -> Puzzle {
  claim result.figure == @monogram.figure() and result.slabs == @slabs and result.ink == @ink

  Puzzle.of(@monogram.figure(), @slabs, @ink) else panic("a level's slabs overlap")
}

pub fn Level.new(
  id: Str,
  title: Str,
  story: Str,
  initials: [Initial],
  slabs: [Slab],
  ink: Size,
) -> Level {
  Level { id, title, story, monogram: Monogram { initials }, slabs, ink }
}
