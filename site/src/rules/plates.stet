// The 18 plates, which are the cabinet's puzzles, in the order that they're played.
import ../plates/lessons { lessons }
import ../plates/people { people }
import ./grid { Dot, Shift }
import ./slab { Slab }

// A slab with these corners.
pub fn slab(corners: [(Int, Int)], shift: Shift) -> Slab {
  Slab.over(corners.map(((x, y)) => Dot(x, y)), shift)
}

pub const all = lessons + people
