// The puzzles that come with the page, in the order that they're played.
import ./grid { Dot, Shift }
import ./monogram { Initial, Monogram }
import ./puzzle { Puzzle }
import ./slab { Slab }

// The id is in the plate's address, and its answer is saved under it.
pub data Plate { key id: Text, title: Text, story: Text, monogram: Monogram, puzzle: Puzzle }

fn Plate.new(
  id: Str,
  title: Str,
  story: Str,
  initials: [Initial],
  slabs: [Slab],
  ink: Size,
) -> Plate {
  monogram = Monogram { initials }
  puzzle = Puzzle.of(monogram.figure(), slabs, ink) else panic("a plate's slabs overlap")
  Plate { id, title, story, monogram, puzzle }
}

fn slab(corners: [(Int, Int)], shift: Shift) -> Slab {
  Slab.over(corners.map(((x, y)) => Dot(x, y)), shift)
}

pub const lessons: List<Plate> = [
  Plate(
    "seeing-double",
    "Seeing double",
    "Whatever you draw under calcite appears twice. There's too little ink for this B, so draw part of it in one stroke, and let its twin do the rest.",
    initials: [Initial(:b, 0, 0)],
    slabs: [slab([(0, 0), (5, 0), (5, 2), (4, 3), (-1, 3), (-1, 1)], Shift(0, 3))],
    ink: 12,
  ),
  Plate(
    "bare-paper",
    "Bare paper",
    "A step is doubled only when both of its dots lie under the same slab. Everywhere else you pay full price.",
    initials: [Initial(:u, 0, 0)],
    slabs: [slab([(4, 0), (5, -1), (5, 4), (4, 5)], Shift(-4, 0))],
    ink: 9,
  ),
  Plate(
    "two-crystals",
    "Two crystals",
    "Each slab throws its twins in its own direction. The little arrows show which way.",
    initials: [Initial(:h, 0, 0)],
    slabs: [
      slab([(-1, 0), (0, -1), (1, -1), (1, 1), (-1, 3)], Shift(4, 0)),
      slab([(3, 3), (5, 1), (5, 5), (3, 7)], Shift(-4, 0)),
    ],
    ink: 10,
  ),
]

pub const all = lessons
