// Single letters, each of which teaches one rule.
import ../rules/grid { Shift }
import ../rules/level { Level }
import ../rules/monogram { Initial }
import ../rules/plates { slab }

pub const lessons: List<Level> = [
  Level(
    "seeing-double",
    "Seeing double",
    "Whatever you draw under calcite appears twice. There's too little ink for this B, so draw part of it in one stroke, and let its twin do the rest.",
    initials: [Initial(:b, 0, 0)],
    slabs: [slab([(0, 0), (5, 0), (5, 2), (4, 3), (-1, 3), (-1, 1)], Shift(0, 3))],
    ink: 12,
  ),
  Level(
    "bare-paper",
    "Bare paper",
    "A step is doubled only when both of its dots lie under the same slab. Everywhere else you pay full price.",
    initials: [Initial(:u, 0, 0)],
    slabs: [slab([(4, 0), (5, -1), (5, 4), (4, 5)], Shift(-4, 0))],
    ink: 9,
  ),
  Level(
    "two-crystals",
    "Two crystals",
    "Each slab throws its twins in its own direction. The little arrows show which way.",
    initials: [Initial(:h, 0, 0)],
    slabs: [
      slab([(-1, 0), (0, -1), (1, -1), (1, 1), (-1, 3)], Shift(4, 0)),
      slab([(3, 3), (5, 1), (5, 5), (3, 7)], Shift(-4, 0)),
    ],
    ink: 10,
  ),
  Level(
    "strays",
    "Mind the strays",
    "A twin that lands outside the figure spoils it. Not every part of this F is safe to draw.",
    initials: [Initial(:f, 0, 0)],
    slabs: [slab([(-1, -1), (2, -1), (5, 2), (5, 4), (0, 4), (-1, 3)], Shift(0, 3))],
    ink: 7,
  ),
  Level(
    "only-once",
    "Only once",
    "A twin may land under another slab, but it's never doubled again. Only real ink has a twin.",
    initials: [Initial(:m, 0, 0)],
    slabs: [
      slab([(-1, 1), (0, 0), (0, 6), (-1, 7)], Shift(4, 0)),
      slab([(4, 0), (5, 0), (5, 4), (3, 6), (2, 6), (2, 2)], Shift(1, -1)),
    ],
    ink: 9,
  ),
]
