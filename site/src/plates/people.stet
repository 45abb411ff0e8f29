// The monograms of people who studied light and crystals, roughly from easy to hard. Each was
// picked from several hundred of the cutter's puzzles, for its few slabs and its many false starts.
import ../rules/grid { Shift }
import ../rules/level { Level }
import ../rules/monogram { Initial }
import ../rules/plates { slab }

pub const people: List<Level> = [
  Level(
    "faraday",
    "Michael Faraday",
    "In 1845 he looked through a calcite prism, and saw a magnet twist a beam of light.",
    initials: [Initial(:m, 0, 0), Initial(:f, 4, 0)],
    slabs: [
      slab([(-1, -2), (0, -2), (0, 8), (-1, 8)], Shift(4, 0)),
      slab([(4, -2), (5, -2), (8, 1), (8, 2), (4, 2)], Shift(0, 3)),
    ],
    ink: 14,
  ),
  Level(
    "land",
    "Edwin Land",
    "His cheap sheets of Polaroid put most of the world's calcite prisms out of work.",
    initials: [Initial(:e, 0, 0), Initial(:l, 3, 3)],
    slabs: [
      slab([(-2, -1), (-1, -1), (6, 6), (6, 7), (3, 7), (-2, 2)], Shift(0, 3)),
      slab([(0, -1), (5, -1), (6, 0), (6, 1), (2, 1)], Shift(3, 9)),
    ],
    ink: 14,
  ),
  Level(
    "pasteur",
    "Louis Pasteur",
    "Before he turned to germs, he sorted tiny crystals from their mirror twins by hand.",
    initials: [Initial(:l, 0, 0), Initial(:p, 3, 3)],
    slabs: [
      slab([(1, 2), (2, 2), (3, 3), (3, 10), (1, 10)], Shift(-3, -3)),
      slab([(4, -1), (6, -1), (7, 0), (7, 3), (4, 3), (3, 2), (3, 0)], Shift(-4, 3)),
      slab([(5, 4), (7, 6), (7, 8), (6, 9), (5, 9), (4, 8), (4, 5)], Shift(-2, 0)),
    ],
    ink: 14,
  ),
  Level(
    "lonsdale",
    "Kathleen Lonsdale",
    "She read crystals by X-ray, and showed in 1929 that the benzene ring is flat.",
    initials: [Initial(:k, 0, 0), Initial(:l, 4, 4)],
    slabs: [
      slab([(1, -1), (5, -1), (6, 0), (6, 1), (5, 2), (1, 2)], Shift(-2, 2)),
      slab([(4, 3), (7, 3), (9, 5), (3, 11), (2, 10), (2, 5)], Shift(-4, -4)),
      slab([(8, 7), (8, 8), (5, 11), (4, 11)], Shift(2, 0)),
    ],
    ink: 13,
  ),
  Level(
    "wollaston",
    "William Hyde Wollaston",
    "His prism splits one beam neatly into two. Even his initials come doubled.",
    initials: [Initial(:w, 0, 0), Initial(:h, 4, -2), Initial(:w, 8, 0)],
    slabs: [
      slab([(0, -4), (4, -4), (5, -3), (5, -1), (3, 1), (0, 1)], Shift(4, 0)),
      slab([(9, -1), (12, -1), (13, 0), (13, 7), (11, 9), (9, 9), (7, 7), (7, 1)], Shift(-8, 0)),
    ],
    ink: 22,
  ),
  Level(
    "huygens",
    "Christiaan Huygens",
    "In 1690 he explained the second image with a second wave, which spreads unevenly through the stone.",
    initials: [Initial(:c, 0, 0), Initial(:h, 4, -1)],
    slabs: [
      slab([(-1, -2), (3, -2), (3, 3), (-1, -1)], Shift(5, 1)),
      slab([(1, 4), (2, 4), (5, 7), (4, 8), (1, 8), (-1, 6)], Shift(3, -5)),
      slab([(4, -2), (5, -2), (5, 6), (4, 5)], Shift(4, 0)),
    ],
    ink: 17,
  ),
  Level(
    "nicol",
    "William Nicol",
    "In 1828 he cut a crystal in two and glued it back with balsam, all to be rid of the twin.",
    initials: [Initial(:w, 0, 0), Initial(:n, 2, -3)],
    slabs: [
      slab([(-2, -1), (0, -1), (0, 7), (-2, 7)], Shift(6, -3)),
      slab([(1, 3), (5, 7), (4, 7), (1, 4)], Shift(2, -4)),
      slab([(2, 0), (4, 0), (7, 3), (7, 7), (6, 7), (1, 2), (1, 1)], Shift(-2, -2)),
    ],
    ink: 19,
  ),
  Level(
    "malus",
    "Étienne Malus",
    "He turned a crystal toward the sunset in a palace window, and saw the two images fade by turns.",
    initials: [Initial(:e, 0, 0), Initial(:m, 3, 3)],
    slabs: [
      slab([(-2, -1), (0, -1), (1, 0), (1, 2), (-2, 5)], Shift(0, 3)),
      slab([(3, 1), (7, 1), (5, 3), (1, 3)], Shift(1, 3)),
      slab([(1, -1), (9, -1), (8, 0), (2, 0)], Shift(-2, 6)),
      slab([(8, 1), (9, 2), (9, 10), (7, 10), (7, 2)], Shift(-4, 0)),
    ],
    ink: 20,
  ),
  Level(
    "somerville",
    "Mary Somerville",
    "Her best seller of 1834 brought double refraction to readers who had never held a crystal.",
    initials: [Initial(:m, 0, 0), Initial(:s, 3, -4)],
    slabs: [
      slab([(-2, -3), (0, -1), (0, 6), (-1, 7), (-2, 6)], Shift(4, 0)),
      slab([(2, 1), (3, 1), (3, 5), (1, 7), (1, 2)], Shift(1, -5)),
      slab([(4, -2), (10, -2), (10, 0), (2, 0)], Shift(0, -3)),
      slab([(6, 1), (9, 1), (10, 2), (10, 3), (8, 5), (7, 5), (6, 4)], Shift(-3, -1)),
    ],
    ink: 19,
  ),
  Level(
    "brewster",
    "David Brewster",
    "Two images weren't enough for him. While studying polarized light, he invented the kaleidoscope.",
    initials: [Initial(:d, 0, 0), Initial(:b, 4, 1)],
    slabs: [
      slab([(-1, -1), (2, -1), (2, 4), (-1, 7)], Shift(4, 1)),
      slab([(2, 5), (4, 7), (4, 8), (3, 9), (0, 9), (-1, 8)], Shift(5, -5)),
      slab([(6, -1), (7, -1), (9, 1), (9, 2), (5, 6), (3, 4), (3, 2)], Shift(0, 3)),
    ],
    ink: 20,
  ),
  Level(
    "newton",
    "Isaac Newton",
    "The strange stone from Iceland made him wonder whether a ray of light has sides.",
    initials: [Initial(:i, 0, 0), Initial(:n, 4, 0)],
    slabs: [
      slab([(-1, -1), (0, -1), (3, 2), (3, 5), (0, 8), (-1, 8)], Shift(2, 0)),
      slab([(1, -2), (5, -2), (5, 1), (4, 2), (1, -1)], Shift(-2, 0)),
      slab([(8, 4), (9, 5), (9, 7), (5, 7)], Shift(0, -4)),
      slab([(6, -1), (9, -1), (9, 3), (7, 3), (6, 2)], Shift(0, 3)),
    ],
    ink: 19,
  ),
  Level(
    "bragg",
    "William Lawrence Bragg",
    "He found where calcite's atoms sit, and then worked out from them why it sees double.",
    initials: [Initial(:w, 0, 0), Initial(:l, 4, -3), Initial(:b, 8, -3)],
    slabs: [
      slab([(-1, -2), (0, -2), (0, 7), (-1, 7)], Shift(4, -3)),
      slab([(3, -1), (3, 6), (1, 4), (1, 1)], Shift(9, -4)),
      slab([(4, 1), (6, 1), (7, 2), (7, 8), (4, 8)], Shift(4, -6)),
      slab([(7, -5), (13, -5), (13, 0), (6, 0), (5, -1), (5, -3)], Shift(0, 3)),
    ],
    ink: 26,
  ),
  Level(
    "bartholin",
    "Rasmus Bartholin",
    "In 1669 he set a clear stone from Iceland over a mark on a page, and saw two. It all began here.",
    initials: [Initial(:r, 0, 0), Initial(:b, 3, 3)],
    slabs: [
      slab([(3, 4), (3, 10), (1, 10), (1, 6)], Shift(-3, -4)),
      slab([(-2, -1), (6, -1), (6, 0), (3, 3), (-2, 3)], Shift(3, 3)),
      slab([(5, 2), (6, 2), (6, 7), (5, 8), (4, 7), (4, 3)], Shift(-3, -3)),
      slab([(8, 2), (9, 3), (9, 8), (7, 10), (7, 3)], Shift(-7, -2)),
    ],
    ink: 24,
  ),
]
