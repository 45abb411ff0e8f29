import ./grid { Shift }
import ./samples { along, square }

test "three sides and a twin make the square" {
  sight = square().look_at(along([(2, 0), (0, 0), (0, 2), (2, 2)]))
  expect sight.twins == along([(2, 0), (2, 2)])
  expect sight.is_solved()
}

test "three sides of the square that have no twin leave the fourth missing" {
  sight = square().look_at(along([(0, 0), (2, 0), (2, 2), (0, 2)]))
  expect sight.missing == Set.of(along([(0, 0), (0, 2)]))
  expect not sight.is_solved()
}

test "a stray spoils a figure that's covered" {
  sight = square().look_at(along([(2, 0), (0, 0), (0, 2), (3, 2)]))
  expect sight.missing.is_empty()
  expect sight.strays == Set.of(along([(2, 2), (3, 2)]))
  expect not sight.is_solved()
}

test "a twin may fall on ink" {
  expect square().look_at(along([(0, 0), (2, 0), (2, 2), (0, 2), (0, 0)])).is_solved()
}

test "the page is a square with a margin, and grows to hold a far twin" {
  far = Slab.over([Dot(0, 0), Dot(0, 2)], Shift(7, -4))
  expect square().sheet == Sheet { x: Span { low: -1, high: 3 }, y: Span { low: -1, high: 3 } }
  expect Puzzle.of(square().figure, [far], 6)?.sheet
    == Sheet { x: Span { low: -1, high: 7 }, y: Span { low: -4, high: 4 } }
}

test "slabs that share a dot are refused" {
  left = Slab.over([Dot(0, 0), Dot(0, 2)], Shift(2, 0))
  top = Slab.over([Dot(0, 0), Dot(2, 0)], Shift(0, 2))
  expect Puzzle.of(square().figure, [left, top], 4) is none
}
