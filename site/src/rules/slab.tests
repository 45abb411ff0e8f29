import ./samples { along }

// The first slab throws its twins under the second.
fn twins_along(corners: [(Int, Int)]) -> List<Segment> {
  slabs = [
    Slab.over([Dot(0, 0), Dot(2, 0), Dot(2, 2), Dot(0, 2)], Shift(3, 1)),
    Slab.over([Dot(3, 0), Dot(5, 0), Dot(5, 3), Dot(3, 3)], Shift(-1, 4)),
  ]
  if not are_apart(slabs) { panic("the slabs overlap") }
  twins_of(along(corners), slabs)
}

test "a twin that lands under another slab isn't doubled again" {
  expect twins_along([(0, 0), (2, 2)]) == along([(3, 1), (5, 3)])
}

test "each slab has its own shift, and a segment that joins two slabs has no twin" {
  expect twins_along([(1, 0), (4, 0)]) == along([(4, 1), (5, 1)]) + along([(2, 4), (3, 4)])
}

test "a segment that pokes out, or lies on bare paper, has no twin" {
  expect twins_along([(0, 2), (0, 5)]).is_empty()
}

test "a slanted slab leaves out the corners of its box" {
  rhomb = Slab.over([Dot(2, 0), Dot(4, 2), Dot(2, 4), Dot(0, 2)], Shift(1, 0))
  expect [Dot(1, 1), Dot(2, 2), Dot(3, 3), Dot(3, 1)].all(dot => rhomb.is_over(dot))
  expect not [Dot(1, 0), Dot(3, 0), Dot(0, 3), Dot(4, 3)].any(dot => rhomb.is_over(dot))
}
