import ../rules/helpers { scene_of }

test "a piece slides from its square to the next, and shrinks away if that's a filter" {
  before = scene_of(["F*.@"])
  after = before.step(0)
  drawn = [0.0, 0.35, 1.0].map(progress => sprites(before, after, progress))
  expect drawn.map(pieces => (pieces[0].at.x, pieces[0].size))
    == [(1.5, 1.0), (1.0, 1.0), (0.5, 0.0)]
  expect drawn.map(pieces => (pieces[1].at.x, pieces[1].size))
    == [(3.5, 1.0), (3.0, 1.0), (2.5, 1.0)]
  expect sprites(after, after, 0.0)[0].size == 0.0
}
