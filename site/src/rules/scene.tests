import ./helpers { rows_of, scene_of }
import ./plan

test "a burst is three steps" {
  frames = scene_of(["V....*"]).burst(0).map(scene => rows_of(scene)[0])
  expect frames == ["V....*", "V...*.", "V..*..", "V.*..."]
  expect rows_of(scene_of(["V....*"]).after_burst(0)) == ["V.*..."]
}

test "pieces queue at a fan, and stick there" {
  expect rows_of(scene_of(["V*.o.@"]).after_burst(0)) == ["CD.@.."]
}

test "a filter takes a whole clump as soon as one piece of it arrives" {
  after = scene_of(["F..*o", "....*"]).after_burst(0)
  expect after.tally() == Tally { afloat: 0, by_vent: [3] }
}

test "a filter that isn't running still takes what drifts over it" {
  after = scene_of(["V.F*", "o###"]).after_burst(0)
  expect after.tally() == Tally { afloat: 1, by_vent: [0, 1] }
}

test "a wedged clump shelters the ring" {
  scene = scene_of(["..#o.", "F.=*@", "*.#.."])
  expect rows_of(scene.after_burst(0)) == ["..#D.", "F..C@", "..#.."]
}

test "a clump over a fan chokes it" {
  choked = scene_of(["V*o....*"]).step(0)
  expect rows_of(choked) == ["CD.....*"]
  expect choked.after_burst(0) == choked
}

test "a scene can't start with a piece in a wall or on another" {
  start = plan.read("#*.")
  crumb = start.pieces[0]
  expect Scene.of(Plan { ..start, pieces: [crumb, crumb] }) is none
  expect Scene.of(Plan { ..start, pieces: [Piece { ..crumb, square: crumb.square.toward(:left) }] })
    is none
}

test "a scene can't start with a piece that's already numbered into a clump" {
  // The first crumb's clump would get number 0 too, and so would be joined to this far one.
  var start = plan.read("*o..*o")
  for edit piece in start.pieces[2..] { piece.state = :clumped(0) }
  expect Scene.of(start) is none
}
