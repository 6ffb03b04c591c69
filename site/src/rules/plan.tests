test "a plan lists its vents and pieces in reading order" {
  plan = read(" ###\n#o=F#\n#V*@")
  expect (plan.cabin.width, plan.cabin.height) == (5, 3)
  expect (plan.cabin.floor.size, plan.cabin.walls.size) == (6, 6)
  expect plan.cabin.hatches == [Square { x: 2, y: 1 }]
  expect (plan.cabin.vent_name(0), plan.cabin.vent_name(1)) == ("Filter 1", "Fan 2")
  expect plan.cabin.vents.map(vent => vent.square) == [Square { x: 3, y: 1 }, Square { x: 1, y: 2 }]
  expect plan.pieces.map(piece => piece.kind) == [:droplet, :crumb, :ring]
}
