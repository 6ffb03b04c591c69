import ./helpers { can_win, solve }

test "every level can be won in par, and in no fewer" {
  level = levels[each(0..levels.size)]
  var game = level.new_game()
  for vent in solve(level.start(), level.par) else [] { game.run(vent) }
  expect game.outcome() == :won and game.bursts_used() == level.par
  expect not can_win(level.start(), level.par - 1)
  game.undo()
  expect game.bursts_left() == 3
  game.restart()
  expect game == level.new_game()
}

test "every level is walled in, has one ring and up to four vents, and starts with nothing stuck" {
  start = levels[each(0..levels.size)].start()
  for square in start.cabin.floor {
    expect square.neighbors()
      .all(next => start.cabin.floor.has(next) or start.cabin.walls.has(next))
  }

  expect start.pieces.count(piece => piece.kind == :ring) == 1
  expect start.pieces.all(piece => piece.state == :loose)
  expect start.cabin.vents.size <= 4
}

test "no two levels share a name" {
  expect Set.of(levels.map(level => level.name)).size == levels.size
}
