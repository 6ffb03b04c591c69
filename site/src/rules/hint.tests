import ./levels { levels }

fn hint_for(game: Game) -> Hint {
  var search = HintSearch(game)
  loop {
    if search.advance() is some(hint) { return hint }
  }
}

test "a hint says how far to go back from a hopeless scene" {
  var game = levels[2].new_game()
  expect hint_for(game) == :run(1, 3)
  game.run(0)
  expect hint_for(game) == :run(1, 4)
  game.run(0)
  game.run(2)
  expect hint_for(game) == :take_back(2)
}

test "whatever the player has done, doing as the hints say wins" (seed: u8, mistakes: u8) {
  var game = levels[seed % 8].new_game()
  for burst in 0..4 {
    vent = (Int(mistakes) >> (2 * burst)) % game.scene().cabin.vents.size
    game.run(vent) catch _ { continue }
  }

  while game.outcome() != :won {
    match hint_for(game) {
      :run(vent, _) => game.run(vent)
      :take_back(bursts) => for _ in 0..bursts { game.undo() }
    }
  }
}
