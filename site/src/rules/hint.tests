import ./helpers { can_win }
import ./levels { levels }

fn hint_for(game: Game) -> Hint {
  var search = HintSearch(game)
  loop {
    if search.advance() is some(hint) { return hint }
  }
}

test "a hint says how far to go back from a hopeless scene" {
  var game = levels[2].new_game()
  expect hint_for(game) == :run(1, 3)
  game.run(0)
  expect hint_for(game) == :run(1, 4)
  game.run(0)
  game.run(2)
  expect hint_for(game) == :take_back(2)
}

test "whatever the player has done, doing as the hints say wins" (seed: u8, mistakes: u8) {
  var game = levels[seed % 8].new_game()
  for burst in 0..4 {
    vent = (Int(mistakes) >> (2 * burst)) % game.scene().cabin.vents.size
    game.run(vent) catch _ { continue }
  }

  while game.outcome() != :won {
    match hint_for(game) {
      :run(vent, _) => game.run(vent)
      :take_back(bursts) => for _ in 0..bursts { game.undo() }
    }
  }
}

// Checks the hint for this game, and for every one that it can lead to.
fn check_hints(game: Game) {
  if game.outcome() != :playing { return }
  var advised = copy game
  match hint_for(game) {
    :run(vent, bursts_to_win) => {
      expect bursts_to_win <= game.bursts_left() and not can_win(game.scene(), bursts_to_win - 1)
      advised.run(vent)
      expect can_win(advised.scene(), bursts_to_win - 1)
    }
    :take_back(count) => {
      for _ in 0..count {
        expect not can_win(advised.scene(), advised.bursts_left())
        advised.undo()
      }

      expect count > 0 and can_win(advised.scene(), advised.bursts_left())
    }
  }

  for vent in 0..game.scene().cabin.vents.size {
    var next = copy game
    next.run(vent) catch _ { continue }
    check_hints(next)
  }
}

test "in every game of the first five cabins, a hint gives the quickest win or the least to undo" {
  check_hints(levels[each(0..5)].new_game())
}
