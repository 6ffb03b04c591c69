import ./helpers { can_win, solve }

// The level, and how many calls it took to find.
fn spill_from(seed: Int) -> (Level, Int) {
  var search = SpillSearch(seed), calls = 1
  loop {
    if search.advance() is some(level) { return (level, calls) }
    calls += 1
  }
}

fn breakfast(level: Level) -> List<Int> {
  level.start().pieces.map(piece => Int(piece.kind)).sorted()
}

test "a spill is found soon, in one of the cabins, and its par is the fewest bursts that win" {
  (level, calls) = spill_from(each(0..30))
  expect calls < 5000 and 4 <= level.par <= 5
  expect levels.any(original => {
    original.start().cabin == level.start().cabin and breakfast(original) == breakfast(level)
  })

  expect level.start().pieces.count(piece => piece.kind == :ring) == 1
  expect solve(level.start(), level.par - 1) is none
  expect not can_win(level.start(), level.par - 1)
  expect level.start().pieces.all(piece => piece.state == :loose)
  var game = level.new_game()
  for vent in solve(level.start(), level.par) else [] { game.run(vent) }
  expect game.outcome() == :won
}

test "each spill is new" {
  drawings =
    List.filled_by(10, seed => spill_from(seed).0.drawing) + levels.map(level => level.drawing)
  expect Set.of(drawings).size == 10 + levels.size
}
