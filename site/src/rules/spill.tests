import ./helpers { solve }

// The level, and how many calls it took to find.
fn spill_from(seed: Int) -> (Level, Int) {
  var search = SpillSearch(seed), calls = 1
  loop {
    if search.advance() is some(level) { return (level, calls) }
    calls += 1
  }
}

test "a spill is found soon, in one of the cabins, and its par is the fewest bursts that win" {
  (level, calls) = spill_from(each(0..30))
  expect calls < 5000 and 4 <= level.par <= 5
  expect levels.any(original => original.start().cabin == level.start().cabin)
  expect level.start().pieces.count(piece => piece.kind == :ring) == 1
  expect solve(level.start(), level.par - 1) is none
  var game = level.new_game()
  for vent in solve(level.start(), level.par) else [] { game.run(vent) }
  expect game.outcome() == :won
}
