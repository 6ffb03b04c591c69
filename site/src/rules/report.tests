import random
import ./game { Game }
import ./helpers { random_cabin, scene_of }

test "a forecast counts what would move, be filtered and wedge" {
  expect forecast(scene_of(["V.*#@"]), 0) == "Fan 1 would move 1 piece."
  expect forecast(scene_of(["F*..*..@"]), 0) == "Filter 1 would move 3 pieces and filter 1."
  cork = scene_of(["..#.o.", "F.=.*@", "*.#..."])
  expect forecast(cork, 0) == "Filter 1 would move 4 pieces, filter 1 and wedge 1 clump."
  expect account(cork, 0) == "Filter 1 moved 4 pieces, filtered 1 and wedged 1 clump."
}

test "a forecast counts a piece that has to wait before it moves" {
  expect forecast(scene_of(["#V#", "#.#", "*.@"]), 0) == "Fan 1 would move 2 pieces."
}

test "a forecast warns of the ring, even if a fan would take it over the filter" {
  expect forecast(scene_of(["V.F.@*"]), 0) == "Careful! Fan 1 would lose the ring."
  expect account(scene_of(["V.F.@*"]), 1) == "Filter 2 lost the ring."
}

test "a forecast says why nothing would happen" {
  expect forecast(scene_of(["V#*@"]), 0) == "Fan 1 wouldn't move anything."
  expect forecast(scene_of(["V*o.@"]).step(0), 0) == "Fan 1 is choked by a clump."
}

test "in cabins that are made at random, a forecast says what the game then does" (seed: u64) {
  var rng = random.new(seed)
  var game = Game(scene_of(random_cabin(edit rng).map(row => row[..])), 8)
  for _ in 0..8 {
    if game.outcome() != :playing { break }
    before = copy game.scene()
    vent = rng.below(before.cabin.vents.size)
    words = forecast(before, vent)
    is_idle = words.ends_with("is choked by a clump.") or words.ends_with("wouldn't move anything.")
    game.run(vent) catch _ {
      // The playback of a free burst would have shown nothing either.
      expect is_idle and before.burst(vent).all(scene => scene == before)
      continue
    }

    expect not is_idle
    expect words.starts_with("Careful!") == (game.outcome() == :ring_lost)
    expect account(before, vent).ends_with("lost the ring.") == (game.outcome() == :ring_lost)
  }
}
