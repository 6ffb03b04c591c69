import random
import ./helpers { can_win, random_cabin, scene_of, solve }

test "the solver goes by the fan when the filter alone would take the ring" {
  scene = scene_of(["#*......#", "F...#....", "*..@#....", "....#...V", "#*......#"])
  expect is_ring_lost(scene.after_burst(0).after_burst(0))
  expect solve(scene, 4) == some([1, 0, 0])
  expect solve(scene, 2) is none
}

test "a cabin can be hopeless, however many bursts there are" {
  expect solve(scene_of(["F@..*.V"]), 20) is none
}

test "a clean cabin needs no bursts, and one without its ring can't be won" {
  expect solve(scene_of(["F.@"]), 0) == some([])
  expect solve(scene_of(["F@..*"]).after_burst(0), 5) is none
}

test "in cabins that are made at random, the solver agrees with trying every run" (seed: u64) {
  var rng = random.new(seed)
  var scene = scene_of(random_cabin(edit rng).map(row => row[..]))
  limit = rng.below(4)
  vents = solve(scene, limit) else {
    expect not can_win(scene, limit)
    return
  }

  expect vents.size <= limit and (vents.is_empty() or not can_win(scene, vents.size - 1))
  for vent in vents { scene = scene.after_burst(vent) }
  expect can_win(scene, 0)
}

test "the solver tells apart two scenes in which only the kinds have changed places" {
  expect afloat_in(scene_of(["F.*@"])) != afloat_in(scene_of(["F.@*"]))
  expect afloat_in(scene_of(["F*.*.o"])) != afloat_in(scene_of(["F*.o.*"]))
}
