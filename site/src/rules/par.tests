import random
import ./helpers { can_win, random_cabin, scene_of, solve }
import ./levels { levels }

test "each of the fifteen cabins gets the par that it has" {
  level = levels[each(0..levels.size)]
  expect fewest_bursts(level.start(), 7) == level.par
}

test "a win counts if it's on the last burst allowed, and not if it's one later" {
  scene = scene_of(["F.....*.....@"])
  expect fewest_bursts(scene, 2) == 2 and fewest_bursts(scene, 1) is none
}

test "a burst that takes the last crumb and then the ring isn't a win" {
  expect fewest_bursts(scene_of(["F.*@"]), 7) is none
}

test "in cabins that are made at random, the par agrees with the hints and with trying every run" (
  seed: u64,
) {
  var rng = random.new(seed)
  scene = scene_of(random_cabin(edit rng).map(row => row[..]))
  par = fewest_bursts(scene, 3)
  expect par == solve(scene, 3).map(vents => vents.size)
  expect can_win(scene, 3) == (par is not none)
}
