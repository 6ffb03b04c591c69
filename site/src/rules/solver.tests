import ./helpers { scene_of, solve }

test "the solver goes by the fan when the filter alone would take the ring" {
  scene = scene_of(["#*......#", "F...#....", "*..@#....", "....#...V", "#*......#"])
  expect is_ring_lost(scene.after_burst(0).after_burst(0))
  expect solve(scene, 4) == some([1, 0, 0])
  expect solve(scene, 2) is none
}

test "a cabin can be hopeless, however many bursts there are" {
  expect solve(scene_of(["F@..*.V"]), 20) is none
}

test "a clean cabin needs no bursts, and one without its ring can't be won" {
  expect solve(scene_of(["F.@"]), 0) == some([])
  expect solve(scene_of(["F@..*"]).after_burst(0), 5) is none
}
