import ./helpers { can_win, solve }

const mirrored_pars = [2, 3, 3, 6, 3, 3, 5, 6, 5, 6, 7, 7, 5, 8, 6]

test "each of the fifteen can be won in the mirror, in a par of its own and in no fewer" {
  set_time_limit(120s)
  i = each(0..levels.size)
  image = level_of(Drawing.of(mirror_image(levels[i]))) else panic("it has a win")
  expect image.par == mirrored_pars[i] and mirror_image(image) == levels[i].drawing
  var game = image.new_game()
  for vent in solve(image.start(), image.par) else [] { game.run(vent) }
  expect game.outcome() == :won and game.bursts_used() == image.par
  expect not can_win(image.start(), image.par - 1)
}

test "no other drawing is allowed an eighth burst" {
  set_time_limit(120s)

  // A hatch plays just as the floor does.
  text = mirror_image(levels[13]).replace("=", ".")
  expect fewest_bursts(Scene.from_text(text), 8) == 8
  expect level_of(Drawing.of(text)) is none
}

test "a cabin that's won in one burst can have no win in the mirror" {
  level = level_of(Drawing.of("######\n#.*.@#\n#..#.#\n#..F.#\n######")) else panic("it has a win")
  expect level.par == 1 and level_of(Drawing.of(mirror_image(level))) is none
}
