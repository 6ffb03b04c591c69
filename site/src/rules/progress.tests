test "a worse win doesn't replace a better one" {
  var progress = Progress {}
  for (bursts, stars) in [(4, 1), (3, 2), (4, 2), (2, 3), (3, 3)] {
    progress.record("Good morning", bursts)
    expect progress.stars(levels[0]) == stars
  }
}

test "totals count only the levels that there are, and a skipped one comes next" {
  var progress = Progress {}
  progress.record("Good morning", 2)
  progress.record("Round the table", 4)
  progress.record("A level that was removed", 1)
  expect progress.total_stars() == 5 and progress.first_unwon() == 1
}

test "a win counts for its own level, and for no other" {
  won = each(0..levels.size)
  var progress = Progress {}
  progress.record(levels[won].name, levels[won].par + 1)
  expect levels.map(level => progress.stars(level))
    == List.filled_by(levels.size, i => if i == won { 2 } else { 0 })
  expect progress.best.size == 1
}
