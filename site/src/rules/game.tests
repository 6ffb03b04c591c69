import ./helpers { rows_of, scene_of }

// The filter is vent 0, and the fan is vent 1.
fn game_of(row: Str, burst_limit: Size = 3) -> Game { Game(scene_of([row]), burst_limit) }

test "the game is won when the last food is in a filter, even on the last burst" {
  var game = game_of("F.*..*..@V", burst_limit: 2)
  game.run(0)
  expect game.outcome() == :playing and food_left(game.scene()) == 1
  game.run(0)
  expect game.outcome() == :won and game.bursts_left() == 0
  expect game.run(1) fails Refusal.game_over
}

test "a burst runs to its end, so the ring can be lost after the last food has gone" {
  var game = game_of("F*.@V")
  game.run(0)
  expect food_left(game.scene()) == 0 and game.outcome() == :ring_lost
}

test "the bursts can run out" {
  var game = game_of("F...*@...V", burst_limit: 1)
  game.run(1)
  expect game.outcome() == :out_of_bursts
  expect game.run(0) fails Refusal.game_over
}

test "a burst that would move nothing isn't spent" {
  var game = game_of("F...*@V")
  game.run(1)
  expect game.run(1) fails Refusal.nothing_would_move
  expect game.bursts_used() == 1
}

test "undo brings back the ring and the burst, and does nothing at the start" {
  var game = game_of("F*.@V")
  game.run(0)
  game.undo()
  game.undo()
  expect game == game_of("F*.@V")
}

test "restart goes back to the first scene" {
  var game = game_of("F.......*@...V")
  game.run(0)
  game.run(0)
  game.restart()
  expect rows_of(game.scene()) == ["F.......*@...V"] and game.bursts_left() == 3
}

type Move = run_filter | run_fan | undo | restart

test "whatever is run or undone, the bursts that are left are the limit less those that stand" (
  limit: u8,
  moves: List<Move>,
) {
  // The crumb is too far from the filter for these limits, and the ring is shut in.
  var game = game_of("@#F" + ".".repeat(40) + "*.V", burst_limit: limit % 12), standing = 0
  for move in moves {
    match move {
      :run_filter | :run_fan => {
        game.run(if move == :run_filter { 0 } else { 1 }) catch refusal {
          expect (refusal == :game_over) == (standing == limit % 12)
          continue
        }

        standing += 1
      }
      :undo => {
        game.undo()
        standing = max(standing - 1, 0)
      }
      :restart => {
        game.restart()
        standing = 0
      }
    }

    expect game.bursts_used() == standing and game.bursts_left() == Int(limit % 12) - standing
  }
}
