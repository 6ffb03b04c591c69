import test_tabs { css, wait }
import ./pages {
  caption, color_on, drawn_rows, finish_burst, finish_step, gauges, open_cabin, open_game,
  run_vents, wait_for_frame,
}

with test_tabs

const first_cabin: List<Text> = ["..*......", "o...*....", "...*...@.", ".....*...", ".o......."]

test "the page opens on the first cabin" {
  tab = open_game()
  wait_for_frame()
  expect tab.texts(css("h2")) == ["Good morning"]
  expect gauges(tab) == ["4", "6", "Safe"]
  expect drawn_rows(tab, 11, 7) == first_cabin
  expect tab.is_disabled("Undo") and tab.is_disabled("Restart")
}

test "a burst moves the pieces, and the filter counts what it caught" {
  tab = open_game()
  run_vents(tab, ["Filter 1"])
  expect drawn_rows(tab, 11, 7) == [".........", ".........", ".***@....", ".........", "........."]
  expect gauges(tab) == ["3", "3", "Safe"]
  expect tab.texts(css(".vent small")) == ["3 caught"]
  expect tab.count(css(".bursts i")) == 4 and tab.count(css(".bursts i.spent")) == 1
  expect caption(tab) == "Filter 1 moved 7 pieces and filtered 3."
}

test "the gauges keep pace with the picture" {
  tab = open_game()
  tab.click("Filter 1")
  expect gauges(tab) == ["3", "6", "Safe"]
  finish_step()
  expect gauges(tab) == ["3", "5", "Safe"]
}

test "a playback slides the pieces through each step of the burst" {
  tab = open_game()
  open_cabin(tab, "2. Mind the ring")
  tab.set_frame_rate(50)
  tab.press("2")

  // A step takes 340 ms, and the pieces have arrived before it ends.
  wait(300ms)
  expect drawn_rows(tab, 11, 7) == ["..*......", ".........", ".*.......", "...@.....", "..*......"]
  wait(340ms)
  expect drawn_rows(tab, 11, 7) == ["...*.....", ".........", "..*......", ".........", "..*@....."]
  wait(340ms)
  expect drawn_rows(tab, 11, 7) == ["....*....", ".........", "...*.....", ".........", "...*@...."]
}

test "undo in the middle of a burst takes that burst back for good" {
  tab = open_game()
  tab.click("Filter 1")
  finish_step()
  tab.click("Undo")
  finish_burst()
  expect gauges(tab) == ["4", "6", "Safe"] and caption(tab) == ""
  expect drawn_rows(tab, 11, 7) == first_cabin
}

test "impatient presses each run one burst, and none after the game is over" {
  tab = open_game()
  for _ in 0..3 { tab.click("Filter 1") }
  finish_burst()
  expect gauges(tab) == ["2", "0", "Safe"]
  tab.click("Restart")
  expect gauges(tab) == ["4", "6", "Safe"]
}

test "with less motion asked for, the picture holds still between bursts" {
  tab = open_game()
  tab.set_reduced_motion(true)
  wait_for_frame()
  edge_of_ring = color_on(tab, 11, 8.78, 3.5)
  wait(1s)
  expect color_on(tab, 11, 8.78, 3.5) == edge_of_ring
}

test "the sound can be switched off, and stays off" {
  tab = open_game()
  expect tab.attribute("Sound", "aria-checked") == "true"
  tab.click("Sound")
  tab.reload()
  expect tab.attribute("Sound", "aria-checked") == "false"
  tab.press("m")
  expect tab.attribute("Sound", "aria-checked") == "true"
}

test "Undo and Restart give back the bursts that were spent, and no more" {
  tab = open_game()
  open_cabin(tab, "15. The wedding breakfast")
  for (key, left) in [("1", 8), ("2", 7), ("z", 8), ("z", 9), ("z", 9), ("1", 8), ("r", 9)] {
    tab.press(key)
    expect gauges(tab)[0] == "{left}" and tab.count(css(".bursts i")) == 9
  }
}
