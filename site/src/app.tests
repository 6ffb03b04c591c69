import test_tabs { css, wait }
import ./pages { caption, drawn_rows, finish_burst, gauges, open_game, run_vents }

with test_tabs

const first_cabin: List<Text> = ["..*......", "o...*....", "...*...@.", ".....*...", ".o......."]

test "the page opens on the first cabin" {
  tab = open_game()
  wait(400ms)
  expect tab.texts(css("h2")) == ["Good morning"]
  expect gauges(tab) == ["4", "6", "Safe"]
  expect drawn_rows(tab, 11, 7) == first_cabin
  expect tab.is_disabled("Undo") and tab.is_disabled("Restart")
}

test "a burst moves the pieces, and the filter counts what it caught" {
  tab = open_game()
  run_vents(tab, ["Filter 1"])
  expect drawn_rows(tab, 11, 7) == [".........", ".........", ".***@....", ".........", "........."]
  expect gauges(tab) == ["3", "3", "Safe"]
  expect tab.texts(css(".vent small")) == ["3 caught"]
  expect tab.count(css(".bursts i")) == 4 and tab.count(css(".bursts i.spent")) == 1
  expect caption(tab) == "Filter 1 moved 7 pieces and filtered 3."
}

test "the gauges keep pace with the picture" {
  tab = open_game()
  tab.click("Filter 1")
  expect gauges(tab) == ["3", "6", "Safe"]
  wait(400ms)
  expect gauges(tab) == ["3", "5", "Safe"]
}

test "undo in the middle of a burst takes that burst back for good" {
  tab = open_game()
  tab.click("Filter 1")
  wait(400ms)
  tab.click("Undo")
  finish_burst()
  expect gauges(tab) == ["4", "6", "Safe"] and caption(tab) == ""
  expect drawn_rows(tab, 11, 7) == first_cabin
}

test "impatient presses each run one burst, and none after the game is over" {
  tab = open_game()
  for _ in 0..3 { tab.click("Filter 1") }
  finish_burst()
  expect gauges(tab) == ["2", "0", "Safe"]
  tab.click("Restart")
  expect gauges(tab) == ["4", "6", "Safe"]
}
