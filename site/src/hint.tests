import test_tabs { css, wait }
import ./pages { caption, finish_burst, gauges, open_cabin, open_game, run_vents }

with test_tabs

test "a hint lights the vent to run, until a burst is run" {
  tab = open_game()
  open_cabin(tab, "2. Mind the ring")
  tab.click("Hint")
  expect caption(tab) == "Try Fan 2. You can win in 3 more bursts."
  expect tab.name_of(css(".hinted")) == "Fan 2" and gauges(tab)[0] == "5"
  run_vents(tab, ["Fan 2"])
  expect tab.count(css(".hinted")) == 0
}

test "a hint lights Undo when the game can't be won" {
  tab = open_game()
  open_cabin(tab, "3. Round the table")
  run_vents(tab, ["Fan 3"])
  tab.click("Hint")
  wait(1s)
  expect caption(tab) == "There's no winning from here. Undo 1 burst."
  expect tab.name_of(css(".hinted")) == "Undo"
}

test "a hint in the middle of a burst is about the scene after it" {
  tab = open_game()
  tab.click("Filter 1")
  tab.click("Hint")
  finish_burst()
  expect caption(tab) == "Filter 1 finishes the job." and gauges(tab) == ["3", "3", "Safe"]
}

test "a long search lets the player go on, and its hint is dropped if they do" {
  tab = open_game()
  open_cabin(tab, "14. Second helpings")
  tab.click("Hint")
  expect caption(tab) == "Thinking…"
  wait(1s)
  expect caption(tab) == "Try Fan 3. You can win in 7 more bursts."
  tab.click("Hint")
  run_vents(tab, ["Fan 3"])
  expect tab.count(css(".hinted")) == 0
}

test "Undo and Restart drop a hint, which was about another scene" {
  tab = open_game()
  tab.press("1")
  tab.press("h")
  expect tab.count(css(".hinted")) == 1
  tab.press(each("z", "r"))
  expect tab.count(css(".hinted")) == 0 and caption(tab) == ""
}

test "the key for a hint does nothing once the game is over" {
  (cabin, words) = each(
    ("1. Good morning", "Filter 1 moved 4 pieces and filtered 3."),
    ("2. Mind the ring", "Filter 1 lost the ring."),
  )

  tab = open_game()
  open_cabin(tab, cabin)
  run_vents(tab, ["Filter 1", "Filter 1"])
  tab.press("h")
  expect tab.count(css(".hinted")) == 0 and caption(tab) == words
}
