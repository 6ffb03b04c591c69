import test_tabs { becomes_true, css, wait }
import ./pages {
  ask_for_spill, caption, finish_burst, gauges, heading, open_game, open_spill, stars_on_card,
  win_by_hints,
}

with test_tabs

test "a surprise spill can be won at its par by the hints, and isn't saved as a cabin" {
  set_time_limit(120s)
  tab = open_game()
  open_spill(tab)
  win_by_hints(tab)
  expect gauges(tab) == ["2", "0", "Safe"] and stars_on_card(tab) == 3
  expect tab.stored(:local, "progress") is none
  tab.click("Spill another")
  expect becomes_true(10s, () => not tab.is_visible("Spotless!"))
  expect heading(tab)[1] == "Surprise spill" and tab.is_disabled("Undo")
}

test "a spill that's still being made never replaces a game that the player went on with" {
  tab = open_game()
  ask_for_spill(tab)
  expect caption(tab) == "Spilling breakfast…"
  tab.press("1")
  wait(5s)
  expect heading(tab)[1] == "Good morning" and gauges(tab) == ["3", "3", "Safe"]
}

test "a finger that has run a burst is told that its spill is coming" {
  tab = open_game()
  for _ in 0..2 { tab.tap("Filter 1") }
  finish_burst()
  tab.tap("Cabins")
  tab.tap(css(".surprise"))
  expect caption(tab) == "Spilling breakfast…"
}
