import test_tabs { BrowserTab, becomes_true, css, wait }
import ./pages { caption, finish_burst, gauges, open_game }

with test_tabs

fn ask_for_surprise(tab: BrowserTab) {
  tab.click("Cabins")
  tab.click(css(".surprise"))
}

fn title(tab: BrowserTab) -> Text { tab.texts(css(".briefing h2")).join("") }

test "a surprise spill can be won at its par by the hints, and isn't saved as a cabin" {
  set_time_limit(120s)
  tab = open_game()
  ask_for_surprise(tab)
  expect becomes_true(10s, () => title(tab) == "Surprise spill")
  while not tab.is_disabled("Hint") {
    tab.click("Hint")
    wait(1s)
    tab.click(css(".hinted"))
  }

  finish_burst()
  expect gauges(tab) == ["2", "0", "Safe"] and tab.count(css(".result .earned")) == 3
  expect tab.stored(:local, "progress") is none
  tab.click("Spill another")
  expect becomes_true(10s, () => not tab.is_visible("Spotless!"))
  expect title(tab) == "Surprise spill" and tab.is_disabled("Undo")
}

test "a spill that's still being made never replaces a game that the player went on with" {
  tab = open_game()
  ask_for_surprise(tab)
  expect caption(tab) == "Spilling breakfast…"
  tab.press("1")
  wait(5s)
  expect title(tab) == "Good morning" and gauges(tab) == ["3", "3", "Safe"]
}

test "a finger that has run a burst is told that its spill is coming" {
  tab = open_game()
  for _ in 0..2 { tab.tap("Filter 1") }
  finish_burst()
  tab.tap("Cabins")
  tab.tap(css(".surprise"))
  expect caption(tab) == "Spilling breakfast…"
}
