// The marks that a forecast draws on the cabin.
import test_tabs { BrowserTab }
import ./pages { color_on, finish_burst, open_cabin, open_game, run_vents, wait_for_frame }

with test_tabs

fn is_red_at(tab: BrowserTab, x: F64, y: F64) -> Bool {
  color = color_on(tab, 11, x, y)
  color.r > 240 and color.g < 110 and color.b < 90
}

// The corner of a square is bare floor, which is dimmed where the air is still.
fn is_still(tab: BrowserTab, x: F64, y: F64) -> Bool { color_on(tab, 11, x + 0.2, y + 0.2).b < 60 }

test "a forecast marks the wall that a clump is wedged on, and dims the air that it shuts off" {
  tab = open_game()
  open_cabin(tab, "6. The cork")
  run_vents(tab, ["Filter 1", "Filter 1"])
  expect not is_red_at(tab, 6.0, 4.5) and not is_still(tab, 8.0, 1.0)
  tab.hover("Filter 1")
  wait_for_frame()
  expect is_red_at(tab, 6.0, 4.5) and not is_red_at(tab, 6.0, 3.5)
  expect is_still(tab, 8.0, 1.0) and not is_still(tab, 3.0, 4.0)
}

test "a forecast marks a wedge that's still to come" {
  tab = open_game()
  open_cabin(tab, "6. The cork")
  tab.hover("Filter 1")
  wait_for_frame()
  expect is_red_at(tab, 6.0, 4.5)
}

test "a forecast crosses out the filter that would take the ring" {
  tab = open_game()
  open_cabin(tab, "2. Mind the ring")
  tab.hover("Filter 1")
  wait_for_frame()
  expect not is_red_at(tab, 1.5, 2.5)
  tab.click("Filter 1")
  finish_burst()
  expect is_red_at(tab, 1.5, 2.5) and tab.is_visible("Careful! Filter 1 would lose the ring.")
}

// With less motion, an arrow rests with its tip 0.16 of a square from the middle.
fn arrow_on(tab: BrowserTab, x: F64, y: F64) -> Text {
  tips = [("up", 0.5, 0.34), ("right", 0.66, 0.5), ("down", 0.5, 0.66), ("left", 0.34, 0.5)]
  tips.filter(tip => color_on(tab, 11, x + tip.1, y + tip.2).g > 100).map(tip => tip.0).join(" ")
}

test "the arrows show the way that a piece would go" {
  tab = open_game()
  tab.set_reduced_motion(true)
  tab.hover("Filter 1")
  wait_for_frame()
  expect [arrow_on(tab, 8.0, 1.0), arrow_on(tab, 9.0, 3.0), arrow_on(tab, 8.0, 5.0)]
    == ["down", "left", "up"]
}
