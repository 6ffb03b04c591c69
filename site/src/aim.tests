import test_tabs { BrowserTab, css, wait }
import ./pages { caption, color_on, finish_burst, gauges, open_game, point_at_square }

with test_tabs

const first_forecast = "Filter 1 would move 7 pieces and filter 3."

// The outline of the ring has a pale stone at its top, which the floor is too dark to pass for.
fn shows_ring_stopping_at(tab: BrowserTab, x: F64, y: F64) -> Bool {
  wait(400ms)
  color_on(tab, 11, x + 0.5, y + 0.27).r > 200
}

test "pointing at a vent's button shows where the ring would stop, and costs nothing" {
  tab = open_game()
  tab.hover("Filter 1")
  expect caption(tab) == first_forecast
  expect shows_ring_stopping_at(tab, 5.0, 3.0) and not shows_ring_stopping_at(tab, 6.0, 3.0)
  tab.hover(css("h2"))
  expect caption(tab) == "" and not shows_ring_stopping_at(tab, 5.0, 3.0)
  expect gauges(tab) == ["4", "6", "Safe"]
}

test "a vent in the picture can be pointed at and clicked, and the floor can't" {
  tab = open_game()
  point_at_square(tab, 11, 3.0, 3.0)
  tab.pointer_down()
  tab.pointer_up()
  expect caption(tab) == "" and gauges(tab)[0] == "4"
  point_at_square(tab, 11, 1.0, 3.0)
  expect caption(tab) == first_forecast
  tab.pointer_down()
  tab.pointer_up()
  finish_burst()
  expect gauges(tab) == ["3", "3", "Safe"]
  expect caption(tab) == "Filter 1 would move 4 pieces and filter 3."
}

test "a press that's dragged off the vent runs nothing" {
  tab = open_game()
  point_at_square(tab, 11, 1.0, 3.0)
  tab.pointer_down()
  point_at_square(tab, 11, 5.0, 3.0)
  tab.pointer_up()
  expect gauges(tab)[0] == "4"
}

test "the keyboard's focus aims, and Enter runs" {
  tab = open_game()
  tab.focus("Filter 1")
  expect caption(tab) == first_forecast
  tab.press("enter")
  expect gauges(tab)[0] == "3"
}

test "a finger's first tap aims, a tap on the floor calls that off, and a second tap runs" {
  tab = open_game()
  tab.tap("Filter 1")
  expect caption(tab) == "{first_forecast} Tap again to run it."
  tab.tap(css("#board"))
  expect caption(tab) == ""
  tab.tap("Filter 1")
  expect gauges(tab)[0] == "4"
  tab.tap("Filter 1")
  expect gauges(tab)[0] == "3"
}
