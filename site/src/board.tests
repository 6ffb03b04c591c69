import test_tabs { BrowserTab, css }
import ./pages {
  caption, finish_burst, gauges, open_game, open_workshop, paste_drawing, point_at_square,
  tap_square, verdict,
}

with test_tabs

const side_by_side = "#######\n#*.FV@#\n#######"
const corner_to_corner = "#######\n#*.F..#\n#...V@#\n#######"
const one_above_the_other = "###\n#*#\n#.#\n#F#\n#V#\n#@#\n###"

fn play(drawing: Str) -> BrowserTab {
  tab = open_game()
  open_workshop(tab)
  paste_drawing(tab, drawing)
  expect verdict(tab) == "Par 1"
  tab.click("Play")
  tab
}

fn click_here(tab: BrowserTab) {
  tab.pointer_down()
  tab.pointer_up()
}

// In these tests a square's middle is at whole numbers, and a vent's number is 0.42 up and left of
// it.

test "a vent that touches another is forecast and run from its number, and from its square" {
  set_time_limit(120s)
  (drawing, columns, x, y) = each(
    (side_by_side, 7, 3.58, 0.58),
    (side_by_side, 7, 3.75, 1.0),
    (corner_to_corner, 7, 3.58, 1.58),
    (one_above_the_other, 3, 0.58, 3.58),
    (one_above_the_other, 3, 1.0, 3.75),
  )

  tab = play(drawing)
  point_at_square(tab, columns, x, y)
  expect caption(tab).starts_with("Fan 2 would")
  click_here(tab)
  finish_burst()
  expect tab.count(css(".result .earned")) == 3 and gauges(tab) == ["2", "0", "Safe"]
  tab.click("Play again")
  for _ in 0..2 { tap_square(tab, columns, x, y) }
  finish_burst()
  expect tab.count(css(".result .earned")) == 3 and gauges(tab) == ["2", "0", "Safe"]
}

test "the vent that it touches is still run from its middle, and from a little way off" {
  (drawing, x, account) =
    each((side_by_side, 3.0, "Filter 1 lost the ring."), (corner_to_corner, 2.4, "Filter 1"))
  tab = play(drawing)
  point_at_square(tab, 7, x, 1.0)
  click_here(tab)
  finish_burst()
  expect caption(tab).starts_with(account) and gauges(tab)[0] == "2"
}
