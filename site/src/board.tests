import random
import test_tabs { BrowserTab, css }
import ./pages {
  caption, click_here, click_square, finish_burst, gauges, play_draft, point_at_square,
  stars_on_card, tap_square,
}

with test_tabs

const side_by_side = "#######\n#*.FV@#\n#######"
const corner_to_corner = "#######\n#*.F..#\n#...V@#\n#######"
const one_above_the_other = "###\n#*#\n#.#\n#F#\n#V#\n#@#\n###"

// In these tests a square's middle is at whole numbers. A vent's number is 0.42 up and left of it.

test "a vent that touches another is forecast and run from its number, and from its square" {
  set_time_limit(120s)
  (drawing, columns, x, y) = each(
    (side_by_side, 7, 3.58, 0.58),
    (side_by_side, 7, 3.75, 1.0),
    (corner_to_corner, 7, 3.58, 1.58),
    (one_above_the_other, 3, 0.58, 3.58),
    (one_above_the_other, 3, 1.0, 3.75),
  )

  tab = play_draft(drawing, 1)
  tab.set_frame_rate(1)
  point_at_square(tab, columns, x, y)
  expect caption(tab).starts_with("Fan 2 would")
  click_here(tab)
  finish_burst()
  expect stars_on_card(tab) == 3 and gauges(tab) == ["2", "0", "Safe"]
  tab.click("Play again")
  for _ in 0..2 { tap_square(tab, columns, x, y) }
  finish_burst()
  expect stars_on_card(tab) == 3 and gauges(tab) == ["2", "0", "Safe"]
}

test "the vent that it touches is still run from its middle, and from a little way off" {
  (drawing, x, account) =
    each((side_by_side, 3.0, "Filter 1 lost the ring."), (corner_to_corner, 2.4, "Filter 1"))
  tab = play_draft(drawing, 1)
  tab.set_frame_rate(1)
  click_square(tab, 7, x, 1.0)
  finish_burst()
  expect caption(tab).starts_with(account) and gauges(tab)[0] == "2"
}

// These four touch in every way that two vents can, and each of them would move something.
const huddle = "########\n#......#\n#.FV...#\n#.VV...#\n#*....@#\n########"

const huddled_vents: List<(Text, F64, F64)> = [
  ("Filter 1", 2.0, 2.0), ("Fan 2", 3.0, 2.0), ("Fan 3", 2.0, 3.0), ("Fan 4", 3.0, 3.0),
]

// What a player sees there: a number, which is on top, or else a square, or else a vent close by.
fn vent_seen_at(x: F64, y: F64) -> Text? {
  for (name, column, row) in huddled_vents {
    if (column - 0.42 - x).hypot(row - 0.42 - y) <= 0.24 { return name }
  }

  for (name, column, row) in huddled_vents {
    if (x.round(), y.round()) == (column, row) { return name }
  }

  var nearest: Text? = none, reach = 0.9
  for (name, column, row) in huddled_vents {
    distance = (column - x).hypot(row - y)
    if distance < reach { (nearest, reach) = (name, distance) }
  }

  nearest
}

fn vent_marked(tab: BrowserTab, mark: Str) -> Text? {
  if tab.count(css(mark)) == 0 { none } else { tab.name_of(css(mark)) }
}

// The vent that pointing there forecasts, and the one that a click then runs.
fn try_point(tab: BrowserTab, x: F64, y: F64) -> (Text?, Text?) {
  point_at_square(tab, 8, x, y)
  forecast = vent_marked(tab, ".vent.aimed")
  click_here(tab)
  run = vent_marked(tab, ".vent.running")
  tab.press("r")
  (forecast, run)
}

test "wherever the pointer is, the vent that's seen there is forecast, and a click runs it" {
  set_time_limit(120s)
  tab = play_draft(huddle, 1)
  tab.set_frame_rate(1)
  var rng = random.new(each(0..4))
  for i in 0..16 {
    // Every other point is in or around a number.
    (_, column, row) = huddled_vents[rng.below(4)]
    (offset, spread) = if i % 2 == 0 { (0.0, 2.0) } else { (-0.42, 0.6) }
    x = column + offset + (rng.float() - 0.5) * spread
    y = row + offset + (rng.float() - 0.5) * spread
    expect try_point(tab, x, y) == (vent_seen_at(x, y), vent_seen_at(x, y))
  }
}

test "a click runs the vent that's forecast, even a fraction of a pixel from where that changes" {
  set_time_limit(120s)
  tab = play_draft(huddle, 1)
  tab.set_frame_rate(1)

  // In this window the edges of squares fall between pixels.
  tab.resize(397, 800)
  pixel = 8.0 / tab.bounding_box(css("#board")).width
  edge = each(1.1, 2.5, 3.9)
  outcomes = List.filled_by(10, i => try_point(tab, edge + (F64(i) - 4.5) * pixel / 5.0, 3.0))
  expect outcomes.all(((forecast, run)) => forecast == run)
  expect outcomes.first() != outcomes.last()
}
