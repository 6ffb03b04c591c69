import random
import test_tabs { BrowserTab, css, wait }
import ./pages {
  caption, click_here, click_square, color_on, drawn_rows, finish_burst, finish_step, gauges,
  open_cabin, open_game, point_at_square, press_keys, run_vents, tap_square, wait_for_frame,
}

with test_tabs

const first_forecast = "Filter 1 would move 7 pieces and filter 3."

// The outline of the ring has a pale stone at its top, which the floor is too dark to pass for.
fn shows_ring_stopping_at(tab: BrowserTab, x: F64, y: F64) -> Bool {
  wait_for_frame()
  color_on(tab, 11, x + 0.5, y + 0.27).r > 200
}

test "pointing at a vent's button shows where the ring would stop, and costs nothing" {
  tab = open_game()
  tab.hover("Filter 1")
  expect caption(tab) == first_forecast
  expect shows_ring_stopping_at(tab, 5.0, 3.0) and not shows_ring_stopping_at(tab, 6.0, 3.0)
  tab.hover(css("h2"))
  expect caption(tab) == "" and not shows_ring_stopping_at(tab, 5.0, 3.0)
  expect gauges(tab) == ["4", "6", "Safe"]
}

test "a vent in the picture can be pointed at and clicked, and the floor can't" {
  tab = open_game()
  click_square(tab, 11, 3.0, 3.0)
  expect caption(tab) == "" and gauges(tab)[0] == "4"
  point_at_square(tab, 11, 1.0, 3.0)
  expect caption(tab) == first_forecast
  click_here(tab)
  finish_burst()
  expect gauges(tab) == ["3", "3", "Safe"]
  expect caption(tab) == "Filter 1 would move 4 pieces and filter 3."
}

test "a press that's dragged off the vent runs nothing" {
  tab = open_game()
  point_at_square(tab, 11, 1.0, 3.0)
  tab.pointer_down()
  point_at_square(tab, 11, 5.0, 3.0)
  tab.pointer_up()
  expect gauges(tab)[0] == "4"
}

test "the keyboard's focus aims, and Enter runs" {
  tab = open_game()
  tab.focus("Filter 1")
  expect caption(tab) == first_forecast
  tab.press("enter")
  expect gauges(tab)[0] == "3"
}

test "a finger's first tap aims, a tap on the floor calls that off, and a second tap runs" {
  tab = open_game()
  tab.tap("Filter 1")
  expect caption(tab) == "{first_forecast} Tap again to run it."
  tab.tap(css("#board"))
  expect caption(tab) == ""
  tab.tap("Filter 1")
  expect gauges(tab)[0] == "4"
  tab.tap("Filter 1")
  expect gauges(tab)[0] == "3"
}

test "each vent has its own forecast, and the burst ends where that said it would" {
  tab = open_game()
  open_cabin(tab, "2. Mind the ring")
  tab.hover("Filter 1")
  expect not shows_ring_stopping_at(tab, 5.0, 5.0)
  tab.hover("Fan 2")
  expect caption(tab) == "Fan 2 would move 4 pieces." and shows_ring_stopping_at(tab, 5.0, 5.0)
  run_vents(tab, ["Fan 2"])
  expect drawn_rows(tab, 11, 7) == ["....*....", ".........", "...*.....", ".........", "...*@...."]
}

test "there's no forecast while a burst is being shown, or once the game is over" {
  tab = open_game()
  tab.click("Filter 1")
  expect caption(tab) == "" and tab.count(css(".aimed")) == 0
  tab.click("Filter 1")
  finish_burst()
  point_at_square(tab, 11, 1.0, 3.0)
  expect caption(tab) == "Filter 1 moved 4 pieces and filtered 3."
}

test "a finger that has aimed at one vent and taps another only aims again" {
  tab = open_game()
  open_cabin(tab, "2. Mind the ring")
  tab.tap("Filter 1")
  tab.tap("Fan 2")
  expect gauges(tab)[0] == "5" and caption(tab) == "Fan 2 would move 4 pieces. Tap again to run it."
}

test "a tap while a burst is being shown only aims, so the ring isn't lost without a warning" {
  tab = open_game()
  open_cabin(tab, "2. Mind the ring")
  for _ in 0..3 { tab.tap("Filter 1") }
  finish_burst()
  expect gauges(tab) == ["4", "1", "Safe"]
  expect caption(tab) == "Careful! Filter 1 would lose the ring. Tap again to run it."
}

// The vents of the sixth cabin, and the squares that they're on.
const cork_vents: List<(Text, F64, F64)> = [
  ("Filter 1", 1.0, 2.0), ("Fan 2", 9.0, 3.0), ("Fan 3", 4.0, 5.0), ("Filter 4", 7.0, 5.0),
]

fn bursts_left(tab: BrowserTab) -> Int { gauges(tab)[0].to_int() else panic("it's a number") }

test "whatever came before, a tap runs a vent just when the caption offers to run that vent" {
  set_time_limit(120s)
  var rng = random.new(each(0..2)), vent = 0, bursts_run = 0
  tab = open_game()
  tab.set_frame_rate(1)
  open_cabin(tab, "6. The cork")
  for _ in 0..30 {
    match rng.below(10) {
      0 | 1 => finish_burst()
      2 => finish_step()
      3 => if tab.is_enabled("Undo") { tab.tap("Undo") }
      4 => if tab.is_enabled("Hint") { tab.tap("Hint") }
      5 | 6 => vent = rng.below(cork_vents.size)
      else => {}
    }

    if tab.count(css(".result")) > 0 { tab.tap("Restart") }
    (name, x, y) = cork_vents[vent]
    (shown, left) = (caption(tab), bursts_left(tab))
    is_offered = shown.contains(name) and shown.ends_with("Tap again to run it.")
    if rng.below(2) == 0 { tab.tap(name) } else { tap_square(tab, 11, x, y) }
    expect bursts_left(tab) == if is_offered { left - 1 } else { left }
    if is_offered { bursts_run += 1 }
  }

  expect bursts_run >= 3
}

type Pointer = mouse | keyboard | finger

fn aim_with(tab: BrowserTab, pointer: Pointer, vent: Str) {
  match pointer {
    :mouse => tab.hover(vent)
    :keyboard => tab.focus(vent)
    :finger => tab.tap(vent)
  }

  expect caption(tab).contains("{vent} would")
}

test "however a vent was aimed at, the caption answers what the player asks for next" {
  pointer = each(Pointer.all)
  (key, answer) = each(
    ("1", "Filter 1 wouldn't move anything."),
    ("h", "Try Fan 2. You can win in 2 more bursts."),
    ("c", "Spilling breakfast…"),
  )

  tab = open_game()
  tab.set_frame_rate(1)
  open_cabin(tab, "6. The cork")
  press_keys(tab, "11")
  finish_burst()
  aim_with(tab, pointer, "Fan 2")
  tab.press(key)
  if key == "c" { tab.press_in(css(".surprise"), "enter") }
  expect caption(tab) == answer
}

test "however a vent was aimed at while a hint was being found, the caption then gives the hint" {
  tab = open_game()
  open_cabin(tab, "7. The long way")
  tab.press("h")
  expect caption(tab) == "Thinking…"
  aim_with(tab, each(Pointer.all), "Fan 3")
  wait(200ms)
  expect caption(tab) == "Try Fan 1. You can win in 4 more bursts."
}

test "pressing a vent that would move nothing leaves it aimed at, so its forecast can show why" {
  tab = open_game()
  open_cabin(tab, "6. The cork")
  run_vents(tab, ["Filter 1", "Filter 1"])
  tab.click("Filter 1")
  expect tab.name_of(css(".aimed")) == "Filter 1"
}
