import test_tabs { css }
import ./pages {
  card, click_square, drawn_rows, finish_burst, gauges, heading, open_cabin, open_game, run_vents,
  stars_on_card, wait_for_frame,
}

with test_tabs

test "a win at par earns three stars, and Enter goes on to the next cabin" {
  tab = open_game()
  run_vents(tab, ["Filter 1", "Filter 1"])
  expect card(tab) == ["Spotless!", "Clean in 2 bursts. It can't be done in fewer."]
  expect stars_on_card(tab) == 3 and tab.is_disabled("Filter 1")
  tab.press("enter")
  expect heading(tab) == ["Cabin 2 of 15 · Par 3", "Mind the ring"]
  expect gauges(tab) == ["5", "3", "Safe"] and card(tab) == []
}

test "a win in one burst over par earns two stars" {
  tab = open_game()
  open_cabin(tab, "4. Raspberry juice")
  run_vents(tab, ["Fan 3", "Fan 2", "Filter 1", "Filter 1"])
  expect card(tab) == ["Spotless!", "Clean in 4 bursts. It can be done in 3."]
  expect stars_on_card(tab) == 2
}

test "the card waits until the burst has been shown" {
  tab = open_game()
  tab.click("Filter 1")
  tab.click("Filter 1")
  expect card(tab) == []
  finish_burst()
  expect stars_on_card(tab) == 3
}

test "losing the ring can be taken back" {
  tab = open_game()
  open_cabin(tab, "2. Mind the ring")
  run_vents(tab, ["Filter 1", "Filter 1"])
  expect card(tab)[0] == "There goes the ring" and gauges(tab) == ["3", "0", "Lost"]
  expect tab.texts(css(".vent small")) == ["4 caught"]
  tab.click("Take it back")
  expect card(tab) == [] and gauges(tab) == ["4", "1", "Safe"]
}

test "running out of bursts says how much is left" {
  tab = open_game()
  open_cabin(tab, "3. Round the table")
  run_vents(tab, ["Fan 1", "Fan 3", "Fan 1", "Fan 3", "Fan 1"])
  expect card(tab) == ["Out of bursts", "There's breakfast still afloat: 3 pieces."]
  tab.click("Start over")
  expect gauges(tab) == ["5", "3", "Safe"]
}

test "a wedged clump shelters the ring, and a burst that would move nothing is free" {
  tab = open_game()
  open_cabin(tab, "6. The cork")
  run_vents(tab, ["Filter 1", "Filter 1"])
  expect drawn_rows(tab, 11, 7) == [".........", ".........", ".....o@..", ".....*...", "........."]
  expect gauges(tab) == ["4", "2", "Safe"]
  run_vents(tab, ["Filter 1"])
  expect gauges(tab) == ["4", "2", "Safe"]
  expect tab.is_visible("Filter 1 wouldn't move anything.")
}

test "a vent that a finger aimed at is forgotten in a cabin that has fewer" {
  tab = open_game()
  open_cabin(tab, "6. The cork")
  tab.tap("Filter 4")
  tab.tap("Cabins")
  tab.tap(css(".cabins li button", text: "1. Good morning"))
  wait_for_frame()
  expect tab.count(css(".aimed")) == 0 and gauges(tab) == ["4", "6", "Safe"]
}

test "each filter counts its own catch, and is the one that's run from the picture" {
  tab = open_game()
  open_cabin(tab, "6. The cork")
  run_vents(tab, ["Filter 1", "Filter 1", "Fan 2"])
  expect tab.texts(css(".vent small")) == ["2 caught", "0 caught"]
  click_square(tab, 11, 7.0, 5.0)
  finish_burst()
  expect tab.texts(css(".vent small")) == ["2 caught", "2 caught"] and card(tab)[0] == "Spotless!"
}
