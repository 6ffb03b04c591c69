import test_tabs { css, role }
import ./pages { caption, finish_burst, gauges, open_cabin, open_game, open_workshop, press_keys }

with test_tabs

test "a whole cabin can be played by the keys" {
  tab = open_game()
  open_cabin(tab, "2. Mind the ring")
  press_keys(tab, "11zz2rh")
  expect caption(tab) == "Try Fan 2. You can win in 3 more bursts."
  press_keys(tab, "211")
  finish_burst()
  expect tab.is_visible("Spotless!")
  tab.press("z")
  expect not tab.is_visible("Spotless!") and gauges(tab)[0] == "3"
}

test "a key that's held runs one burst, and a vent that isn't there runs none" {
  tab = open_game()
  tab.press("4")
  expect gauges(tab)[0] == "4"
  tab.key_down("1")
  tab.key_repeat("1")
  tab.key_up("1")
  expect gauges(tab)[0] == "3"
}

test "keys do nothing to the game behind a dialog, and work again once it's closed" {
  tab = open_game()
  tab.press("?")
  expect tab.is_visible(role(:dialog, "How to play")) and tab.count(css(".help li")) == 4
  tab.press("1")
  tab.press("escape")
  expect gauges(tab)[0] == "4"
  tab.press("1")
  expect gauges(tab)[0] == "3"
  tab.press("c")
  expect tab.is_visible(role(:dialog, "Cabins"))
}

test "How to play explains the Workshop, and lists its keys while it's open" {
  tab = open_game()
  open_workshop(tab)
  tab.press("?")
  expect tab.texts(css(".topics h4")) == ["Draw", "Check and play", "Keep", "Send"]
  expect tab.has_text(css(".shortcuts"), "Droplet") and not tab.has_text(css(".shortcuts"), "Hint")
}

test "How to play explains Mirror, and lists its key" {
  tab = open_game()
  tab.press("?")
  expect tab.has_text(css(".help"), "Mirror flips the cabin left to right")
  expect tab.has_text(css(".shortcuts"), "Mirror")
}
