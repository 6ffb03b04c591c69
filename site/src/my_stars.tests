import test_tabs { css, open_blank_tab }
import ./pages {
  card, finish_burst, gauges, open_cabin, open_game, press_keys, run_vents, stars_on_card,
  total_stars,
}

with test_tabs

test "stars outlast a reload, which opens the first cabin that's still dirty" {
  tab = open_game()
  run_vents(tab, ["Filter 1", "Filter 1"])
  open_cabin(tab, "3. Round the table")
  run_vents(tab, ["Fan 1", "Filter 2", "Filter 2", "Fan 1", "Filter 2"])
  expect card(tab)[1] == "Clean in 5 bursts. It can be done in 3." and stars_on_card(tab) == 1
  tab.reload()
  expect tab.texts(css(".briefing h2")) == ["Mind the ring"]
  tab.click("Cabins")
  expect tab.texts(css(".cabins header p")) == ["4 of 45 stars"]
  expect [1, 2, 3].map(n => tab.count(css(".cabins li:nth-child({n}) .earned"))) == [3, 0, 1]
}

test "stars that the browser won't save are reported, and last until a reload" {
  tab = open_game()
  tab.set_storage_full(true)
  press_keys(tab, "11")
  finish_burst()
  expect tab.screen().contains("Your changes couldn't be saved on this device.")
  expect total_stars(tab) == "3 of 45 stars"
  tab.reload()
  expect total_stars(tab) == "0 of 45 stars"
}

test "leaving in the middle of a winning burst keeps the win, and none of the playback" {
  tab = open_game()
  tab.click("Filter 1")
  tab.click("Filter 1")
  open_cabin(tab, "2. Mind the ring")
  finish_burst()
  expect card(tab) == [] and gauges(tab) == ["5", "3", "Safe"]
  expect tab.stored(:local, "progress") == `{"best":{"Good morning":2}}`
}

test "saved progress that can't be read is the same as none" {
  tab = open_blank_tab()
  tab.store(:local, "progress", "crumbs")
  tab.visit("/")
  expect tab.texts(css(".briefing h2")) == ["Good morning"]
}

test "a game that's lost, or not yet over, saves nothing" {
  tab = open_game()
  open_cabin(tab, "2. Mind the ring")
  run_vents(tab, ["Filter 1", "Filter 1"])
  expect gauges(tab) == ["3", "0", "Lost"] and tab.stored(:local, "progress") is none
}
