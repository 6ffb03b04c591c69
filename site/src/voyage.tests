// Long runs through the game: every cabin in order, and presses at random.
import test_tabs { role }
import ./pages { finish_burst, gauges, open_game, press_keys }

with test_tabs

// The keys that win each cabin at par. Apart from the first, they were found by a separate program.
const solutions: List<Text> = [
  "11", "211", "212", "312", "122", "1124", "1312", "13434", "13222", "31224", "124323", "132344",
  "113333", "3442142", "1241332",
]

test "the whole game can be played through, for every star" {
  set_time_limit(120s)
  tab = open_game()
  tab.set_frame_rate(1)
  for i, keys in solutions {
    press_keys(tab, keys)
    finish_burst()
    expect gauges(tab) == ["2", "0", "Safe"]
    if i < solutions.size - 1 { tab.click("Next cabin") }
  }

  expect tab.is_visible("You may kiss the astronaut")
  tab.click("See your stars")
  expect tab.is_visible("45 of 45 stars") and tab.count(role(:img, "3 of 3 stars")) >= 15
}

test "pressing things at random breaks nothing" {
  set_time_limit(120s)
  open_game().run_random_steps(60)
}
