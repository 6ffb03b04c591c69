// Saving from two tabs, in a browser whose storage is sometimes full.
import test_tabs { BrowserTab, css, wait }
import ./pages { address_for, corridor, has_toast, open_cabin, open_game, save_new, saved_cabins }

with test_tabs

fn follow_link(tab: BrowserTab, name: Str) {
  tab.visit(address_for(name, corridor))
  wait(400ms)
}

fn win(tab: BrowserTab, title: Str, keys: Str) {
  open_cabin(tab, title)
  for key in keys.chars { tab.press("{key}") }
}

fn total_stars(tab: BrowserTab) -> Text {
  tab.click("Cabins")
  total = tab.texts(css(".cabins header p")).join("")
  tab.click("Close")
  total
}

test "a cabin that couldn't be saved is saved by the next try, beside another tab's" {
  set_time_limit(120s)
  first = open_game()
  first.set_storage_full(true)
  follow_link(first, "Gift")
  first.click("Save")
  expect has_toast(first, "wouldn't save")
  first.set_storage_full(false)
  second = open_game()
  save_new(second, "Other", corridor)
  first.click("Save")
  expect has_toast(first, "Saved “Gift”") and first.is_disabled("Saved")
  for tab in [first, second] {
    expect saved_cabins(tab) == ["Other Par 1, 0 stars", "Gift Par 1, 0 stars"]
    tab.reload()
    expect saved_cabins(tab) == ["Other Par 1, 0 stars", "Gift Par 1, 0 stars"]
  }
}

test "stars that couldn't be saved are saved with the next win, beside another tab's" {
  set_time_limit(120s)
  first = open_game()
  first.set_storage_full(true)
  win(first, "1. Good morning", "11")
  expect first.stored(:local, "progress") is none and total_stars(first) == "3 of 45 stars"
  first.set_storage_full(false)
  win(open_game(), "2. Mind the ring", "211")
  win(first, "3. Round the table", "212")
  first.reload()
  expect total_stars(first) == "9 of 45 stars"
}
