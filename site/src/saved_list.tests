import test_tabs { BrowserTab, css }
import ./pages {
  corridor, delete_saved, has_toast, heading, open_game, open_workshop, paint_square, rename_saved,
  run_vents, save_new, saved_cabins, verdict,
}

with test_tabs

fn with_a_won_cabin() -> BrowserTab {
  tab = open_game()
  save_new(tab, "Good morning", corridor)
  tab.click("Play")
  tab.press("1")
  tab
}

fn edit_cabin(tab: BrowserTab, name: Str) {
  tab.click("Cabins")
  tab.click("Edit {name}")
  expect verdict(tab) == "Par 1" and tab.value("Name") == name
}

test "a new name keeps a cabin's stars, and new squares clear them" {
  set_time_limit(120s)
  tab = with_a_won_cabin()
  rename_saved(tab, "Good morning", "Tea & toast #2")
  expect saved_cabins(tab) == ["Tea & toast #2 Par 1, 3 stars"]
    and heading(tab)[1] == "Tea & toast #2"
  edit_cabin(tab, "Tea & toast #2")
  tab.type("Name", "Jam")
  tab.click("Save changes")
  expect saved_cabins(tab) == ["Jam Par 1, 3 stars"]
  paint_square(tab, "Droplet", 2, 4)
  tab.reload()
  open_workshop(tab)
  expect verdict(tab) == "Par 1"
  tab.click("Save changes")
  expect saved_cabins(tab) == ["Jam Par 1, 0 stars"]
}

test "a rename reaches the draft, and Undo there doesn't bring an old name back" {
  tab = with_a_won_cabin()
  rename_saved(tab, "Good morning", "Tea")
  tab.click("Workshop")
  tab.click("Undo")
  expect tab.value("Name") == "Tea"
}

test "a name that's too long can't be given" {
  tab = with_a_won_cabin()
  tab.click("Cabins")
  tab.click("Rename Good morning")
  tab.type("New name", "a".repeat(31))
  expect tab.is_disabled("Rename")
  tab.press("escape")
  expect tab.is_visible("Rename Good morning")
}

test "of two cabins with one name, only the chosen one is deleted, and only after a yes" {
  set_time_limit(120s)
  tab = with_a_won_cabin()
  save_new(tab, "Good morning", corridor)
  for (answer, left) in [("Cancel", 2), ("Delete", 1)] {
    tab.click("Cabins")
    tab.click(css(".mine li:nth-child(2) .upkeep button", text: "Delete"))
    tab.click(css(".confirm button", text: answer))
    tab.click("Close")
    expect saved_cabins(tab).size == left
  }

  tab.reload()
  expect saved_cabins(tab) == ["Good morning Par 1, 3 stars"]
}

test "a cabin that's deleted while it's in play isn't brought back by a win" {
  tab = with_a_won_cabin()
  tab.press("r")
  delete_saved(tab, "Good morning")
  run_vents(tab, ["Filter 1"])
  expect tab.is_visible("Spotless!") and saved_cabins(tab) == []
}

test "Undo brings back the draft that an Edit replaced, which is then no edit" {
  tab = with_a_won_cabin()
  open_workshop(tab)
  tab.click("An empty hull")
  edit_cabin(tab, "Good morning")
  expect tab.value("As text") == corridor and tab.is_visible("Save changes")
  tab.click("Undo")
  expect tab.value("Name") == "Untitled cabin" and not tab.is_visible("Save changes")
}

test "a rename that the browser won't save is reported" {
  tab = with_a_won_cabin()
  tab.set_storage_full(true)
  rename_saved(tab, "Good morning", "A much longer name than before")
  expect has_toast(tab, "wouldn't save")
}
