import test_tabs { css }
import ./pages {
  click_here, corridor, gauges, has_toast, heading, long_corridor, open_game, open_spill,
  open_workshop, paint_square, paste_over, play_draft, play_saved, run_vents, save_new,
  saved_cabins, store_cabins, stored_names, verdict, wait_for_check, win_by_hints,
}

with test_tabs

test "a saved cabin keeps its own stars, even under the name of one of the fifteen" {
  tab = open_game()
  save_new(tab, "Good morning", corridor)
  expect has_toast(tab, "Saved “Good morning”")
    and saved_cabins(tab) == ["Good morning Par 1, 0 stars"]
  if each(true, false) { tab.click("Play") } else { play_saved(tab, 1) }
  run_vents(tab, ["Filter 1"])
  tab.reload()
  expect saved_cabins(tab) == ["Good morning Par 1, 3 stars"]
  tab.click("Cabins")
  expect tab.is_visible("0 of 45 stars") and tab.count(css(".cabins ol .earned")) == 0
  expect tab.count(css(".mine .outline circle")) == 2
}

test "a draft that's saved in the middle of its game earns stars, even by way of the mirror" {
  set_time_limit(120s)
  tab = play_draft(corridor, 1)
  is_mirrored = each(false, true)
  if is_mirrored { tab.press("f") }
  wait_for_check()
  open_workshop(tab)
  tab.click("Save")
  tab.click("Back to the game")
  if is_mirrored { tab.press("f") }
  tab.press("1")
  expect saved_cabins(tab) == ["Untitled cabin Par 1, 3 stars"]
}

test "an exact copy of one of the fifteen shares no stars with it, either way" {
  tab = open_game()
  run_vents(tab, ["Filter 1", "Filter 1"])
  open_workshop(tab)
  tab.click(css(".starts button", showing: "Good morning"))
  expect verdict(tab) == "Par 2"
  tab.click("Save")
  expect saved_cabins(tab) == ["Good morning Par 2, 0 stars"]
  tab.store(:local, "progress", none)
  play_saved(tab, 1)
  run_vents(tab, ["Filter 1", "Filter 1"])
  expect heading(tab) == ["Par 2", "Good morning"] and tab.stored(:local, "progress") is none
}

test "a win in a changed draft earns nothing for the cabin that was saved" {
  tab = open_game()
  save_new(tab, "Tea", corridor)
  paint_square(tab, "Droplet", 2, 4)
  expect verdict(tab) == "Par 1"
  tab.click("Play")
  run_vents(tab, ["Filter 1"])
  expect tab.is_visible("Spotless!") and saved_cabins(tab) == ["Tea Par 1, 0 stars"]
}

test "an edit with unchanged squares is played under its saved name until it's saved again" {
  tab = open_game()
  save_new(tab, "Tea", corridor)
  tab.type("Name", "Coffee")
  tab.click("Play")
  expect heading(tab)[1] == "Tea"
  for button in ["Workshop", "Save changes", "Play"] { tab.click(button) }
  expect heading(tab)[1] == "Coffee"
}

test "Save as new leaves the original alone, even after an Undo" {
  tab = open_game()
  save_new(tab, "Tea", corridor)
  paste_over(tab, long_corridor)
  tab.type("Name", "Toast")
  wait_for_check()
  tab.click("Save as new")
  expect saved_cabins(tab) == ["Tea Par 1, 0 stars", "Toast Par 2, 0 stars"]
  tab.click("Undo")
  expect verdict(tab) == "Par 1"
  tab.click("Save changes")
  expect saved_cabins(tab) == ["Tea Par 1, 0 stars", "Toast Par 1, 0 stars"]
}

test "a name that's blank or too long is refused with the reason" {
  tab = open_game()
  save_new(tab, each(" ", "a".repeat(31)), corridor)
  expect has_toast(tab, "1 to 30 characters") and saved_cabins(tab) == []
  tab.click("Play")
  expect heading(tab) == ["Par 1", "Untitled cabin"]
}

test "the thirtieth cabin is saved, and the next is refused with the reason" {
  tab = open_game()
  store_cabins(tab, 29)
  save_new(tab, "Tea", corridor)
  full = tab.stored(:local, "cabins")
  expect tab.is_visible("Save changes") and not has_toast(tab, "room for only 30")
  save_new(tab, "Toast", corridor)
  expect has_toast(tab, "room for only 30") and tab.stored(:local, "cabins") == full
}

test "a browser that won't save says so, and a later try saves the cabin once" {
  tab = open_game()
  tab.set_storage_full(true)
  save_new(tab, "Tea", corridor)
  expect has_toast(tab, "wouldn't save") and not has_toast(tab, "Saved")
  tab.set_storage_full(false)
  tab.click("Save changes")
  tab.reload()
  expect saved_cabins(tab) == ["Tea Par 1, 0 stars"]
}

test "a list that can't be read is set aside by the next save, and not lost" {
  tab = open_game()
  tab.store(:local, "cabins", `{"cabins":{"a`)
  save_new(tab, "Toast", corridor)
  expect stored_names(tab) == ["Toast"] and tab.stored(:local, "cabins.unread") == `{"cabins":{"a`
}

test "a spill can be saved after it's won, and keeps its stars" {
  set_time_limit(120s)
  tab = open_game()
  expect tab.count(css(".offers button"), showing: "Save") == 0
  open_spill(tab)
  win_by_hints(tab)
  tab.click("Save")
  expect tab.is_disabled("Saved")
    and saved_cabins(tab) == ["Surprise spill {heading(tab)[0]}, 3 stars"]
}

test "a cabin that was changed in storage is played at its true par, or not at all" {
  tab = open_game()
  store_cabins(tab, 1, drawing: "#F*x#")
  play_saved(tab, 1)
  expect has_toast(tab, "“Tea” can't be played.") and heading(tab)[1] == "Good morning"
  store_cabins(tab, 1, drawing: long_corridor, par: 5)
  play_saved(tab, 1)
  expect heading(tab) == ["Par 2", "Tea"] and gauges(tab)[0] == "4"
}

test "a double click opens a saved cabin, and Escape during its check doesn't" {
  tab = open_game()
  store_cabins(tab, 1)
  tab.click("Cabins")
  tab.click(css(".mine li > button"))
  tab.press("escape")
  wait_for_check()
  expect heading(tab)[1] == "Good morning"
  tab.click("Cabins")
  tab.hover(css(".mine li > button"))
  for _ in 0..2 { click_here(tab) }
  wait_for_check()
  expect heading(tab)[1] == "Tea"
}
