import test_tabs { css }
import ./pages {
  address_for, copy_address, corridor, delete_saved, drawing_in_play, drawn_rows, gauges, has_toast,
  heading, offers, open_cabin, open_draft, open_fresh, open_game, open_spill, open_workshop,
  run_vents, save_new, saved_cabins, stars_on_card, verdict, wait_for_check, wait_for_frame,
}

with test_tabs

test "a link opens its cabin in a fresh browser, and nothing is saved until Save is pressed" {
  set_time_limit(120s)
  tab = open_game()
  save_new(tab, "Tea & toast #2", corridor)
  address = copy_address(tab)
  tab.click("Play")
  expect copy_address(tab) == address
  friend = open_fresh(address)
  expect heading(friend) == ["Par 1", "Tea & toast #2"] and gauges(friend)[0] == "3"
  run_vents(friend, ["Filter 1"])
  expect saved_cabins(friend) == [] and friend.stored_keys(:local) == []
  friend.click("Save")
  expect saved_cabins(friend) == ["Tea & toast #2 Par 1, 3 stars"] and friend.address() == "/"
}

test "a link that's no good gets a message, and the game opens as usual" {
  whole = address_for("Tea & toast #2", corridor)
  (address, words) = each(
    (whole.first_bytes(8 + (whole.size - 8) / 2), "can't read that link"),
    ("/#cabin=%E0%A4%A", "can't read that link"),
    (address_for("Tea", corridor.replace("F", "V")), "“Tea” can't be played. It needs a filter."),
    (address_for("Tea", corridor.replace(".@", "@.")), "No win in 7 bursts or fewer."),
  )

  tab = open_fresh(address)
  expect has_toast(tab, words) and heading(tab) == ["Cabin 1 of 15 · Par 2", "Good morning"]
  expect tab.address() == "/" and tab.stored_keys(:local) == []
}

test "a spill's link holds its opening, whatever has been run since" {
  set_time_limit(120s)
  tab = open_game()
  open_spill(tab)
  drawing = drawing_in_play(tab)
  (columns, rows) = (drawing.lines().map(row => row.size).max() else 0, drawing.lines().size)
  wait_for_frame()
  (pieces, figures) = (drawn_rows(tab, columns, rows), gauges(tab))
  run_vents(tab, [tab.name_of(css(".vent:first-child"))])
  expect drawn_rows(tab, columns, rows) != pieces
  friend = open_fresh(copy_address(tab))
  expect heading(friend) == heading(tab) and gauges(friend) == figures
  wait_for_frame()
  expect drawn_rows(friend, columns, rows) == pieces
}

test "a win in a link to one of the fifteen earns none of the 45 stars" {
  friend = open_fresh(copy_address(open_game()))
  run_vents(friend, ["Filter 1", "Filter 1"])
  expect heading(friend) == ["Par 2", "Good morning"] and friend.stored_keys(:local) == []
  friend.click("More cabins")
  expect friend.is_visible("0 of 45 stars")
}

test "a link that's followed from the Workshop leaves the draft alone" {
  tab = open_draft("#F*#")
  draft = tab.stored(:local, "draft")
  tab.visit(address_for("Tea", corridor))
  wait_for_check()
  expect heading(tab) == ["Par 1", "Tea"] and tab.stored(:local, "draft") == draft
}

test "a reload opens a received cabin again, until the player has left it" {
  tab = open_fresh(address_for("Tea", corridor))
  tab.reload()
  wait_for_check()
  expect heading(tab)[1] == "Tea"
  open_cabin(tab, "6. The cork")
  tab.reload()
  wait_for_check()
  expect heading(tab)[1] == "Good morning"
}

test "following the link that a tab already has does nothing, and the Workshop drops that link" {
  address = address_for("Tea", corridor)
  tab = open_fresh(address)
  tab.press("1")
  tab.visit(address)
  wait_for_check()
  expect gauges(tab)[0] == "2" and tab.address() == address
  open_workshop(tab)
  expect tab.address() == "/"
}

test "a bad link that follows a good one leaves that game" {
  tab = open_fresh(address_for("Tea", corridor))
  tab.visit("/#cabin=x")
  wait_for_check()
  expect has_toast(tab, "can't read") and heading(tab)[1] == "Tea"
}

test "a draft with a blank name has its par, but no link" {
  tab = open_draft(corridor)
  tab.type("Name", " ")
  expect verdict(tab) == "Par 1"
  tab.click("Copy link")
  expect tab.copied() is none and has_toast(tab, "A name has 1 to 30 characters.")
}

test "a received cabin that's saved and then deleted can be saved again, with a later win" {
  tab = open_fresh(address_for("Gift", corridor))
  tab.click("Save")
  expect offers(tab).last() == "Saved"
  delete_saved(tab, "Gift")
  expect offers(tab).last() == "Save"
  run_vents(tab, ["Filter 1"])
  expect stars_on_card(tab) == 3 and saved_cabins(tab) == []
  tab.click("Save")
  expect saved_cabins(tab) == ["Gift Par 1, 3 stars"]
}

data RefusingCopier {}

RefusingCopier is Copier {
  fn write(self, _text: Str) -> Copier.write { :refused }
}

test "if copying is refused, the link is shown" with Copier = RefusingCopier {} {
  tab = open_game()
  tab.click("Copy link")
  expect tab.value(css(".uncopied textarea")).contains("/#cabin=") and not has_toast(tab, "copied")
  tab.click("Done")
}
