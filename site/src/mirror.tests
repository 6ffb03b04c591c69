import random
import test_tabs { BrowserTab, becomes_true, css, wait }
import ./pages {
  address_for, caption, click_here, copy_address, corridor, delete_saved, drawing_in_play,
  drawn_rows, finish_burst, gauges, has_toast, heading, offers, open_cabin, open_fresh, open_game,
  open_spill, open_workshop, play_draft, play_saved, press_keys, rename_saved, run_vents, save_new,
  saved_cabins, stars_on_card, tea, verdict, wait_for_check, wait_for_frame,
}

with test_tabs

fn press_mirror(tab: BrowserTab) {
  tab.click("Mirror")
  wait_for_check()
}

test "a mirror image is won for three stars, which aren't kept, and a reload forgets it" {
  tab = open_game()
  press_mirror(tab)
  expect heading(tab) == ["Par 2 · Mirrored", "Good morning"]
  expect tab.has_text(css(".briefing p"), "Breakfast is loose!")
  expect drawing_in_play(tab).lines()[3] == "#.@...*..F#"
  wait_for_frame()
  expect drawn_rows(tab, 11, 7) == ["......*..", "....*...o", ".@...*...", "...*.....", ".......o."]
  run_vents(tab, ["Filter 1", "Filter 1"])
  expect stars_on_card(tab) == 3 and saved_cabins(tab) == [] and tab.stored_keys(:local) == []
  tab.click("More cabins")
  expect tab.is_visible("0 of 45 stars")
  tab.reload()
  expect heading(tab) == ["Cabin 1 of 15 · Par 2", "Good morning"]
}

test "F mirrors the cabin, and its vents are numbered afresh" {
  tab = open_game()
  open_cabin(tab, "3. Round the table")
  expect tab.texts(css(".vent span")) == ["Fan", "Filter", "Fan"]
  tab.press("f")
  wait_for_check()
  expect tab.texts(css(".vent span")) == ["Fan", "Fan", "Filter"]
  expect drawing_in_play(tab).lines()[5] == "##V*.*..F##"
  press_keys(tab, "233")
  finish_burst()
  expect stars_on_card(tab) == 3
  tab.press("f")
  wait_for_check()
  expect heading(tab)[0] == "Cabin 3 of 15 · Par 3" and stars_on_card(tab) == 0
}

test "each press drops the bursts, and the second gives back a cabin that earns stars" {
  tab = open_game()
  open_cabin(tab, "2. Mind the ring")
  for line in ["Par 3 · Mirrored", "Cabin 2 of 15 · Par 3"] {
    tab.click("Fan 2")
    expect gauges(tab)[0] == "4"
    press_mirror(tab)
    expect heading(tab)[0] == line and gauges(tab)[0] == "5" and tab.is_disabled("Undo")
  }

  expect drawing_in_play(tab).lines()[2] == "#F...#....#"
  press_keys(tab, "211")
  finish_burst()
  tab.click("Cabins")
  expect tab.is_visible("3 of 45 stars") and tab.count(css(".cabins li:nth-child(2) .earned")) == 3
}

test "the Workshop takes the image as it's shown, and saves it apart from the original" {
  tab = open_game()
  save_new(tab, "Tea", tea)
  play_saved(tab, 1)
  press_mirror(tab)
  open_workshop(tab)
  tab.click(css(".starts button", showing: "The cabin in play"))
  expect tab.value("As text") == "#######\n#@.*.F#\n####..#\n   ####" and verdict(tab) == "Par 1"
  tab.click("Save")
  play_saved(tab, 1)
  expect drawing_in_play(tab) == tea and saved_cabins(tab).size == 2
}

test "a saved image is a new cabin with its own stars, even if it looks just like the original" {
  tab = open_game()
  save_new(tab, "Tea", each(tea, "###\n#F#\n#*#\n#.#\n#.#\n#@#\n###"))
  play_saved(tab, 1)
  press_mirror(tab)
  tab.press("1")
  finish_burst()
  expect saved_cabins(tab) == ["Tea Par 1, 0 stars"]
  tab.click("Save")
  expect saved_cabins(tab) == ["Tea Par 1, 0 stars", "Tea Par 1, 3 stars"]
  expect tab.is_disabled("Saved") and heading(tab) == ["Par 1 · Mirrored", "Tea"]
  press_keys(tab, "f1")
  finish_burst()
  expect saved_cabins(tab) == ["Tea Par 1, 3 stars", "Tea Par 1, 3 stars"]
  expect tab.is_visible("Workshop")
  play_saved(tab, 2)
  expect heading(tab) == ["Par 1", "Tea"]
}

test "a draft leads back to the Workshop, and its image offers Save and more cabins" {
  tab = play_draft(corridor, 1)
  expect offers(tab) == ["Copy link", "Mirror", "Workshop"]
  for (offer, way_on) in [("Save", "More cabins"), ("Workshop", "To the Workshop")] {
    tab.press("f")
    wait_for_check()
    expect offers(tab) == ["Copy link", "Mirror", offer]
    run_vents(tab, ["Filter 1"])
    expect tab.texts(css(".result button")) == ["Play again", way_on]
  }
}

fn open_image_of_saved_corridor() -> BrowserTab {
  tab = open_game()
  save_new(tab, "Tea", corridor)
  play_saved(tab, 1)
  tab.press("f")
  wait_for_check()
  tab
}

test "an image keeps its name when the original is renamed, which comes back under the new one" {
  tab = open_image_of_saved_corridor()
  rename_saved(tab, "Tea", "Jam")
  expect heading(tab) == ["Par 1 · Mirrored", "Tea"]
  tab.press("f")
  expect heading(tab) == ["Par 1", "Jam"]
  tab.press("1")
  expect saved_cabins(tab) == ["Jam Par 1, 3 stars"]
}

test "an original that's deleted meanwhile comes back from the mirror, and its win isn't kept" {
  tab = open_image_of_saved_corridor()
  delete_saved(tab, "Tea")
  tab.press("f")
  expect heading(tab) == ["Par 1", "Tea"]
  run_vents(tab, ["Filter 1"])
  expect stars_on_card(tab) == 3 and saved_cabins(tab) == []
}

test "an image has the original's lesson, until it's played from My cabins" {
  tab = open_game()
  open_cabin(tab, "6. The cork")
  tab.press("f")
  wait_for_check()
  expect tab.texts(css(".briefing p"))[0].starts_with("Air can't pass through a clump.")
  tab.click("Save")
  play_saved(tab, 1)
  expect heading(tab) == ["Par 3", "The cork"]
    and offers(tab) == ["Copy link", "Mirror", "Workshop"]
  expect tab.texts(css(".briefing p")) == ["Catch all the food, but not the ring."]
}

test "an image's link opens an ordinary cabin" {
  tab = open_game()
  open_cabin(tab, "5. End on")
  press_mirror(tab)
  friend = open_fresh(copy_address(tab))
  expect heading(friend) == ["Par 3", "End on"]
    and drawing_in_play(friend).lines()[3] == "#..o..=..F#"
  press_keys(friend, "122")
  finish_burst()
  expect stars_on_card(friend) == 3
}

test "an image has its own par and limit, with forecasts, hints, Undo and Restart" {
  tab = open_game()
  open_cabin(tab, "4. Raspberry juice")
  press_mirror(tab)
  tab.hover("Fan 1")
  expect caption(tab).starts_with("Fan 1 would move")
  for (key, left) in [("1", "7"), ("z", "8"), ("1", "7"), ("r", "8"), ("h", "8")] {
    tab.press(key)
    expect heading(tab)[0] == "Par 6 · Mirrored" and gauges(tab)[0] == left
  }

  expect becomes_true(400ms, () => caption(tab).ends_with("You can win in 6 more bursts."))
}

test "the image that needs eight bursts can be played, saved and sent" {
  set_time_limit(120s)
  tab = open_game()
  open_cabin(tab, "14. Second helpings")
  press_mirror(tab)
  expect heading(tab)[0] == "Par 8 · Mirrored" and gauges(tab)[0] == "10"
  expect heading(open_fresh(copy_address(tab))) == ["Par 8", "Second helpings"]
  tab.click("Save")
  play_saved(tab, 1)
  expect heading(tab) == ["Par 8", "Second helpings"] and gauges(tab)[0] == "10"
}

test "while a saved image is checked, keys do nothing, and Cancel leaves the game as it was" {
  set_time_limit(120s)
  tab = open_game()
  open_cabin(tab, "14. Second helpings")
  press_mirror(tab)
  tab.click("Save")
  open_cabin(tab, "1. Good morning")
  tab.press("1")
  tab.click("Cabins")
  tab.click(css(".mine li > button"))
  press_keys(tab, "f1")
  expect tab.texts(css(".opening p")) == ["Checking the cabin…"]
  tab.press_in("Cancel", "enter")
  wait(5s)
  expect heading(tab) == ["Cabin 1 of 15 · Par 2", "Good morning"] and gauges(tab)[0] == "3"
}

test "an image with no win isn't opened, and the game goes on as it was" {
  tab = open_fresh(address_for("Tea", "######\n#.*.@#\n#..#.#\n#..F.#\n######"))
  press_keys(tab, "1f")
  finish_burst()
  expect has_toast(tab, "“Tea” can't be played in the mirror. No win in 7 bursts or fewer.")
  expect heading(tab) == ["Par 1", "Tea"] and stars_on_card(tab) == 3
}

test "a received cabin keeps its link in the mirror, even once the image is saved" {
  address = address_for("Tea", corridor)
  tab = open_fresh(address)
  press_mirror(tab)
  tab.click("Save")
  press_mirror(tab)
  expect tab.address() == address and not tab.is_disabled("Save")
  press_mirror(tab)
  tab.reload()
  wait_for_check()
  expect heading(tab) == ["Par 1", "Tea"] and drawing_in_play(tab) == corridor
}

test "a spill comes back from the mirror as the same spill" {
  set_time_limit(120s)
  tab = open_game()
  open_spill(tab)
  (line, drawing) = (heading(tab)[0], drawing_in_play(tab))
  press_mirror(tab)
  expect heading(tab)[0].ends_with("Mirrored") and drawing_in_play(tab) != drawing
  press_mirror(tab)
  expect heading(tab) == [line, "Surprise spill"] and drawing_in_play(tab) == drawing
}

test "choosing a cabin leaves the mirror, and F does nothing in the Workshop" {
  tab = open_game()
  press_mirror(tab)
  open_cabin(tab, "6. The cork")
  open_workshop(tab)
  tab.press("f")
  wait_for_check()
  tab.click("Back to the game")
  expect heading(tab) == ["Cabin 6 of 15 · Par 4", "The cork"]
  press_mirror(tab)
  expect heading(tab) == ["Par 3 · Mirrored", "The cork"]
}

test "Escape during the check keeps the game, and Mirror keeps the focus either way" {
  tab = open_game()
  tab.press("1")
  tab.focus("Mirror")
  for key in ["enter", "escape"] { tab.press(key) }
  wait_for_check()
  expect heading(tab)[0] == "Cabin 1 of 15 · Par 2" and gauges(tab)[0] == "3"
  for line in ["Par 2 · Mirrored", "Cabin 1 of 15 · Par 2"] {
    tab.press("enter")
    wait_for_check()
    expect heading(tab)[0] == line and tab.is_focused("Mirror")
  }
}

// In a test, a check takes 10 ms. test/mirror.py presses during one that takes seconds.

type Press = key | click | enter

// The pointer has to be on the button already.
fn press_by(tab: BrowserTab, press: Press) {
  match press {
    :key => tab.press("f")
    :enter => tab.press("enter")
    :click => click_here(tab)
  }
}

test "a second press during the check gives the original at its start, and a third its image" {
  set_time_limit(120s)
  press = each(Press.all)
  tab = open_game()
  open_cabin(tab, "12. The cupola")
  tab.press("1")
  tab.hover("Mirror")
  tab.focus("Mirror")
  for _ in 0..2 { press_by(tab, press) }
  wait(5s)
  expect heading(tab)[0] == "Cabin 12 of 15 · Par 6" and gauges(tab)[0] == "8"
  for _ in 0..3 { press_by(tab, press) }
  wait_for_check()
  expect heading(tab)[0] == "Par 7 · Mirrored"
}

type Source = listed | saved | received

fn open_from(source: Source) -> BrowserTab {
  if source == :received { return open_fresh(address_for("Tea", tea)) }
  tab = open_game()
  if source == :saved {
    save_new(tab, "Tea", tea)
    play_saved(tab, 1)
  }

  tab
}

test "however Mirror is pressed, and however quickly, every second press gives the cabin back" {
  set_time_limit(120s)
  source = each(Source.all)
  var rng = random.new(Int(source)), presses = 0
  tab = open_from(source)
  tab.set_frame_rate(1)
  (lines, address, drawing) = (heading(tab), tab.address(), drawing_in_play(tab))
  tab.hover("Mirror")
  tab.focus("Mirror")
  for burst in [2, 3, 1, 4, 2] {
    for _ in 0..burst {
      press_by(tab, Press.all[rng.below(3)])
      wait([0ms, 5ms, 15ms][rng.below(3)])
    }

    wait_for_check()
    presses += burst
    expect if presses % 2 == 0 {
      heading(tab) == lines
    } else {
      heading(tab)[0].ends_with("Mirrored")
    }
  }

  // It's the very cabin, where a win earns what it did before.
  expect drawing_in_play(tab) == drawing and tab.address() == address
  press_keys(tab, "11")
  finish_burst()
  expect (tab.stored(:local, "progress") is not none) == (source == :listed)
  expect saved_cabins(tab) == if source == :saved { ["Tea Par 1, 3 stars"] } else { [] }
}

test "during the check nothing else acts on the game, and Escape leaves it as it was" {
  tab = open_game()
  open_cabin(tab, "12. The cupola")
  tab.press("1")
  tab.hover("Restart")
  tab.focus("Undo")
  tab.press("f")
  click_here(tab)
  for key in ["2", "z", "c", "escape"] { tab.press(key) }
  wait(5s)
  expect heading(tab)[0] == "Cabin 12 of 15 · Par 6" and gauges(tab)[0] == "7"
  expect tab.count(css("dialog")) == 0
}

test "F during the check of a link does nothing" {
  tab = open_game()
  tab.visit(address_for("Tea", tea))
  expect tab.count(css(".opening")) == 1
  tab.press("f")
  wait_for_check()
  expect heading(tab) == ["Par 1", "Tea"]
}

test "a link that arrives during Mirror's check is opened in place of the image" {
  tab = open_game()
  tab.press("f")
  tab.visit(address_for("Tea", tea))
  wait_for_check()
  expect heading(tab) == ["Par 1", "Tea"]
}
