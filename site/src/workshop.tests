import test_tabs { css }
import ./pages {
  corridor, gauges, open_cabin, open_draft, open_game, open_workshop, paste_over, press_keys,
  save_new, verdict,
}

with test_tabs

test "the Workshop opens on an empty hull, and says what that needs" {
  tab = open_game()
  open_workshop(tab)
  expect tab.value("As text") == empty_hull
  expect verdict(tab) == "It needs the ring. It needs a crumb or a droplet. It needs a filter."
}

test "a pasted cabin is checked, and an old par is never shown for a new drawing" {
  tab = open_draft(corridor)
  expect tab.is_visible("Checking…") and verdict(tab) == "Par 1"
  paste_over(tab, "#######\n#F.*@.#\n#######")
  expect tab.is_visible("Checking…") and verdict(tab) == "No win in 7 bursts or fewer"
}

test "each mistake gets its own reason, and no par" {
  tab = open_game()
  open_workshop(tab)
  for (text, reason) in [
    ("#######\n#F@*.@#\n#######", "It has 2 rings, and needs just one."),
    ("#######\n#F...@#\n#######", "It needs a crumb or a droplet."),
    ("#######\n#V.*.@#\n#######", "It needs a filter."),
    ("##.####\n#F.*.@#\n#######", "Row 1, column 3 is open to the outside, and needs walling in."),
    ("#######\n#Fx*.@#\n#######", "Row 2, column 3 has “x”, which isn't one of the symbols."),
    ("##############\n#F.*.@#\n#######", "It's 14 squares wide, and the most is 13."),
  ] {
    paste_over(tab, text)
    expect verdict(tab) == reason
  }
}

test "the Workshop starts from the opening of the cabin in play, and leaves that game as it was" {
  tab = open_game()
  open_cabin(tab, "6. The cork")
  tab.press("1")
  open_workshop(tab)
  tab.click(css(".starts button", showing: "The cork"))
  expect verdict(tab) == "Par 4" and tab.value("As text").lines()[3] == "#...*=..@V#"
  press_keys(tab, "1rz")
  tab.click("Back to the game")
  expect gauges(tab)[0] == "5"
}

test "the draft outlasts a reload, even with a mistake in it" {
  (text, words) = each(("########\n#F*o..@#\n########", "Par 1"), ("#F*#", "It needs the ring."))
  tab = open_draft(text)
  tab.reload()
  open_workshop(tab)
  expect tab.value("As text") == text and verdict(tab).starts_with(words)
}

test "a browser that won't save the draft says so, and the Workshop still works" {
  tab = open_game()
  open_workshop(tab)
  expect tab.count(css(".workshop .alert")) == 0
  tab.set_storage_full(true)
  paste_over(tab, corridor)
  expect verdict(tab) == "Par 1" and tab.has_text(css(".workshop .alert"), "won't save your draft")
}

test "pressing things at random in the Workshop breaks nothing" {
  set_time_limit(120s)
  tab = open_game()
  save_new(tab, "Tea", corridor)
  tab.run_random_steps(40)
}
