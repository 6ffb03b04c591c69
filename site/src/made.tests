import test_tabs { css }
import ./pages {
  caption, color_on, copy_address, corridor, drawn_rows, finish_burst, gauges, heading, open_cabin,
  open_draft, open_fresh, open_game, open_workshop, paint_square, paste_over, play_draft,
  press_keys, run_vents, saved_cabins, stars_on_card, verdict, wait_for_check, wait_for_frame,
}

with test_tabs

test "a made cabin is won for three stars, which aren't kept, and leads back to the Workshop" {
  tab = play_draft(corridor, 1)
  expect gauges(tab) == ["3", "1", "Safe"]
  tab.hover("Filter 1")
  expect caption(tab) == "Filter 1 would move 2 pieces and filter 1."
  run_vents(tab, ["Filter 1"])
  expect tab.texts(css(".result p")) == ["Clean in 1 burst. It can't be done in fewer."]
  expect stars_on_card(tab) == 3 and tab.stored_keys(:local) == ["draft"]
  tab.click("To the Workshop")
  expect tab.is_visible("Par 1") and tab.value("As text") == corridor
}

test "the README's first cabin is made, won, saved and sent as it says" {
  tab = play_draft(corridor, 1)
  tab.press("1")
  finish_burst()
  for button in ["To the Workshop", "Save"] { tab.click(button) }
  expect saved_cabins(tab) == ["Untitled cabin Par 1, 0 stars"]
  expect heading(open_fresh(copy_address(tab))) == ["Par 1", "Untitled cabin"]
}

test "nothing can be done with a drawing until its par is shown" {
  tab = open_game()
  open_workshop(tab)
  buttons: List<Text> = ["Play", "Save", "Copy link"]
  for (text, is_off) in [(corridor, false), ("#######\n#F.*@.#\n#######", true), ("#F*@#", true)] {
    paste_over(tab, text)
    expect buttons.all(button => tab.is_disabled(button))
    wait_for_check()
    expect buttons.all(button => tab.is_disabled(button) == is_off)
  }
}

test "the cork can be changed and played, and is itself left as it was" {
  tab = open_game()
  open_cabin(tab, "6. The cork")
  press_keys(tab, "1124")
  open_workshop(tab)
  tab.click(css(".starts button", showing: "The cork"))
  paint_square(tab, "Floor", 4, 5)
  expect verdict(tab) == "Par 3"
  tab.click("Play")
  expect gauges(tab)[0] == "5"
  run_vents(tab, ["Fan 3", "Fan 2", "Filter 4"])
  expect stars_on_card(tab) == 3
  tab.click("Workshop")
  tab.click("Undo")
  expect verdict(tab) == "Par 4"
  paint_square(tab, "Wall", 4, 6)
  expect verdict(tab) == "No win in 7 bursts or fewer"
  open_cabin(tab, "6. The cork")
  expect heading(tab) == ["Cabin 6 of 15 · Par 4", "The cork"]
  expect tab.stored(:local, "progress") == `{"best":{"The cork":4}}`
}

const winding = """
  #############
  #F..........#
  ###########.#
  #*..........#
  #.###########
  #.@.........#
  #############
  """

test "seven bursts are the most, and a hint finds them" {
  tab = open_draft(winding)
  expect verdict(tab) == "No win in 7 bursts or fewer"
  paste_over(tab, winding.replace("*.", ".*"))
  expect verdict(tab) == "Par 7"
  tab.click("Play")
  tab.click("Hint")
  expect gauges(tab)[0] == "9" and caption(tab) == "Try Filter 1. You can win in 7 more bursts."
}

test "a crumb and a droplet that touch start as one clump, and margins aren't played" {
  tab = play_draft("\n  ########\n  #F*o..@#\n  ########", 1)
  wait_for_frame()
  expect drawn_rows(tab, 8, 3) == [".*o..@"]
  bond = color_on(tab, 8, 3.0, 1.3)
  expect bond.r > 2 * bond.g and bond.r > bond.b
  run_vents(tab, ["Filter 1"])
  expect tab.texts(css(".vent small")) == ["2 caught"]
}
