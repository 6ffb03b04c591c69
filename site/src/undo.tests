// The Workshop's Undo beside the browser's own, which only a real browser has.
import test_tabs { BrowserTab, css }
import ./pages { open_game, open_workshop, paint_square, verdict }
import ./rules/draft { empty_hull }

with test_tabs

const tea = "#######\n#F.*.@#\n#..####\n####"

fn paste_over(tab: BrowserTab, field: Str, text: Str) {
  tab.press_in(field, "ctrl+a")
  tab.paste(field, text)
}

test "outside the fields, Ctrl+Z and Command+Z take back a stroke, as Z does" {
  tab = open_game()
  open_workshop(tab)
  paste_over(tab, "As text", tea)
  paint_square(tab, "Wall", 3, 3)
  tab.press(each("ctrl+z", "meta+z"))
  expect tab.value("As text") == tea and verdict(tab) == "Par 1" and not tab.is_focused("As text")
  tab.press("z")
  expect tab.value("As text") == empty_hull
}
