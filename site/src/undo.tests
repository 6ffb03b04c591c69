// The Workshop's Undo beside the browser's own, which only a real browser has.
import random
import test_tabs { BrowserTab, css }
import ./pages { open_draft, open_game, open_workshop, paint_square, paste_over, tea, verdict }
import ./rules/draft { empty_hull }

with test_tabs

test "outside the fields, Ctrl+Z and Command+Z take back a stroke, as Z does" {
  tab = open_draft(tea)
  paint_square(tab, "Wall", 3, 3)
  tab.press(each("ctrl+z", "meta+z"))
  expect tab.value("As text") == tea and verdict(tab) == "Par 1" and not tab.is_focused("As text")
  tab.press("z")
  expect tab.value("As text") == empty_hull
}

type Edit = paste | key | rename | stroke | fresh_start | take_back | other_tab
type Place = grid | text | name | dialog

fn make(tab: BrowserTab, change: Edit, step: Int) {
  match change {
    :paste => paste_over(tab, "{tea}\n{step}")
    :key => tab.press_in("As text", "o")
    :rename => paste_over(tab, "Tea {step}", field: "Name")
    :stroke => paint_square(tab, "Crumb", 3, step % 13 + 1)
    :fresh_start => tab.press_in("An empty hull", "enter")
    :take_back => tab.press_in(css(".easel"), "z")
    :other_tab => tab.store(:local, "draft", `{"id":"a","name":"Theirs","text":"#*#"}`)
  }
}

// Expects each press to leave a drawing and a name that there have been before.
fn undo_and_redo(tab: BrowserTab, place: Place, texts: Set<Text>, names: Set<Text>) {
  match place {
    :grid => tab.focus(css(".easel"))
    :text => tab.focus("As text")
    :name => tab.focus("Name")
    :dialog => tab.press_in("How to play", "enter")
  }

  for key in ["ctrl+z", "ctrl+z", "ctrl+shift+z", "ctrl+shift+z"] {
    tab.press(key)
    expect texts.has(tab.value(css("textarea"))) and names.has(tab.value(css("input")))
  }

  if place == :dialog { tab.press("escape") }
}

test "whatever changed the draft, no undo or redo anywhere gives one that there never was" {
  set_time_limit(120s)
  place = each(Place.all)
  var rng = random.new(Int(place)), changes = List<Edit>()
  changes.extend(Edit.all)
  rng.shuffle(edit changes)
  tab = open_game()
  tab.set_frame_rate(1)
  open_workshop(tab)
  var texts = Set.of([tab.value("As text")]), names = Set.of([tab.value("Name")])
  for step, change in changes {
    // The browser has something to undo in both fields by the time of each change.
    for next in [Edit.rename, Edit.paste, change] {
      make(tab, next, step)
      texts.add(tab.value("As text"))
      names.add(tab.value("Name"))
    }

    undo_and_redo(tab, place, texts, names)
  }
}

test "like Z, Ctrl+Z acts once while it's held, and does nothing behind a dialog" {
  tab = open_draft(tea)
  tab.press_in("As text", "o")
  tab.click("How to play")
  for key in ["ctrl+z", "ctrl+shift+z", "escape"] { tab.press(key) }
  expect tab.value("As text") == tea + "o"
  paint_square(tab, "Wall", 3, 3)
  for key in ["ctrl", "z"] { tab.key_down(key) }
  tab.key_repeat("z")
  for key in ["z", "ctrl"] { tab.key_up(key) }
  expect tab.value("As text") == tea + "o" and tab.is_focused(css(".easel"))
}

test "in a field, the browser still undoes and redoes what was just typed there" {
  field = each("As text", "Name")
  tab = open_game()
  open_workshop(tab)
  paint_square(tab, "Crumb", 3, 3)
  before = tab.value(field)
  paste_over(tab, "#F*#", field: field)
  tab.press("ctrl+z")
  expect tab.value(field) == before
  tab.press("ctrl+shift+z")
  expect tab.value(field) == "#F*#" and tab.is_focused(field)
}

test "a field keeps the focus when another tab changes the draft" {
  field = each("As text", "Name")
  tab = open_game()
  open_workshop(tab)
  tab.focus(field)
  make(tab, :other_tab, 0)
  expect tab.value("As text") == "#*#" and tab.value("Name") == "Theirs" and tab.is_focused(field)
}
