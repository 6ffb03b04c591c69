// How the screens fit windows of different sizes.
import test_tabs { BrowserTab, css }
import ./pages {
  address_for, corridor, finish_burst, has_toast, heading, open_cabin, open_fresh, open_game,
  press_keys, save_new, wait_for_check,
}

with test_tabs

// The window sizes in which any of `frames` is cut off at the side.
fn sizes_that_cut_off(tab: BrowserTab, frames: Str, sizes: [(Int, Int)]) -> List<(Int, Int)> {
  var cut_off = List<(Int, Int)>()
  for (width, height) in sizes {
    tab.resize(width, height)
    if tab.overflows_horizontally(css(frames)) { cut_off.push((width, height)) }
  }

  cut_off
}

test "the widest cabin and its four vents fit a phone, upright or on its side" {
  (width, height) = each((360, 680), (844, 390))
  tab = open_game()
  tab.resize(width, height)
  open_cabin(tab, "15. The wedding breakfast")
  expect not tab.overflows_horizontally(css("html, .vent, .tools button"))
  (board, tools) = (tab.bounding_box(css("#board")), tab.bounding_box(css(".tools")))
  expect board.width > 300.0 and (board.width / 13.0).is_near(board.height / 9.0, 0.1)
  expect not board.overlaps(tools) and tools.y + tools.height <= F64(height)
}

test "a phone that's 320 pixels wide shows the sound's switch and the last vent whole" {
  tab = open_game()
  tab.resize(320, 568)
  open_cabin(tab, "15. The wedding breakfast")
  for target in ["Sound", "Fan 4"] {
    box = tab.bounding_box(target)
    expect box.x + box.width <= 320.0
  }
}

// The narrowest window that gets each of the style sheet's layouts, and two small phones.
const narrow_windows: List<(Int, Int)> = [
  (280, 650), (320, 568), (337, 640), (480, 320), (577, 320), (577, 560),
]

test "however narrow the window, nothing on any screen is cut off at the side" {
  set_time_limit(120s)
  tab = open_game()
  tab.set_frame_rate(1)
  open_cabin(tab, "15. The wedding breakfast")

  // The cabin as it opens, the cards for a win and a loss, and the two dialogs.
  (keys, shown) =
    each(("", ".board"), ("1241332", ".won"), ("2", ".lost"), ("c", ".cabins"), ("?", ".help"))
  press_keys(tab, keys)
  finish_burst()
  expect tab.is_visible(css(shown))
  frames = "html, .game > header, .vent, .tools button, .result, dialog"
  expect sizes_that_cut_off(tab, frames, narrow_windows) == []
}

test "however narrow the window, nothing that the Workshop adds is cut off at the side" {
  set_time_limit(120s)
  tab = open_game()
  tab.set_frame_rate(1)
  save_new(tab, "W".repeat(30), corridor)
  (button, shown) = each(("Wall", ".workshop"), ("Play", ".offers"), ("Cabins", ".mine li"))
  tab.click(button)
  expect tab.is_visible(css(shown))
  frames = "html, dialog, .briefing, .brushes button, .actions, .papers, .mine li, .toast"
  sizes = [(280, 650), (360, 680), (480, 320), (577, 320), (1120, 600)]
  expect sizes_that_cut_off(tab, frames, sizes) == []
}

// Phones upright and on their sides, the narrowest window with two columns, and a desktop.
const varied_windows: List<(Int, Int)> = [
  (280, 650), (320, 640), (480, 320), (844, 390), (577, 560), (768, 1024), (1280, 720),
]

test "messages cover neither the header nor the buttons above the name, in any window" {
  set_time_limit(120s)
  tab = open_fresh("/#cabin=x")

  // A made cabin has the widest row of buttons, and its toast piles up with the link's.
  save_new(tab, "Tea", corridor)
  tab.click("Play")
  tab.click("Copy link")
  var covered = List<(Int, Int)>()
  for (width, height) in varied_windows {
    tab.resize(width, height)
    messages = tab.bounding_boxes(css(".toast"))
    expect messages.size >= 2
      and messages.all(box => box.x >= 0.0 and box.x + box.width <= F64(width))
    for box in tab.bounding_boxes(css(".game > header, .offers button")) {
      if messages.any(message => message.overlaps(box)) { covered.push((width, height)) }
    }
  }

  expect covered == []
}

test "on a phone, Cabins, Save and Mirror can be tapped while a message shows" {
  tab = open_fresh(address_for("Tea", corridor))
  tab.resize(320, 640)
  tab.tap("Copy link")
  for target in ["Cabins", "Save", "Mirror"] {
    box = tab.bounding_box(target)
    expect box.x >= 0.0
      and box.x + box.width <= 320.0
      and box.y >= 0.0
      and box.y + box.height <= 640.0
  }

  tab.tap("Save")
  place = tab.bounding_box("Mirror")
  tab.tap("Mirror")
  wait_for_check()
  expect heading(tab)[0] == "Par 1 · Mirrored" and tab.bounding_box("Mirror") == place
  tab.tap("Cabins")
  expect tab.is_visible("0 of 45 stars") and has_toast(tab, "Link copied.")
}

test "on a phone, Cabins can be opened and closed while a bad link's message shows" {
  tab = open_fresh("/#cabin=x")
  tab.resize(320, 640)
  tab.tap("Cabins")
  expect tab.is_visible("0 of 45 stars")
  tab.tap("Close")
  expect not tab.is_visible("0 of 45 stars") and has_toast(tab, "can't read that link")
}
