// What the page tests share.
import json
import test_tabs { BrowserTab, TestColor, becomes_true, css, open_tab, wait }
import ./rules/link
import ./rules/made { made_level }
import ./rules/shelf { Shelf }

// Few frames, so that waiting is quick.
pub fn open_game() -> BrowserTab {
  tab = open_tab("/")
  tab.set_frame_rate(5)
  tab
}

// `title` is as the list of cabins has it, such as "6. The cork".
pub fn open_cabin(tab: BrowserTab, title: Str) {
  tab.click("Cabins")
  tab.click(css(".cabins li button", text: title))
}

// Each character is a key, as in "211".
pub fn press_keys(tab: BrowserTab, keys: Str) {
  for key in keys.chars { tab.press("{key}") }
}

// Until the canvas shows the latest change, at `open_game`'s five frames a second.
pub fn wait_for_frame() { wait(400ms) }

// Until a cabin's par has been found. In a test that takes 10 ms, after a pause in the Workshop.
pub fn wait_for_check() { wait(400ms) }

// Until one step of a burst has been shown, and not two.
pub fn finish_step() { wait(400ms) }

pub fn finish_burst() { wait(1400ms) }

// So that no forecast is shown.
fn point_away(tab: BrowserTab) { tab.hover(css("h1")) }

pub fn run_vents(tab: BrowserTab, names: [Str]) {
  for name in names {
    tab.click(name)
    finish_burst()
  }

  point_away(tab)
  wait_for_frame()
}

// The bursts that are left, the food that's afloat, and how the ring is.
pub fn gauges(tab: BrowserTab) -> List<Text> { tab.texts(css(".gauges dd")) }

pub fn caption(tab: BrowserTab) -> Text { tab.texts(css(".caption")).join("") }

pub fn card(tab: BrowserTab) -> List<Text> { tab.texts(css(".result h2, .result p")) }

pub fn stars_on_card(tab: BrowserTab) -> Int { tab.count(css(".result .earned")) }

fn square_side(tab: BrowserTab, columns: Int) -> F64 {
  tab.bounding_box(css("#board")).width / F64(columns)
}

pub fn point_at_square(tab: BrowserTab, columns: Int, x: F64, y: F64) {
  side = square_side(tab, columns)
  tab.point_at(css("#board"), (x + 0.5) * side, (y + 0.5) * side)
}

// Clicks wherever the pointer is.
pub fn click_here(tab: BrowserTab) {
  tab.pointer_down()
  tab.pointer_up()
}

pub fn click_square(tab: BrowserTab, columns: Int, x: F64, y: F64) {
  point_at_square(tab, columns, x, y)
  click_here(tab)
}

pub fn tap_square(tab: BrowserTab, columns: Int, x: F64, y: F64) {
  side = square_side(tab, columns)
  tab.finger_down(css("#board"), (x + 0.5) * side, (y + 0.5) * side)
  tab.finger_up()
}

// `x` and `y` are in squares, from the cabin's top left corner.
pub fn color_on(tab: BrowserTab, columns: Int, x: F64, y: F64) -> TestColor {
  side = square_side(tab, columns)
  tab.color_at(css("#board"), x * side, y * side)
}

// Reads the canvas back, and gives a row of text for each row inside the outer wall, with * for a
// crumb, o for a droplet, @ for the ring and a dot for anything else.
pub fn drawn_rows(tab: BrowserTab, columns: Int, rows: Int) -> List<Text> {
  side = square_side(tab, columns)
  var drawn = List<Text>()
  for y in 1..rows - 1 {
    var row = ""
    for x in 1..columns - 1 {
      (across, down) = ((F64(x) + 0.5) * side, (F64(y) + 0.5) * side)
      row.add(symbol_for(tab.color_at(css("#board"), across, down)))
    }

    drawn.push(row)
  }

  drawn
}

// The middle of the ring is a hole, in which its glow turns the blue floor brown.
fn symbol_for(color: TestColor) -> Str {
  if color.r > 190 and color.r > color.g + 25 and color.g > color.b + 40 { return "*" }
  if color.r > 220 and color.g < 140 and color.b > color.g { return "o" }
  if 100 < color.r < 170 and color.r > color.b + 10 and color.g > color.b { "@" } else { "." }
}

pub fn open_workshop(tab: BrowserTab) {
  tab.click("Cabins")
  tab.click(css(".cabins button.to-workshop"))
}

// The smallest of cabins, which Filter 1 wins in one burst.
pub const corridor = "#######\n#F.*.@#\n#######"

// This takes two bursts.
pub const long_corridor = "#############\n#F....*....@#\n#############"

// The corridor with a short last row, so that its mirror image has outside in a corner.
pub const tea = "#######\n#F.*.@#\n#..####\n####"

// Replaces all of a field's text, in one step for any undo.
pub fn paste_over(tab: BrowserTab, text: Str, field: Str = "As text") {
  tab.press_in(field, "ctrl+a")
  tab.paste(field, text)
}

// A new tab, in the Workshop, with this text as its draft.
pub fn open_draft(text: Str) -> BrowserTab {
  tab = open_game()
  open_workshop(tab)
  paste_over(tab, text)
  tab
}

// A new tab that plays this drawing from the Workshop, unsaved.
pub fn play_draft(text: Str, par: Int) -> BrowserTab {
  tab = open_draft(text)
  expect verdict(tab) == "Par {par}"
  tab.click("Play")
  point_away(tab)
  tab
}

// What the Workshop says once any check is over.
pub fn verdict(tab: BrowserTab) -> Text {
  wait_for_check()
  tab.texts(css(".verdict")).join("")
}

// Clicks a square of the Workshop's grid. Rows and columns count from 1, as a player's do.
pub fn paint_square(tab: BrowserTab, brush: Str, row: Int, column: Int) {
  tab.click(brush)
  click_square(tab, 13, F64(column - 1), F64(row - 1))
}

// The small line above the cabin's name, and the name.
pub fn heading(tab: BrowserTab) -> List<Text> { tab.texts(css(".briefing small, .briefing h2")) }

// The buttons above the cabin's name.
pub fn offers(tab: BrowserTab) -> List<Text> { tab.texts(css(".offers button")) }

pub fn total_stars(tab: BrowserTab) -> Text {
  tab.click("Cabins")
  total = tab.texts(css(".cabins header p")).join("")
  tab.click("Close")
  total
}

pub fn ask_for_spill(tab: BrowserTab) {
  tab.click("Cabins")
  tab.click(css(".surprise"))
}

pub fn open_spill(tab: BrowserTab) {
  ask_for_spill(tab)
  expect becomes_true(10s, () => heading(tab)[1] == "Surprise spill")
}

pub fn win_by_hints(tab: BrowserTab) {
  while not tab.is_disabled("Hint") {
    tab.click("Hint")
    wait(1s)
    tab.click(css(".hinted"))
  }

  finish_burst()
}

// Makes a cabin in the Workshop, and stays there.
pub fn save_new(tab: BrowserTab, name: Str, text: Str) {
  open_workshop(tab)
  tab.click("An empty hull")
  tab.type("Name", name)
  paste_over(tab, text)
  wait_for_check()
  tab.click("Save")
}

// Each of My cabins, as in "Tea Par 1, 3 stars".
pub fn saved_cabins(tab: BrowserTab) -> List<Text> {
  tab.click("Cabins")
  tiles = tab.texts(css(".mine li > button"))
  described = List.filled_by(tiles.size, i => {
    "{tiles[i]}, {tab.count(css(".mine li:nth-child({i + 1}) .earned"))} stars"
  })

  tab.click("Close")
  described
}

// Stores this many cabins called "Tea", as another tab might.
pub fn store_cabins(tab: BrowserTab, count: Int, drawing: Str = corridor, par: Size = 1) {
  var filled = Shelf()
  for i in 0..count { filled.save("id{i}", "Tea", made_level("", drawing, par)) }
  tab.store(:local, "cabins", json.encode(filled))
}

pub fn stored_names(tab: BrowserTab) -> List<Text> {
  json.decode<Shelf>(tab.stored(:local, "cabins") else "").cabins.map((_, cabin) => cabin.name)
}

// `number` counts from 1.
pub fn play_saved(tab: BrowserTab, number: Int) {
  tab.click("Cabins")
  tab.click(css(".mine li:nth-child({number}) > button"))
  wait_for_check()
}

pub fn rename_saved(tab: BrowserTab, from: Str, to: Str) {
  tab.click("Cabins")
  tab.click("Rename {from}")
  tab.type("New name", to)
  tab.press("enter")
  tab.click("Close")
}

pub fn delete_saved(tab: BrowserTab, name: Str) {
  tab.click("Cabins")
  tab.click("Delete {name}")
  tab.click(css(".confirm button", text: "Delete"))
  tab.click("Close")
}

pub fn has_toast(tab: BrowserTab, words: Str) -> Bool {
  tab.count(css(".toast"), showing: words) > 0
}

// The copied link, from its path on.
pub fn copy_address(tab: BrowserTab) -> Text {
  tab.click("Copy link")
  copied = tab.copied() else ""
  expect copied.starts_with("http") and has_toast(tab, "Link copied.")
  "/#{copied.cut_text("/#").1 else ""}"
}

pub fn open_fresh(address: Str) -> BrowserTab {
  tab = open_tab(address, browser: "friend")
  tab.set_frame_rate(5)
  wait_for_check()
  tab
}

pub fn address_for(name: Str, drawing: Str) -> Text { "/#{link.fragment_for(name, drawing)}" }

// The drawing of the cabin in play, as its link has it.
pub fn drawing_in_play(tab: BrowserTab) -> Text {
  (_, drawing) = link.unpack(copy_address(tab)[2..]) else panic("the page reads its own links")
  drawing
}
