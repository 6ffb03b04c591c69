// Saving cabins and stars from two tabs, in a browser whose storage is sometimes full.
import json
import random
import test_tabs { BrowserTab, css }
import ./pages {
  address_for, corridor, finish_burst, has_toast, long_corridor, open_cabin, open_game,
  open_workshop, paste_over, play_saved, press_keys, save_new, saved_cabins, store_cabins,
  stored_names, total_stars, wait_for_check,
}
import ./rules/made { made_level }
import ./rules/progress { Progress }
import ./rules/shelf { Shelf }

with test_tabs

// A small window is quicker to draw.
fn open_small() -> BrowserTab {
  tab = open_game()
  tab.resize(700, 560)
  tab.set_frame_rate(1)
  tab
}

fn follow_link(tab: BrowserTab, name: Str) {
  tab.visit(address_for(name, corridor))
  wait_for_check()
}

fn win(tab: BrowserTab, title: Str, keys: Str) {
  open_cabin(tab, title)
  press_keys(tab, keys)
}

test "two tabs keep each other's cabins and wins" {
  (first, second) = (open_game(), open_game())
  save_new(first, "Tea", corridor)
  first.click("Play")
  save_new(second, "Toast", long_corridor)
  second.click("Play")
  for tab in [second, first, second] { tab.press("1") }
  expect saved_cabins(first) == ["Tea Par 1, 3 stars", "Toast Par 2, 3 stars"]
}

test "two tabs that play at once each keep the other's wins, and the better result stands" {
  (first, second) = (open_game(), open_game())
  open_cabin(first, "3. Round the table")
  open_cabin(second, "3. Round the table")
  press_keys(first, "21")
  press_keys(second, "1221")
  first.press("2")
  second.press("2")
  open_cabin(second, "1. Good morning")
  press_keys(second, "11")
  finish_burst()
  expect first.stored(:local, "progress") == `{"best":{"Round the table":3,"Good morning":2}}`
  first.click("Cabins")
  expect first.texts(css(".cabins header p")) == ["6 of 45 stars"]
}

test "a save keeps what another tab stored while this one was frozen" {
  tab = open_game()
  var missed = Shelf()
  missed.save("other", "Tea", made_level("", corridor, 1))
  tab.store(:local, "cabins", json.encode(missed), is_heard: false)
  tab.store(:local, "progress", `{"best":{"Mind the ring":3}}`, is_heard: false)
  press_keys(tab, "11")
  expect tab.stored(:local, "progress") == `{"best":{"Mind the ring":3,"Good morning":2}}`
  save_new(tab, "Toast", corridor)
  expect stored_names(tab) == ["Tea", "Toast"]
}

test "a cabin that couldn't be saved is saved by the next try, beside another tab's" {
  set_time_limit(120s)
  first = open_small()
  first.set_storage_full(true)
  follow_link(first, "Gift")
  first.click("Save")
  expect has_toast(first, "wouldn't save")
  first.set_storage_full(false)
  second = open_small()
  save_new(second, "Other", corridor)
  first.click("Save")
  expect has_toast(first, "Saved “Gift”") and first.is_disabled("Saved")
  for tab in [first, second] {
    expect saved_cabins(tab) == ["Other Par 1, 0 stars", "Gift Par 1, 0 stars"]
    tab.reload()
    expect saved_cabins(tab) == ["Other Par 1, 0 stars", "Gift Par 1, 0 stars"]
  }
}

test "stars that couldn't be saved are saved with the next win, beside another tab's" {
  set_time_limit(120s)
  first = open_small()
  first.set_storage_full(true)
  win(first, "1. Good morning", "11")
  expect first.stored(:local, "progress") is none and total_stars(first) == "3 of 45 stars"
  first.set_storage_full(false)
  win(open_small(), "2. Mind the ring", "211")
  win(first, "3. Round the table", "212")
  first.reload()
  expect total_stars(first) == "9 of 45 stars"
}

test "two new cabins that were made from the draft that the tabs share are both kept" {
  set_time_limit(120s)
  (first, second) = (open_small(), open_small())
  open_workshop(first)
  paste_over(first, corridor)
  open_workshop(second)
  for (tab, name, is_full) in [(first, "Gift", true), (second, "Other", false)] {
    tab.set_storage_full(is_full)
    tab.type("Name", name)
    wait_for_check()
    tab.click("Save")
  }

  first.click("Save changes")
  expect saved_cabins(second) == ["Other Par 1, 0 stars", "Gift Par 1, 0 stars"]
}

// Leaves "Gift" unsaved in a browser that has room again, and whose other tab has filled My cabins.
fn with_gift_left_over() -> BrowserTab {
  tab = open_game()
  store_cabins(tab, 29)
  tab.set_storage_full(true)
  save_new(tab, "Gift", corridor)
  tab.set_storage_full(false)
  store_cabins(tab, 30)
  tab
}

test "an unsaved cabin that another tab left no room for is refused, until one is deleted" {
  set_time_limit(120s)
  tab = with_gift_left_over()
  tab.click("Save")
  expect has_toast(tab, "Delete one to save this.")
    and stored_names(tab) == List<Text>.filled(30, "Tea")
  tab.click("Cabins")
  tab.press_in(css(".mine li:first-child .upkeep button", text: "Delete"), "enter")
  tab.press_in(css(".confirm button", text: "Delete"), "enter")
  expect stored_names(tab) == List<Text>.filled(29, "Tea") + ["Gift"]
  expect not has_toast(tab, "wasn't saved") and tab.count(css(".mine .alert")) == 0
}

test "a save that has to leave that cabin out says so" {
  set_time_limit(120s)
  tab = with_gift_left_over()
  play_saved(tab, 1)
  tab.press("1")
  expect has_toast(tab, "room for only 30 cabins, so “Gift” wasn't saved.")
  expect stored_names(tab) == List<Text>.filled(30, "Tea")
    and saved_cabins(tab)[0] == "Tea Par 1, 3 stars"
}

// Which tab acts, and whether storage is full then. Each round leaves a change unsaved in one tab,
// has the other act, and ends with a save that can work.
fn draw_turns(edit rng: random.Rng, rounds: Int) -> List<(Int, Bool)> {
  var turns = List<(Int, Bool)>()
  for _ in 0..rounds {
    who = rng.below(2)
    turns.extend([(who, true), (1 - who, rng.below(3) == 0), (rng.below(2), false)])
  }

  turns
}

// The names of one tab's cabins, and whether each has been won.
type Own = Map<Text, Bool>

// Does one thing to the tab's own cabins. Any cabin that it makes or renames is called `name`.
// It uses the keyboard, since messages pile up over the buttons.
fn change_own(tab: BrowserTab, edit own: Own, name: Text, edit rng: random.Rng) {
  deed = rng.below(if own.is_empty() { 2 } else { 5 })
  if deed == 0 {
    follow_link(tab, name)
    tab.press_in("Save", "enter")
    own[name] = false
    return
  }

  if deed == 1 {
    // The tabs share the draft, so this goes on from whatever the other left there.
    open_workshop(tab)
    tab.type("Name", name)
    wait_for_check()
    tab.press_in(if tab.is_visible("Save as new") { "Save as new" } else { "Save" }, "enter")
    own[name] = false
    return
  }

  chosen = own.keys()[rng.below(own.size)]
  tab.press_in("Cabins", "enter")
  if deed == 2 {
    tab.press_in(css(".mine li > button", showing: chosen), "enter")
    wait_for_check()
    tab.press("1")
    own[chosen] = true
    return
  }

  was_won = own.swap_remove(chosen) else panic("it was chosen from these")
  if deed == 3 {
    tab.press_in("Rename {chosen}", "enter")
    tab.type("New name", name)
    tab.press("enter")
    own[name] = was_won
  } else {
    tab.press_in("Delete {chosen}", "enter")
    tab.press_in(css(".confirm button", text: "Delete"), "enter")
  }

  tab.press_in("Close", "enter")
}

fn as_tiles(owns: [Own]) -> List<Text> {
  owns
    .flat_map(own => own.map((name, is_won) => "{name} Par 1, {if is_won { 3 } else { 0 }} stars"))
    .sorted()
}

fn stored_tiles(tab: BrowserTab) -> List<Text> {
  shelf = tab.stored(:local, "cabins").map(text => json.decode<Shelf>(text)) else Shelf()
  shelf.cabins.map((_, cabin) => "{cabin.name} Par {cabin.par}, {cabin.stars()} stars").sorted()
}

test "whenever storage fills or is freed, a save that can work keeps both tabs' cabins" {
  set_time_limit(120s)
  var rng = random.new(each(0..3))
  tabs = [open_small(), open_small()]
  open_workshop(tabs[0])
  tabs[0].type("As text", corridor)
  var wanted = [Own(), Own()], kept = [Own(), Own()]
  for step, (who, is_full) in draw_turns(edit rng, 3) {
    tabs[who].set_storage_full(is_full)
    change_own(tabs[who], edit wanted[who], "C{step}", edit rng)
    if not is_full { kept[who] = wanted[who] }
    expect stored_tiles(tabs[who]) == as_tiles(kept)
  }

  for who in 0..2 {
    expect saved_cabins(tabs[who]).sorted() == as_tiles([wanted[who], kept[1 - who]])
  }
}

// A cabin's place, its title, the keys that win it, and the stars that they earn.
const wins: List<(Int, Text, Text, Int)> = [
  (0, "1. Good morning", "11", 3),
  (1, "2. Mind the ring", "211", 3),
  (2, "3. Round the table", "212", 3),
  (2, "3. Round the table", "12212", 1),
]

fn best_of(ours: [Int], theirs: [Int]) -> List<Int> {
  List.filled_by(ours.size, i => max(ours[i], theirs[i]))
}

test "whenever storage fills or is freed, a win that can be saved keeps both tabs' best stars" {
  set_time_limit(120s)
  var rng = random.new(each(0..3))
  tabs = [open_small(), open_small()]
  var earned = List.filled(2, List.filled(3, 0)), kept = List.filled(3, 0)
  for (who, is_full) in draw_turns(edit rng, 2) {
    (place, title, keys, stars) = wins[rng.below(wins.size)]
    tabs[who].set_storage_full(is_full)
    win(tabs[who], title, keys)
    earned[who][place] = max(earned[who][place], stars)
    if not is_full { kept = best_of(kept, earned[who]) }
    stored = tabs[who].stored(:local, "progress").map(text => json.decode<Progress>(text))
    expect (stored?.total_stars() else 0) == kept.sum()
  }

  for who in 0..2 {
    expect total_stars(tabs[who]) == "{best_of(kept, earned[who]).sum()} of 45 stars"
  }
}
