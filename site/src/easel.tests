import random
import test_tabs { BrowserTab, css, wait }
import ./pages {
  color_on, corridor, drawn_rows, open_draft, open_game, open_workshop, paint_square, paste_over,
  point_at_square, verdict, wait_for_frame,
}
import ./rules/drawing { Drawing }
import ./rules/grid { Direction, Square }

with test_tabs

fn open_empty_draft() -> BrowserTab {
  tab = open_game()
  open_workshop(tab)
  tab.type("As text", "")
  expect tab.value("As text") == ""
  tab
}

fn row(tab: BrowserTab, number: Int) -> Text { tab.value("As text").lines()[number - 1] }

test "each brush paints its own thing, in place of what was there, and the canvas shows it" {
  tab = open_draft("#############\n#ooooooooooo#\n#############")
  for i, brush in [
    "Wall", "Floor", "Hatch", "Fan", "Filter", "Crumb", "Droplet", "Ring", "Outside",
  ] {
    paint_square(tab, brush, 2, i + 2)
  }

  wait_for_frame()
  expect row(tab, 2) == "##.=VF*o@ oo#" and drawn_rows(tab, 13, 3) == [".....*o@.oo"]
}

test "a drag is one stroke for Undo, and one that changes nothing is none" {
  tab = open_game()
  open_workshop(tab)
  paint_square(tab, "Wall", 1, 2)
  expect tab.is_disabled("Undo")
  paint_square(tab, "Crumb", 3, 3)
  tab.click("Wall")
  point_at_square(tab, 13, 1.0, 4.0)
  tab.pointer_down()
  for x in [2.0, 6.0] { point_at_square(tab, 13, x, 4.0) }
  tab.pointer_up()
  point_at_square(tab, 13, 9.0, 4.0)
  expect row(tab, 5) == "#######.....#"
  tab.click("Undo")
  expect row(tab, 5) == "#...........#" and row(tab, 3) == "#.*.........#"
  tab.click("Undo")
  expect row(tab, 3) == "#...........#" and tab.is_disabled("Undo")
}

test "on a phone a finger paints down the grid without scrolling, and two don't join up" {
  tab = open_game()
  tab.resize(390, 600)
  open_workshop(tab)
  (board, side) = (css("#board"), tab.bounding_box(css("#board")).width / 13.0)
  tab.finger_down(board, 3.5 * side, 7.5 * side)
  tab.finger_move(board, 3.5 * side, 2.5 * side)
  tab.finger_down(board, 9.5 * side, 2.5 * side, finger: 2)
  tab.finger_up()
  tab.finger_up(finger: 2)
  expect row(tab, 3) == "#..#.....#..#" and row(tab, 7) == "#..#........#"
}

test "a cabin can be painted by the keys alone" {
  tab = open_draft("#######\n#.....#\n#######")
  tab.focus(css(".easel"))
  for key in ["5", "space", "right", "right", "6", "enter", "right", "7", "space", "z"] {
    tab.press(key)
  }

  for key in ["right", "up", "up", "down", "8", "space"] { tab.press(key) }
  expect tab.value("As text") == corridor and verdict(tab) == "Par 1"
  expect tab.has_text(css(".easel"), "Row 2, column 6: Ring")
}

test "a digit or a z that's typed in the text is only text" {
  tab = open_empty_draft()
  tab.type("As text", "2z")
  expect tab.value("As text") == "2z" and tab.attribute("Wall", "aria-pressed") == "true"
}

test "Undo takes back a paste, and brings back a draft that a fresh start replaced" {
  tab = open_draft(corridor)
  tab.paste("As text", "x")
  tab.click("An empty hull")
  tab.click("Undo")
  expect tab.value("As text") == corridor + "x"
  tab.click("Undo")
  expect tab.value("As text") == corridor and verdict(tab) == "Par 1"
}

test "painting goes on during a check, and the answer is about the last stroke" {
  tab = open_draft(corridor)
  wait(each(0ms, 155ms))
  expect tab.is_visible("Checking…")
  paint_square(tab, "Wall", 2, 3)
  expect row(tab, 2) == "#F#*.@#" and verdict(tab) == "No win in 7 bursts or fewer"
}

test "a leak and an unknown symbol are marked in red" {
  tab = open_draft("##.####\n#F.*x@#\n#######")
  wait_for_frame()
  expect [(2.5, 0.07), (4.5, 1.07), (2.5, 1.07)].map(((x, y)) => color_on(tab, 13, x, y).r > 240)
    == [true, true, false]
}

test "two tabs share the draft, and Undo in one can't erase the other's stroke" {
  (first, second) = (open_draft(corridor), open_game())
  open_workshop(second)
  paint_square(second, "Droplet", 2, 3)
  expect verdict(first) == "Par 1" and row(first, 2) == "#Fo*.@#" and first.is_disabled("Undo")
}

// The cabin moves to fit the grid once its stray walls have gone.
const too_wide = " #############\n##F.*......@.#\n #...........#\n #############"
const seven_by_nine = "#######\n#F.*.@#\n{"#.....#\n".repeat(6)}#######"

test "a click that erases a stray wall erases no other, though the mouse moves a pixel" {
  tab = open_draft(too_wide)
  tab.click("Outside")
  point_at_square(tab, 13, 0.0, 1.0)
  tab.pointer_down()
  point_at_square(tab, 13, 0.03, 1.0)
  tab.pointer_up()
  expect tab.value("As text") == too_wide.replace("##F", " #F") and verdict(tab) == "Par 1"
  tab.click("Undo")
  expect tab.value("As text") == too_wide
}

test "a drag that erases a stray row leaves the row below it" {
  tab = open_draft("###\n{seven_by_nine}")
  tab.click("Outside")
  point_at_square(tab, 13, 0.0, 0.0)
  tab.pointer_down()
  for x in 1..5 { point_at_square(tab, 13, F64(x), 0.0) }
  tab.pointer_up()
  expect tab.value("As text") == "\n{seven_by_nine}" and verdict(tab) == "Par 1"
}

test "any stroke paints just the squares that it crosses, as they were shown when it began" {
  set_time_limit(120s)
  var rng = random.new(1)
  tab = open_empty_draft()
  tab.set_frame_rate(1)
  tab.click("Outside")
  for (columns, rows) in [(12, 8), (13, 8), (12, 9), (13, 9), (15, 11)] {
    // A block of floor, with a stray wall at its top left corner.
    text = "#\n" + " {".".repeat(columns)}\n".repeat(rows)
    paste_over(tab, text)
    var expected = Drawing.of(text), square = Square { x: 0, y: 0 }
    for step in 0..7 {
      point_at_square(tab, 13, F64(square.x), F64(square.y))
      if step == 0 { tab.pointer_down() }
      expected.put(square, ' ')
      next = square.toward(Direction.all[rng.below(4)])
      square = Square { x: next.x.abs(), y: next.y.abs() }
    }

    tab.pointer_up()
    expect tab.value("As text") == expected.text()
  }
}

test "the picture holds still until the stroke ends" {
  tab = open_draft(too_wide)
  tab.click("Outside")
  point_at_square(tab, 13, 0.0, 1.0)
  tab.pointer_down()
  expect verdict(tab) == "Par 1" and drawn_rows(tab, 13, 3) == ["...*......@"]
  tab.pointer_up()
  wait_for_frame()
  expect drawn_rows(tab, 13, 3) == ["..*......@."]
}

test "the grid holds still during a stroke that the browser won't save, which it then says" {
  tab = open_draft(corridor)
  tab.resize(1120, 600)
  tab.set_storage_full(true)
  point_at_square(tab, 13, 3.0, 4.0)
  place = tab.bounding_box(css("#board"))
  tab.pointer_down()
  expect tab.bounding_box(css("#board")) == place
  tab.pointer_up()
  expect tab.has_text(css(".workshop .alert"), "won't save your draft")
}

test "Space that's held down erases only the stray wall" {
  tab = open_draft(too_wide)
  for key in ["9", "left"] { tab.press_in(css(".easel"), key) }
  tab.key_down("space")
  tab.key_repeat("space")
  tab.key_up("space")
  expect tab.value("As text") == too_wide.replace("##F", " #F")
}

test "a stroke doesn't paint back what Undo took away in the middle of it" {
  tab = open_draft(corridor)
  tab.click("Crumb")
  point_at_square(tab, 13, 1.0, 4.0)
  tab.pointer_down()
  point_at_square(tab, 13, 3.0, 4.0)
  tab.press("z")
  point_at_square(tab, 13, 4.0, 4.0)
  tab.pointer_up()
  expect tab.value("As text") == "{corridor}\n\n   **"
}
