import ./levels { levels }

test "each of the fifteen cabins is written as it was read" {
  text = levels[each(0..levels.size)].drawing
  expect Drawing.of(text).text() == text
}

test "whatever is painted can be copied as text and pasted back" (strokes: List<(u8, u8, Thing)>) {
  var drawing = Drawing {}
  for (x, y, brush) in strokes { drawing.put(Square { x: x % 13, y: y % 9 }, brush.symbol) }
  expect Drawing.of(drawing.text()) == drawing
}

test "line endings, and spaces and blank lines at the ends, aren't part of a drawing" {
  expect Drawing.of("##{" ".repeat(20)}\r\n#.\r\n{"\n".repeat(20)}").text() == "##\n#."
}

test "a margin stays unless the cabin wouldn't fit with it" {
  expect Drawing.of("\n  ##\n   #").text() == "\n  ##\n   #"
  expect Drawing.of("\n  ##\n   #").without_margins().text() == "##\n #"
  expect Drawing.of("   #############\n    #").text() == "#############\n #"
  expect Drawing.of("\n" + " #\n".repeat(9)).text() == " #\n".repeat(8) + " #"
}

test "painting keeps what was mistyped, and a character of several bytes takes one square" {
  var drawing = Drawing.of("é#x")
  drawing.put(Square { x: 1, y: 0 }, Thing.outside.symbol)
  drawing.put(Square { x: 3, y: 2 }, Thing.ring.symbol)
  expect drawing.text() == "é x\n\n   @"
}

test "a quick stroke leaves no gaps, and paints nothing off the grid" {
  var drawing = Drawing {}
  drawing.paint(Square { x: -3, y: 0 }, Square { x: 20, y: 0 }, :wall)
  drawing.paint(Square { x: 6, y: 3 }, Square { x: 0, y: 1 }, :floor)
  expect drawing.text() == "#############\n..\n  ...\n     .."
}

test "a mirror image keeps the outside that a short row leaves" {
  expect Drawing.of("#######\n#F.*.@#\n#..####\n####").mirrored().text()
    == "#######\n#@.*.F#\n####..#\n   ####"
}

test "mirroring twice gives back a drawing that has no margin" (strokes: List<(u8, u8, Thing)>) {
  var drawing = Drawing {}
  for (x, y, brush) in strokes { drawing.put(Square { x: x % 13, y: y % 9 }, brush.symbol) }
  cabin = drawing.without_margins()
  expect Drawing.of(cabin.mirrored().text()).mirrored().text() == cabin.text()
}
