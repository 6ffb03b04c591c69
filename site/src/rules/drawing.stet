// A cabin as it's being made. Unlike a plan, it holds whatever has been typed, right or wrong.
import ./grid { Square }
import ./legend { Thing }
import ./scene { Scene }

pub const most_columns = 13
pub const most_rows = 9

// A square that's left out is outside, and so is all that lies past the drawing's edge.
pub type Drawing { pub readonly symbols: Map<Square, Char> = Map() }
  claim every _, symbol in @symbols { symbol != ' ' }

// Text is often pasted with an indent, so a margin is dropped if the cabin wouldn't fit with it.
pub fn Drawing.of(text: Str) -> Drawing {
  var typed = Drawing {}
  for y, row in text.lines() {
    var x = 0
    for symbol in row.chars {
      typed.put(Square { x, y }, symbol)
      x += 1
    }
  }

  typed.moved(
    if typed.width() > most_columns { typed.left_margin() } else { 0 },
    if typed.height() > most_rows { typed.top_margin() } else { 0 },
  )
}

pub fn Drawing.at(self, square: Square) -> Char { @symbols.get(square) else ' ' }

pub fn Drawing.put(edit self, square: Square, symbol: Char) {
  claim every other: Square {
    @at(other) == if other == square { symbol } else { (old self).at(other) }
  }

  if symbol == ' ' { @symbols.swap_remove(square) } else { @symbols[square] = symbol }
}

// Paints each square of the grid that a pointer crosses on its way between two squares.
pub fn Drawing.paint(edit self, from: Square, to: Square, brush: Thing) {
  claim every square: Square {
    @at(square) == (old self).at(square) or (is_on_grid(square) and @at(square) == brush.symbol)
  }

  steps = max(max((to.x - from.x).abs(), (to.y - from.y).abs()), 1)
  for step in 0..=steps {
    square = Square {
      x: part_way(from.x, to.x, step, steps),
      y: part_way(from.y, to.y, step, steps),
    }

    if is_on_grid(square) { @put(square, brush.symbol) }
  }
}

// To the nearest square.
fn part_way(from: Int, to: Int, step: Int, steps: Int) -> Int {
  from + (2 * (to - from) * step + steps).floor_div(2 * steps)
}

// What there is to show, which leaves out any unknown symbols and whatever is off the grid.
pub fn Drawing.scene(self) -> Scene {
  symbols = @symbols.filter((square, symbol) => is_on_grid(square) and Thing.of(symbol) is not none)
  Scene.from_text(Drawing { symbols }.text())
}

pub fn Drawing.width(self) -> Int {
  claim every square, _ in @symbols { square.x < result }
  claim result == 0 or any square, _ in @symbols { square.x == result - 1 }

  @symbols.keys().map(square => square.x + 1).max() else 0
}

pub fn Drawing.height(self) -> Int {
  claim every square, _ in @symbols { square.y < result }
  claim result == 0 or any square, _ in @symbols { square.y == result - 1 }

  @symbols.keys().map(square => square.y + 1).max() else 0
}

fn Drawing.left_margin(self) -> Int { @symbols.map((square, _) => square.x).min() else 0 }

fn Drawing.top_margin(self) -> Int { @symbols.map((square, _) => square.y).min() else 0 }

fn Drawing.moved(self, left: Int, up: Int) -> Drawing {
  var moved = Drawing {}
  for square, symbol in @symbols {
    moved.put(Square { x: square.x - left, y: square.y - up }, symbol)
  }

  moved
}

// The cabin alone, as it's played, saved and sent.
pub fn Drawing.without_margins(self) -> Drawing { @moved(@left_margin(), @top_margin()) }

// Flipped left to right.
pub fn Drawing.mirrored(self) -> Drawing {
  claim every from: Square {
    every to: Square {
      if to.y == from.y and from.x + to.x == @width() - 1 { result.at(to) == @at(from) }
    }
  }

  last_column = @width() - 1
  var image = Drawing {}
  for square, symbol in @symbols {
    image.put(Square { x: last_column - square.x, y: square.y }, symbol)
  }

  image
}

// The squares that aren't outside, in reading order.
pub fn Drawing.squares(self) -> List<Square> {
  claim every square: Square { result.has(square) == @symbols.has(square) }

  @symbols.keys().sorted_by(square => (square.y, square.x))
}

// A row to a line, with no spaces at the ends of the lines.
pub fn Drawing.text(self) -> Text {
  var text = "", x = 0, y = 0
  for square in @squares() {
    if square.y > y { x = 0 }
    text.add("\n".repeat(square.y - y) + " ".repeat(square.x - x))
    text.push_char(@at(square))
    x = square.x + 1
    y = square.y
  }

  text
}

// Whether the square is one of those that the largest cabin would cover.
pub fn is_on_grid(square: Square) -> Bool {
  0 <= square.x < most_columns and 0 <= square.y < most_rows
}
