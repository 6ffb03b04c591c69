// What keeps a drawing from being a cabin.
import ./drawing { Drawing, most_columns, most_rows }
import ./legend { Thing }
import ./grid { Direction, Square }

const most_food = 12
const most_vents = 4

pub type Fault =
  | unknown_symbol(symbol: Char, square: Square)
  | too_wide(columns: Int)
  | too_tall(rows: Int)
  | no_ring
  | many_rings(count: Int)
  | no_food
  | much_food(count: Int)
  | no_filter
  | many_vents(count: Int)
  | leak(square: Square)

// The rules for a cabin. The claims here spell out its numbers and symbols, so that they share no
// slip with the code or the legend.
pub spec fn is_cabin(drawing: Drawing) -> Bool {
  symbols = drawing.symbols.values()
  symbols.count(symbol => symbol == '@') == 1
    and 1 <= symbols.count(symbol => symbol is '*' | 'o') <= 12
    and symbols.count(symbol => symbol is 'V' | 'F') <= 4
    and symbols.has('F')
    and every square, symbol in drawing.symbols {
      symbol is '#' | '.' | '=' | 'V' | 'F' | '*' | 'o' | '@'
        and square.x < 13
        and square.y < 9
        and not is_leak(square, drawing)
    }
}

spec fn is_leak(square: Square, drawing: Drawing) -> Bool {
  drawing.at(square) is not '#' | ' '
    and any way: Direction { drawing.at(square.toward(way)) == ' ' }
}

pub fn faults_of(drawing: Drawing) -> List<Fault> {
  claim result.is_empty() == is_cabin(drawing)

  // These come alone, since the other faults may only follow from them.
  if unknown_squares(drawing).first() is some(square) {
    return [:unknown_symbol(drawing.at(square), square)]
  }

  if drawing.width() > most_columns { return [:too_wide(drawing.width())] }
  if drawing.height() > most_rows { return [:too_tall(drawing.height())] }

  rings = count_of(:ring, drawing)
  food = count_of(:crumb, drawing) + count_of(:droplet, drawing)
  filters = count_of(:filter, drawing)
  vents = count_of(:fan, drawing) + filters
  spec symbols = drawing.symbols.values()
  prove rings == symbols.count(symbol => symbol == '@')
  prove food == symbols.count(symbol => symbol is '*' | 'o')
  prove vents == symbols.count(symbol => symbol is 'V' | 'F')
  prove (filters > 0) == symbols.has('F')
  var faults = List<Fault>()
  if rings == 0 { faults.push(:no_ring) }
  if rings > 1 { faults.push(:many_rings(rings)) }
  if food == 0 { faults.push(:no_food) }
  if food > most_food { faults.push(:much_food(food)) }
  if filters == 0 { faults.push(:no_filter) }
  if vents > most_vents { faults.push(:many_vents(vents)) }
  if leaks(drawing).first() is some(square) {
    prove is_leak(square, drawing) and drawing.symbols.has(square)
    faults.push(:leak(square))
  }

  faults
}

fn count_of(thing: Thing, drawing: Drawing) -> Int {
  drawing.symbols.values().count(symbol => symbol == thing.symbol)
}

pub fn unknown_squares(drawing: Drawing) -> List<Square> {
  claim every square: Square {
    result.has(square)
      == (drawing.at(square) is not '#' | '.' | '=' | 'V' | 'F' | '*' | 'o' | '@' | ' ')
  }

  drawing.squares().filter(square => Thing.of(drawing.at(square)) is none)
}

// The squares that need a wall between them and the outside.
pub fn leaks(drawing: Drawing) -> List<Square> {
  claim every square: Square { result.has(square) == is_leak(square, drawing) }

  drawing.squares().filter(square => {
    drawing.at(square) != Thing.wall.symbol
      and square.neighbors().any(next => drawing.at(next) == Thing.outside.symbol)
  })
}

pub fn Fault.words(self) -> Text {
  match self {
    :unknown_symbol(symbol, square) =>
      "{square.words()} has “{symbol}”, which isn't one of the symbols."
    :too_wide(columns) => "It's {columns} squares wide, and the most is {most_columns}."
    :too_tall(rows) => "It's {rows} squares tall, and the most is {most_rows}."
    :no_ring => "It needs the ring."
    :many_rings(count) => "It has {count} rings, and needs just one."
    :no_food => "It needs a crumb or a droplet."
    :much_food(count) => "It has {count} pieces of food, and the most is {most_food}."
    :no_filter => "It needs a filter."
    :many_vents(count) => "It has {count} vents, and the most is {most_vents}."
    :leak(square) => "{square.words()} is open to the outside, and needs walling in."
  }
}
