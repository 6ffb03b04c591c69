// What can be on a square of a drawing, and the symbol that it's written with.

// The Workshop has a brush for each, in this order.
pub table Thing | symbol: Char | label: Str {
  wall          | '#'          | "Wall"
  floor         | '.'          | "Floor"
  hatch         | '='          | "Hatch"
  fan           | 'V'          | "Fan"
  filter        | 'F'          | "Filter"
  crumb         | '*'          | "Crumb"
  droplet       | 'o'          | "Droplet"
  ring          | '@'          | "Ring"
  outside       | ' '          | "Outside"
}

pub fn Thing.of(symbol: Char) -> Thing? { Thing.all.first_where(thing => thing.symbol == symbol) }
