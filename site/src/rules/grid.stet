// The squares that a cabin is made of, and the four ways to step between them.

// The order of the rows settles ties: of two equally good ways to go, the earlier one is taken.
pub table Direction | dx: Int | dy: Int {
  up                | 0       | -1
  right             | 1       | 0
  down              | 0       | 1
  left              | -1      | 0
}

claim Int(Direction.up) < Int(Direction.right) < Int(Direction.down) < Int(Direction.left)

// x counts from the left, and y from the top.
pub data Square { x: Int, y: Int }

// `to` is the next square this way. Unlike `toward`, this can't overflow, which suits a claim.
pub spec fn is_step(from: Square, way: Direction, to: Square) -> Bool {
  to.x == from.x + way.dx and to.y == from.y + way.dy
}

pub fn Square.toward(self, direction: Direction) -> Square {
  claim (result.x - @x, result.y - @y) == match direction {
    :up => (0, -1)
    :right => (1, 0)
    :down => (0, 1)
    :left => (-1, 0)
  }

  Square { x: @x + direction.dx, y: @y + direction.dy }
}

// Whether two squares share a side. Corners don't count.
pub fn Square.touches(self, other: Square) -> Bool {
  claim result == ((@x - other.x).abs() + (@y - other.y).abs() == 1)

  (@x == other.x and differ_by_one(@y, other.y)) or (@y == other.y and differ_by_one(@x, other.x))
}

fn differ_by_one(a: Int, b: Int) -> Bool { a != b and min(a, b) + 1 == max(a, b) }

// Reading order: by rows from the top, and within a row from the left.
pub spec fn reads_before(a: Square, b: Square) -> Bool { a.y < b.y or (a.y == b.y and a.x < b.x) }

pub fn Square.neighbors(self) -> List<Square> {
  claim every other: Square { result.has(other) == other.touches(self) }

  [@toward(:up), @toward(:right), @toward(:down), @toward(:left)]
}

// A player counts rows and columns from 1.
pub fn Square.words(self) -> Text { "Row {@y + 1}, column {@x + 1}" }
