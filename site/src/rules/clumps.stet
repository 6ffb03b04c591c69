// How rigid clumps are pulled along, and where they wedge.
import ./air { Air }
import ./cabin { Cabin }
import ./grid { Direction, Square }
import ./piece { Piece, is_sound }

// Air can't pass through a clump, though it slips past loose pieces.
pub fn air_toward(vent: Square, cabin: Cabin, pieces: [Piece]) -> Air {
  claim result.vent == vent and is_open_but_for_clumps(result, cabin, pieces)

  var open = cabin.floor
  for piece in pieces {
    if piece.state is :clumped(_) { open.swap_remove(piece.square) }
  }

  Air(open, vent)
}

pub spec fn is_open_but_for_clumps(air: Air, cabin: Cabin, pieces: [Piece]) -> Bool {
  every square: Square {
    air.open.has(square)
      == (cabin.floor.has(square)
        and not any piece in pieces { piece.state is :clumped(_) and piece.square == square })
  }
}

// Pieces that were in one clump have all moved alike, and are still in one clump or one filter.
pub spec fn keeps_shapes(before: [Piece], after: [Piece]) -> Bool {
  every i, a in before {
    every j, b in before {
      if a.state is :clumped(_) and a.state == b.state {
        after[i].state != :loose
          and after[i].state == after[j].state
          and after[i].square.x - after[j].square.x == a.square.x - b.square.x
          and after[i].square.y - after[j].square.y == a.square.y - b.square.y
      }
    }
  }
}

// On this side of one of the clump's pieces, there's air that's so many steps from the vent.
spec fn has_air(clump: Int, way: Direction, steps: Int, pieces: [Piece], air: Air) -> Bool {
  opaque
  any piece in pieces {
    piece.state == :clumped(clump) and air.distance(piece.square.toward(way)) == steps
  }
}

// Of all the air beside the clump, some that's nearest the vent lies this way.
pub spec fn is_pulled(clump: Int, way: Direction, pieces: [Piece], air: Air) -> Bool {
  nearest_air(clump, pieces, air) is some(nearest) and has_air(clump, way, nearest, pieces, air)
}

spec fn hits_wall(clump: Int, way: Direction, cabin: Cabin, pieces: [Piece]) -> Bool {
  opaque
  any piece in pieces {
    piece.state == :clumped(clump) and not cabin.floor.has(piece.square.toward(way))
  }
}

// The air pulls the clump, but only into walls.
pub spec fn is_wedged(clump: Int, cabin: Cabin, pieces: [Piece], air: Air) -> Bool {
  (any way: Direction { is_pulled(clump, way, pieces, air) }) and every way: Direction {
    if is_pulled(clump, way, pieces, air) { hits_wall(clump, way, cabin, pieces) }
  }
}

// Moves each clump one square the way that it's pulled, if its whole shape fits there.
pub fn haul(cabin: Cabin, pieces: [Piece], air: Air) -> List<Piece> {
  proved require is_sound(cabin, pieces)
  claim result.size == pieces.size and is_sound(cabin, result) and keeps_shapes(pieces, result)
  claim every i, piece in pieces { result[i] == Piece { ..piece, square: result[i].square } }
  claim every i, piece in pieces { piece.state is :clumped(_) or result[i] == piece }

  var moved: List<Piece> = pieces
  for clump in turn_order(pieces, air) {
    invariant moved.size == pieces.size and is_sound(cabin, moved) and keeps_shapes(pieces, moved)
    invariant every i, piece in pieces { moved[i] == Piece { ..piece, square: moved[i].square } }
    invariant every i, piece in pieces { piece.state is :clumped(_) or moved[i] == piece }

    if pulls(clump, pieces, air).first_where(way => fits(clump, way, cabin, moved)) is some(way) {
      moved = shifted(clump, way, moved)
    }
  }

  moved
}

// The clumps that the air pulls only into walls.
pub fn wedged(cabin: Cabin, pieces: [Piece], air: Air) -> List<Int> {
  claim every clump: Int { result.has(clump) == is_wedged(clump, cabin, pieces, air) }
  claim result.all_distinct(clump => clump)

  turn_order(pieces, air).filter(clump => is_pulled_into_walls(clump, cabin, pieces, air))
}

fn is_pulled_into_walls(clump: Int, cabin: Cabin, pieces: [Piece], air: Air) -> Bool {
  claim result == every way: Direction {
    if is_pulled(clump, way, pieces, air) { hits_wall(clump, way, cabin, pieces) }
  }

  members = members_of(clump, pieces)
  pulls(clump, pieces, air)
    .all(way => members.any(piece => not cabin.floor.has(piece.square.toward(way))))
}

// A clump is pulled into the air beside it that's nearest the vent. If that lies more than one way,
// they're all given, in the order that settles ties.
pub fn pulls(clump: Int, pieces: [Piece], air: Air) -> List<Direction> {
  claim every way: Direction { result.has(way) == is_pulled(clump, way, pieces, air) }
  claim every later in 0..result.size {
    every earlier in 0..later { Int(result[earlier]) < Int(result[later]) }
  }

  nearest = nearest_air(clump, pieces, air) else return []
  members = members_of(clump, pieces)
  Direction.all.filter(
    way => members.any(piece => air.distance(piece.square.toward(way)) == nearest)
  )
}

fn nearest_air(clump: Int, pieces: [Piece], air: Air) -> Int? {
  claim if result is some(nearest) {
    any way: Direction { has_air(clump, way, nearest, pieces, air) }
  }

  claim every way: Direction {
    every steps: Int {
      if has_air(clump, way, steps, pieces, air) { result is some(nearest) and nearest <= steps }
    }
  }

  beside = squares_beside(clump, pieces)
  distances = beside.filter_map(square => air.distance(square))
  prove every square in beside {
    if air.distance(square) is some(steps) { distances.has(steps) }
  }

  prove every steps in distances {
    any square in beside { air.distance(square) == steps }
  }

  distances.min()
}

fn squares_beside(clump: Int, pieces: [Piece]) -> List<Square> {
  claim every piece in pieces {
    every way: Direction {
      if piece.state == :clumped(clump) { result.has(piece.square.toward(way)) }
    }
  }

  claim every square in result {
    any piece in pieces {
      piece.state == :clumped(clump) and any way: Direction { piece.square.toward(way) == square }
    }
  }

  members_of(clump, pieces).flat_map(piece => piece.square.neighbors())
}

pub fn members_of(clump: Int, pieces: [Piece]) -> List<Piece> {
  claim every piece in pieces { piece.state != :clumped(clump) or result.has(piece) }
  claim every piece in result { piece.state == :clumped(clump) and pieces.has(piece) }

  pieces.filter(piece => piece.state == :clumped(clump))
}

// The clumps that the air touches, nearest the vent first, and then in reading order.
fn turn_order(pieces: [Piece], air: Air) -> List<Int> {
  claim every clump: Int {
    result.has(clump) == (nearest_air(clump, pieces, air) is not none)
  }

  claim result.all_distinct(clump => clump)

  var turns = List<(Int, Int, Int, Int)>()
  for done, piece in pieces {
    invariant every (nearest, _, _, clump) in turns { nearest_air(clump, pieces, air) == nearest }
    invariant every seen in pieces[..done] {
      if seen.state is :clumped(clump) and nearest_air(clump, pieces, air) is some(nearest) {
        turns.has((nearest, seen.square.y, seen.square.x, clump))
      }
    }

    :clumped(clump) = piece.state else continue
    nearest = nearest_air(clump, pieces, air) else continue
    turns.push((nearest, piece.square.y, piece.square.x, clump))
  }

  var order = List<Int>()
  sorted = turns.sorted()
  for done, (_, _, _, clump) in sorted {
    invariant every turn in sorted[..done] { order.has(turn.3) }
    invariant every seen in order { nearest_air(seen, pieces, air) is not none }

    if not order.has(clump) { order.push(clump) }
  }

  order
}

fn fits(clump: Int, way: Direction, cabin: Cabin, pieces: [Piece]) -> Bool {
  pieces.all(piece => {
    if piece.state != :clumped(clump) { return true }
    next = piece.square.toward(way)
    cabin.floor.has(next)
      and pieces.all(other => other.state == piece.state or not other.is_at(next))
  })
}

fn shifted(clump: Int, way: Direction, pieces: [Piece]) -> List<Piece> {
  pieces.map(piece => {
    if piece.state == :clumped(clump) {
      Piece { ..piece, square: piece.square.toward(way) }
    } else {
      piece
    }
  })
}
