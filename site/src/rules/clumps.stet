// How rigid clumps are pulled along, and where they wedge.
import ./air { Air }
import ./cabin { Cabin }
import ./clumps_spec {
  can_go, goes_before, has_air, has_air_beside, has_room, hits_piece, hits_wall, is_hauled,
  is_nearest, is_pulled, is_wedged, later_turns_change_nothing, only_one_goes_first, square_at_turn,
  way_taken,
}
import ./grid { Direction, Square, is_step }
import ./piece { Piece, are_apart, is_sound }

// Air can't pass through a clump, though it slips past loose pieces.
pub fn air_toward(vent: Square, cabin: Cabin, pieces: [Piece]) -> Air {
  claim result.vent == vent and is_open_but_for_clumps(result, cabin, pieces)

  var open = cabin.floor
  for piece in pieces {
    if piece.state is :clumped(_) { open.swap_remove(piece.square) }
  }

  Air(open, vent)
}

pub spec fn is_open_but_for_clumps(air: Air, cabin: Cabin, pieces: [Piece]) -> Bool {
  every square: Square {
    air.open.has(square)
      == (cabin.floor.has(square)
        and not any piece in pieces { piece.state is :clumped(_) and piece.square == square })
  }
}

// Pieces that were in one clump have all moved alike, and are still in one clump or one filter.
pub spec fn keeps_shapes(before: [Piece], after: [Piece]) -> Bool {
  every i, a in before {
    every j, b in before {
      if a.state is :clumped(_) and a.state == b.state {
        after[i].state != :loose
          and after[i].state == after[j].state
          and after[i].square.x - after[j].square.x == a.square.x - b.square.x
          and after[i].square.y - after[j].square.y == a.square.y - b.square.y
      }
    }
  }
}

// Moves each clump one square the way that it's pulled, if its whole shape fits there.
pub fn haul(cabin: Cabin, pieces: [Piece], air: Air) -> List<Piece> {
  proved require is_sound(cabin, pieces)
  claim result.size == pieces.size and is_sound(cabin, result) and keeps_shapes(pieces, result)
  claim every i, piece in pieces { result[i] == Piece { ..piece, square: result[i].square } }
  claim every i, piece in pieces { piece.state is :clumped(_) or result[i] == piece }
  claim every i in 0..pieces.size { is_hauled(i, cabin, pieces, result, air) }

  var moved: List<Piece> = pieces
  order = turn_order(pieces, air)
  for turn, clump in order {
    invariant moved.size == pieces.size and is_sound(cabin, moved) and keeps_shapes(pieces, moved)
    invariant every i, piece in pieces { moved[i] == Piece { ..piece, square: moved[i].square } }
    invariant every i, piece in pieces {
      if piece.state is :clumped(its) and order[..turn].has(its) {
        is_hauled(i, cabin, pieces, moved, air)
      } else {
        moved[i] == piece
      }
    }

    // The clumps that have had a turn go before this one, so its move can't change theirs.
    prove not order[..turn].has(clump)
    prove every earlier in order[..turn] { goes_before(earlier, clump, pieces, air) }
    prove every earlier in order[..turn + 1] { not goes_before(clump, earlier, pieces, air) } by {
      if goes_before(clump, earlier, pieces, air) {
        only_one_goes_first(clump, earlier, pieces, air)
      }
    }

    spec so_far = moved
    if first_clear_way(clump, cabin, pieces, moved, air) is some(way) {
      moved = shifted(clump, way, moved)
    }

    prove every earlier in order[..turn + 1] {
      way_taken(earlier, cabin, pieces, so_far, air)
        == way_taken(earlier, cabin, pieces, moved, air)
    } by {
      later_turns_change_nothing(earlier, cabin, pieces, so_far, moved, air)
    }
  }

  moved
}

// `moved` is where the pieces are when it's this clump's turn.
fn first_clear_way(
  clump: Int,
  cabin: Cabin,
  pieces: [Piece],
  moved: [Piece],
  air: Air,
) -> Direction? {
  proved require moved.size == pieces.size
  proved require every i, piece in pieces {
    moved[i] == Piece { ..piece, square: square_at_turn(clump, i, pieces, moved, air) }
      and (piece.state != :clumped(clump) or moved[i] == piece)
  }

  claim result == way_taken(clump, cabin, pieces, moved, air)
  claim if result is some(way) { fits(clump, way, cabin, moved) }

  prove every way: Direction {
    hits_wall(clump, way, cabin, moved) == hits_wall(clump, way, cabin, pieces)
  }

  prove every way: Direction {
    hits_piece(clump, way, moved) == not has_room(clump, way, pieces, moved, air)
  }

  found = pulls(clump, pieces, air).first_where(way => fits(clump, way, cabin, moved))
  prove if found is some(way) { can_go(clump, way, cabin, pieces, moved, air) }
  prove every way: Direction {
    if can_go(clump, way, cabin, pieces, moved, air) {
      found is some(first) and Int(first) <= Int(way)
    }
  }

  found
}

// The clumps that the air pulls only into walls.
pub fn wedged(cabin: Cabin, pieces: [Piece], air: Air) -> List<Int> {
  claim every clump: Int { result.has(clump) == is_wedged(clump, cabin, pieces, air) }
  claim result.all_distinct(clump => clump)

  turn_order(pieces, air).filter(clump => is_pulled_into_walls(clump, cabin, pieces, air))
}

fn is_pulled_into_walls(clump: Int, cabin: Cabin, pieces: [Piece], air: Air) -> Bool {
  claim result == every way: Direction {
    if is_pulled(clump, way, pieces, air) { hits_wall(clump, way, cabin, pieces) }
  }

  members = members_of(clump, pieces)
  pulls(clump, pieces, air)
    .all(way => members.any(piece => not cabin.floor.has(piece.square.toward(way))))
}

// A clump is pulled into the air beside it that's nearest the vent. If that lies more than one way,
// they're all given, in the order that settles ties.
pub fn pulls(clump: Int, pieces: [Piece], air: Air) -> List<Direction> {
  claim every way: Direction { result.has(way) == is_pulled(clump, way, pieces, air) }
  claim every later in 0..result.size {
    every earlier in 0..later { Int(result[earlier]) < Int(result[later]) }
  }

  nearest = nearest_air(clump, pieces, air) else return []
  prove every way: Direction {
    is_pulled(clump, way, pieces, air) == has_air(clump, way, nearest, pieces, air)
  }

  members = members_of(clump, pieces)
  prove every way: Direction {
    has_air(clump, way, nearest, pieces, air)
      == any piece in members { has_air_beside(piece, way, nearest, air) }
  }

  Direction.all.filter(way => reaches(members, way, nearest, air))
}

fn reaches(members: [Piece], way: Direction, steps: Int, air: Air) -> Bool {
  claim result == any piece in members { has_air_beside(piece, way, steps, air) }

  members.any(piece => air.distance(piece.square.toward(way)) == steps)
}

fn nearest_air(clump: Int, pieces: [Piece], air: Air) -> Int? {
  claim every steps: Int { is_nearest(clump, steps, pieces, air) == (result == steps) }

  beside = squares_beside(clump, pieces)
  distances = beside.filter_map(square => air.distance(square))
  prove every square in beside {
    if air.distance(square) is some(steps) { distances.has(steps) }
  }

  prove every steps in distances {
    any square in beside { air.distance(square) == steps }
  }

  prove every steps in distances {
    any way: Direction { has_air(clump, way, steps, pieces, air) }
  }

  prove every way: Direction {
    every steps: Int {
      if has_air(clump, way, steps, pieces, air) { distances.has(steps) }
    }
  }

  prove if distances.min() is some(least) {
    distances.has(least) and is_nearest(clump, least, pieces, air)
  }

  prove every steps: Int {
    if is_nearest(clump, steps, pieces, air) { distances.has(steps) }
  }

  distances.min()
}

fn squares_beside(clump: Int, pieces: [Piece]) -> List<Square> {
  claim every next: Square {
    result.has(next) == any piece in pieces {
      piece.state == :clumped(clump) and any way: Direction { is_step(piece.square, way, next) }
    }
  }

  members_of(clump, pieces).flat_map(piece => piece.square.neighbors())
}

pub fn members_of(clump: Int, pieces: [Piece]) -> List<Piece> {
  claim every piece in pieces { piece.state != :clumped(clump) or result.has(piece) }
  claim every piece in result { piece.state == :clumped(clump) and pieces.has(piece) }

  pieces.filter(piece => piece.state == :clumped(clump))
}

// The clumps that the air touches, nearest the vent first, and then in reading order.
fn turn_order(pieces: [Piece], air: Air) -> List<Int> {
  claim every clump: Int {
    result.has(clump) == any steps: Int { is_nearest(clump, steps, pieces, air) }
  }

  claim result.all_distinct(clump => clump)
  claim if are_apart(pieces) {
    every later in 0..result.size {
      every earlier in 0..later { goes_before(result[earlier], result[later], pieces, air) }
    }
  }

  var order = List<Int>()
  turns = sorted_turns(pieces, air)
  for done, (_, _, _, clump) in turns {
    invariant every (_, _, _, seen) in turns[..done] { order.has(seen) }
    invariant every seen in order {
      any steps: Int { is_nearest(seen, steps, pieces, air) }
    }

    invariant order.all_distinct(seen => seen)
    invariant if are_apart(pieces) {
      every seen in order {
        every (_, _, _, other) in turns {
          order.has(other) or goes_before(seen, other, pieces, air)
        }
      }
    }

    if not order.has(clump) { order.push(clump) }
  }

  order
}

// For each piece of a clump that the air touches: its clump's nearest air, its row, its column and
// its clump.
fn sorted_turns(pieces: [Piece], air: Air) -> List<(Int, Int, Int, Int)> {
  claim every (nearest, y, x, clump) in result {
    is_nearest(clump, nearest, pieces, air) and any piece in pieces {
      piece.state == :clumped(clump) and piece.square.x == x and piece.square.y == y
    }
  }

  claim every piece in pieces {
    every nearest: Int {
      if piece.state is :clumped(clump) and is_nearest(clump, nearest, pieces, air) {
        result.has((nearest, piece.square.y, piece.square.x, clump))
      }
    }
  }

  claim every later in 0..result.size {
    every earlier in 0..later { result[earlier] <= result[later] }
  }

  var turns = List<(Int, Int, Int, Int)>()
  for piece in pieces {
    :clumped(clump) = piece.state else continue
    nearest = nearest_air(clump, pieces, air) else continue
    turns.push((nearest, piece.square.y, piece.square.x, clump))
  }

  turns.sorted()
}

fn fits(clump: Int, way: Direction, cabin: Cabin, pieces: [Piece]) -> Bool {
  claim result == not (hits_wall(clump, way, cabin, pieces) or hits_piece(clump, way, pieces))

  pieces.all(piece => {
    if piece.state != :clumped(clump) { return true }
    next = piece.square.toward(way)
    cabin.floor.has(next)
      and pieces.all(other => other.state == piece.state or not other.is_at(next))
  })
}

fn shifted(clump: Int, way: Direction, pieces: [Piece]) -> List<Piece> {
  pieces.map(piece => {
    if piece.state == :clumped(clump) {
      Piece { ..piece, square: piece.square.toward(way) }
    } else {
      piece
    }
  })
}
