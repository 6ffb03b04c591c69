// How loose pieces ride the air.
import ./air { Air }
import ./grid { Direction, Square }
import ./piece { Piece, are_apart }

// Moves each loose piece one square toward the vent, unless there's no room for it.
pub fn drift(pieces: [Piece], air: Air) -> List<Piece> {
  proved require are_apart(pieces)
  claim result.size == pieces.size and are_apart(result)
  claim every i, piece in pieces { stays_or_steps_nearer(piece, result[i], air) }
  claim every i, piece in pieces { takes_first_free_way(piece, result[i].square, result, air) }

  var moved: List<Piece> = pieces
  order = turn_order(pieces, air)
  for turn, i in order {
    invariant moved.size == pieces.size and are_apart(moved)
    invariant every j, piece in pieces { stays_or_steps_nearer(piece, moved[j], air) }
    invariant every later in turn..order.size { moved[order[later]] == pieces[order[later]] }
    invariant every earlier in 0..turn {
      takes_first_free_way(pieces[order[earlier]], moved[order[earlier]].square, moved, air)
    }

    if first_free_way(pieces[i].square, moved, air) is some(direction) {
      moved[i].square = pieces[i].square.toward(direction)
    }
  }

  moved
}

pub spec fn is_step_nearer(from: Square, to: Square, air: Air) -> Bool {
  to.touches(from) and air.distance(from) is some(distance) and air.distance(to) == distance - 1
}

// Only a loose piece moves, and then only to a square beside it that's one nearer the vent.
pub spec fn stays_or_steps_nearer(before: Piece, after: Piece, air: Air) -> Bool {
  if after == before { return true }
  before.state == :loose
    and after == Piece { ..before, square: after.square }
    and is_step_nearer(before.square, after.square, air)
}

// For each way that leads nearer, a loose piece went that way or one that's earlier in the order
// up, right, down, left, or else some piece now floats there.
pub spec fn takes_first_free_way(before: Piece, end: Square, all: [Piece], air: Air) -> Bool {
  every way: Direction {
    if before.state == :loose and is_step_nearer(before.square, before.square.toward(way), air) {
      (any taken: Direction {
        Int(taken) <= Int(way) and end == before.square.toward(taken)
      }) or any other in all { other.is_at(before.square.toward(way)) }
    }
  }
}

fn is_taken(square: Square, pieces: [Piece]) -> Bool { pieces.any(piece => piece.is_at(square)) }

fn first_free_way(from: Square, pieces: [Piece], air: Air) -> Direction? {
  Direction.all.first_where(way => air.flows(from, way) and not is_taken(from.toward(way), pieces))
}

// The loose pieces, nearest the vent first, so that a line of them moves up together. Those that
// are equally near go in reading order, so the outcome depends only on what the player can see.
fn turn_order(pieces: [Piece], air: Air) -> List<Int> {
  claim every i in result { 0 <= i < pieces.size and pieces[i].state == :loose }
  claim every i, piece in pieces { piece.state != :loose or result.has(i) }
  claim result.all_distinct(i => i)
  claim every later in 0..result.size {
    every earlier in 0..later {
      steps_to_go(pieces[result[earlier]], air) <= steps_to_go(pieces[result[later]], air)
    }
  }

  var loose = List<Int>()
  for i, piece in pieces {
    if piece.state == :loose { loose.push(i) }
  }

  order =
    loose.sorted_by(i => (steps_to_go(pieces[i], air), pieces[i].square.y, pieces[i].square.x))
  order
}

// A piece in still air won't move, so its turn can come at any time.
fn steps_to_go(piece: Piece, air: Air) -> Int { air.distance(piece.square) else 0 }
