// How loose pieces ride the air.
import ./air { Air }
import ./grid { Direction, Square, is_step, reads_before }
import ./piece { Piece, are_apart }

// Moves each loose piece one square toward the vent, unless there's no room for it.
pub fn drift(pieces: [Piece], air: Air) -> List<Piece> {
  proved require are_apart(pieces)
  claim result.size == pieces.size and are_apart(result)
  claim every i, piece in pieces { stays_or_steps_nearer(piece, result[i], air) }
  claim every i, piece in pieces { takes_first_free_way(piece, result[i].square, result, air) }
  claim reading_order_decides(pieces, result, air)

  var moved: List<Piece> = pieces
  order = turn_order(pieces, air)
  for turn, i in order {
    invariant moved.size == pieces.size and are_apart(moved)
    invariant every j, piece in pieces { stays_or_steps_nearer(piece, moved[j], air) }
    invariant every later in turn..order.size { moved[order[later]] == pieces[order[later]] }
    invariant every earlier in 0..turn {
      takes_first_free_way(pieces[order[earlier]], moved[order[earlier]].square, moved, air)
    }

    invariant reading_order_decides(pieces, moved, air)

    if first_free_way(pieces[i].square, moved, air) is some(direction) {
      next = pieces[i].square.toward(direction)
      prove is_step_nearer(pieces[i].square, next, air)
      prove every j, rival in pieces {
        if rival.state == :loose
            and reads_before(rival.square, pieces[i].square)
            and is_step_nearer(rival.square, next, air) {
          is_better(rival.square, moved[j].square, next)
        }
      } by {
        prove has_earlier_turn(rival, pieces[i], air)
        prove order[..turn].has(j)
        passes_over_only_for_better(rival, moved[j].square, next, moved, air)
      }

      prove every j, rival in pieces {
        if moved[j].square != rival.square
            and is_step_nearer(pieces[i].square, moved[j].square, air) {
          not reads_before(pieces[i].square, rival.square)
        }
      }

      moved[i].square = next
    }
  }

  moved
}

pub spec fn is_step_nearer(from: Square, to: Square, air: Air) -> Bool {
  to.touches(from) and air.distance(from) is some(distance) and air.distance(to) == distance - 1
}

// Only a loose piece moves, and then only to a square beside it that's one nearer the vent.
pub spec fn stays_or_steps_nearer(before: Piece, after: Piece, air: Air) -> Bool {
  if after == before { return true }
  before.state == :loose
    and after == Piece { ..before, square: after.square }
    and is_step_nearer(before.square, after.square, air)
}

// For each way that leads nearer, a loose piece went that way or one that's earlier in the order
// up, right, down, left, or else some piece now floats there.
pub spec fn takes_first_free_way(before: Piece, end: Square, all: [Piece], air: Air) -> Bool {
  every way: Direction {
    every next in air.open {
      if before.state == :loose
          and is_step(before.square, way, next)
          and is_step_nearer(before.square, next, air) {
        (any taken: Direction {
          Int(taken) <= Int(way) and is_step(before.square, taken, end)
        }) or any other in all { other.is_at(next) }
      }
    }
  }
}

// Of two loose pieces that want one square, the second in reading order gets it only if the first
// has gone a way that it likes better.
pub spec fn reading_order_decides(before: [Piece], after: [Piece], air: Air) -> Bool {
  every i, first in before {
    every j, second in before {
      if first.state == :loose
          and second.state == :loose
          and reads_before(first.square, second.square)
          and after[j].square != second.square
          and is_step_nearer(first.square, after[j].square, air) {
        is_better(first.square, after[i].square, after[j].square)
      }
    }
  }
}

// Both squares are a step away, and the way to `chosen` is earlier in the order up, right, down,
// left.
spec fn is_better(from: Square, chosen: Square, other: Square) -> Bool {
  opaque
  any taken: Direction {
    is_step(from, taken, chosen)
      and any way: Direction { Int(taken) < Int(way) and is_step(from, way, other) }
  }
}

proof fn passes_over_only_for_better(
  piece: Piece,
  end: Square,
  free: Square,
  all: [Piece],
  air: Air,
) {
  require piece.state == :loose and takes_first_free_way(piece, end, all, air)
  require is_step_nearer(piece.square, free, air) and end != free
  require every other in all { not other.is_at(free) }
  claim is_better(piece.square, end, free)

  prove every way: Direction {
    if is_step(piece.square, way, free) { is_better(piece.square, end, free) }
  }
}

fn is_taken(square: Square, pieces: [Piece]) -> Bool { pieces.any(piece => piece.is_at(square)) }

fn first_free_way(from: Square, pieces: [Piece], air: Air) -> Direction? {
  Direction.all.first_where(way => air.flows(from, way) and not is_taken(from.toward(way), pieces))
}

// The loose pieces, nearest the vent first, so that a line of them moves up together. Those that
// are equally near go in reading order, so the outcome depends only on what the player can see.
fn turn_order(pieces: [Piece], air: Air) -> List<Int> {
  claim every i in result { 0 <= i < pieces.size and pieces[i].state == :loose }
  claim every i, piece in pieces { piece.state != :loose or result.has(i) }
  claim result.all_distinct(i => i)
  claim every later in 0..result.size {
    every earlier in 0..later {
      not has_earlier_turn(pieces[result[later]], pieces[result[earlier]], air)
    }
  }

  var loose = List<Int>()
  for i, piece in pieces {
    if piece.state == :loose { loose.push(i) }
  }

  order =
    loose.sorted_by(i => (steps_to_go(pieces[i], air), pieces[i].square.y, pieces[i].square.x))
  order
}

spec fn has_earlier_turn(a: Piece, b: Piece, air: Air) -> Bool {
  steps_to_go(a, air) < steps_to_go(b, air)
    or (steps_to_go(a, air) == steps_to_go(b, air) and reads_before(a.square, b.square))
}

// A piece in still air won't move, so its turn can come at any time.
fn steps_to_go(piece: Piece, air: Air) -> Int { air.distance(piece.square) else 0 }
