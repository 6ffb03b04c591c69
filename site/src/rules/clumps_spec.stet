// What the rules say about a clump's move, in words that only claims use. clumps.stet has the code,
// which shares none of this, and is proved to follow it.
import ./air { Air }
import ./cabin { Cabin }
import ./grid { Direction, Square, is_step, reads_before }
import ./piece { Piece }

// On this side of one of the clump's pieces, there's air that's so many steps from the vent.
pub spec fn has_air(clump: Int, way: Direction, steps: Int, pieces: [Piece], air: Air) -> Bool {
  opaque
  any piece in pieces {
    piece.state == :clumped(clump) and has_air_beside(piece, way, steps, air)
  }
}

pub spec fn has_air_beside(piece: Piece, way: Direction, steps: Int, air: Air) -> Bool {
  any next in air.open {
    is_step(piece.square, way, next) and air.distance(next) == steps
  }
}

// The nearest air beside the clump is so many steps from the vent.
pub spec fn is_nearest(clump: Int, steps: Int, pieces: [Piece], air: Air) -> Bool {
  opaque
  (any way: Direction { has_air(clump, way, steps, pieces, air) }) and every way: Direction {
    every other: Int {
      if has_air(clump, way, other, pieces, air) { steps <= other }
    }
  }
}

// Of all the air beside the clump, some that's nearest the vent lies this way.
pub spec fn is_pulled(clump: Int, way: Direction, pieces: [Piece], air: Air) -> Bool {
  any steps: Int {
    is_nearest(clump, steps, pieces, air) and has_air(clump, way, steps, pieces, air)
  }
}

pub spec fn hits_wall(clump: Int, way: Direction, cabin: Cabin, pieces: [Piece]) -> Bool {
  opaque
  any piece in pieces {
    piece.state == :clumped(clump)
      and not any next in cabin.floor { is_step(piece.square, way, next) }
  }
}

pub spec fn hits_piece(clump: Int, way: Direction, pieces: [Piece]) -> Bool {
  opaque
  any piece in pieces {
    piece.state == :clumped(clump) and any other in pieces {
      other.state != piece.state and other.is_afloat() and is_step(piece.square, way, other.square)
    }
  }
}

// The air pulls the clump, but only into walls.
pub spec fn is_wedged(clump: Int, cabin: Cabin, pieces: [Piece], air: Air) -> Bool {
  (any way: Direction { is_pulled(clump, way, pieces, air) }) and every way: Direction {
    if is_pulled(clump, way, pieces, air) { hits_wall(clump, way, cabin, pieces) }
  }
}

// The clump whose air is nearer the vent goes first, or else the one that begins first in reading
// order. A clump that the air doesn't touch has no turn.
pub spec fn goes_before(first: Int, second: Int, pieces: [Piece], air: Air) -> Bool {
  opaque
  any near: Int {
    is_nearest(first, near, pieces, air) and any far: Int {
      is_nearest(second, far, pieces, air)
        and (near < far or (near == far and begins_before(first, second, pieces)))
    }
  }
}

spec fn begins_before(first: Int, second: Int, pieces: [Piece]) -> Bool {
  any a in pieces {
    a.state == :clumped(first) and every b in pieces {
      b.state != :clumped(second) or reads_before(a.square, b.square)
    }
  }
}

pub proof fn only_one_goes_first(first: Int, second: Int, pieces: [Piece], air: Air) {
  require goes_before(first, second, pieces, air)
  claim not goes_before(second, first, pieces, air)
}

// Where piece `j` is when it's this clump's turn to move.
pub spec fn square_at_turn(
  clump: Int,
  j: Int,
  before: [Piece],
  after: [Piece],
  air: Air,
) -> Square {
  has_gone = before[j].state is :clumped(other) and goes_before(other, clump, before, air)
  if has_gone { after[j].square } else { before[j].square }
}

// When its turn comes, no piece but its own floats where the clump would go.
pub spec fn has_room(
  clump: Int,
  way: Direction,
  before: [Piece],
  after: [Piece],
  air: Air,
) -> Bool {
  opaque
  every piece in before {
    every j, other in before {
      if piece.state == :clumped(clump) and other.state != piece.state and other.is_afloat() {
        not is_step(piece.square, way, square_at_turn(clump, j, before, after, air))
      }
    }
  }
}

// The clump is pulled this way, and its whole shape fits there.
pub spec fn can_go(
  clump: Int,
  way: Direction,
  cabin: Cabin,
  before: [Piece],
  after: [Piece],
  air: Air,
) -> Bool {
  opaque
  is_pulled(clump, way, before, air)
    and not hits_wall(clump, way, cabin, before)
    and has_room(clump, way, before, after, air)
}

pub spec fn way_taken(
  clump: Int,
  cabin: Cabin,
  before: [Piece],
  after: [Piece],
  air: Air,
) -> Direction? {
  opaque

  require after.size == before.size
  claim if result is some(way) { can_go(clump, way, cabin, before, after, air) }
  claim every way: Direction {
    if can_go(clump, way, cabin, before, after, air) {
      result is some(first) and Int(first) <= Int(way)
    }
  }

  if can_go(clump, :up, cabin, before, after, air) { return :up }
  if can_go(clump, :right, cabin, before, after, air) { return :right }
  if can_go(clump, :down, cabin, before, after, air) { return :down }
  if can_go(clump, :left, cabin, before, after, air) { return :left }
  none
}

// Piece `i` has gone the way that its clump took, if there's one, and otherwise hasn't moved.
pub spec fn is_hauled(i: Int, cabin: Cabin, before: [Piece], after: [Piece], air: Air) -> Bool {
  if before[i].state is :clumped(clump)
      and way_taken(clump, cabin, before, after, air) is some(way) {
    return is_step(before[i].square, way, after[i].square)
  }

  after[i].square == before[i].square
}

// A clump's way doesn't depend on where those that come after it end up.
pub proof fn later_turns_change_nothing(
  clump: Int,
  cabin: Cabin,
  before: [Piece],
  one: [Piece],
  other: [Piece],
  air: Air,
) {
  require one.size == before.size and other.size == before.size
  require every j, piece in before {
    if piece.state is :clumped(its) and goes_before(its, clump, before, air) {
      one[j].square == other[j].square
    }
  }

  claim way_taken(clump, cabin, before, one, air) == way_taken(clump, cabin, before, other, air)

  prove every way: Direction {
    has_room(clump, way, before, one, air) == has_room(clump, way, before, other, air)
  }
}

// It doesn't matter to a clump's pull, or to its wedging, where the loose pieces have drifted.
pub proof fn drift_changes_no_pull(
  clump: Int,
  cabin: Cabin,
  before: [Piece],
  drifted: [Piece],
  air: Air,
) {
  require drifted.size == before.size
  require every i, piece in before {
    drifted[i].state == piece.state and (piece.state == :loose or drifted[i] == piece)
  }

  claim every way: Direction {
    is_pulled(clump, way, drifted, air) == is_pulled(clump, way, before, air)
  }

  claim every way: Direction {
    hits_wall(clump, way, cabin, drifted) == hits_wall(clump, way, cabin, before)
  }

  prove every way: Direction {
    every steps: Int {
      has_air(clump, way, steps, drifted, air) == has_air(clump, way, steps, before, air)
    }
  }

  prove every steps: Int {
    is_nearest(clump, steps, drifted, air) == is_nearest(clump, steps, before, air)
  }
}

// A piece of a clump stays where it is, or goes one square in a way that the clump is pulled. If
// the clump is wedged, it stays.
pub spec fn stays_or_is_pulled(
  piece: Piece,
  end: Square,
  cabin: Cabin,
  all: [Piece],
  air: Air,
) -> Bool {
  :clumped(clump) = piece.state else return true
  end == piece.square
    or (not is_wedged(clump, cabin, all, air) and any way: Direction {
      is_pulled(clump, way, all, air) and is_step(piece.square, way, end)
    })
}
