// The end of a step, in which things stick and are then swallowed.
import ./cabin { Cabin, Vent }
import ./clumps { keeps_shapes }
import ./filters { swallow }
import ./piece { Piece, is_sound }
import ./sticking { are_clumps_sound, are_joined, is_bond, stands_alone, stick }

pub fn settle(cabin: Cabin, pieces: [Piece]) -> List<Piece> {
  proved require is_sound(cabin, pieces) and are_clumps_sound(pieces)
  claim result.size == pieces.size and is_sound(cabin, result) and keeps_shapes(pieces, result)
  claim are_clumps_sound(result) and is_settled(cabin, result)
  claim settles_by_touch(cabin, pieces, result)
  claim every i, piece in pieces {
    result[i] == Piece { ..piece, state: result[i].state }
      and (piece.is_afloat() or result[i] == piece)
  }

  stuck = stick(pieces)
  settled = swallow(cabin, stuck)
  prove touching_pieces_join(pieces, settled)

  settled
}

// Every crumb is in one clump with each droplet that it touches, and nothing floats over a filter.
pub spec fn is_settled(cabin: Cabin, pieces: [Piece]) -> Bool {
  every a in pieces {
    (every b in pieces { not is_bond(a, b) or are_joined(a, b) })
      and every vent in cabin.vents { vent.kind == :fan or not a.is_at(vent.square) }
  }
}

// What sticks and what's swallowed, once the pieces have `moved`.
pub spec fn settles_by_touch(cabin: Cabin, moved: [Piece], after: [Piece]) -> Bool {
  opaque
  (every i, piece in moved { after[i].square == piece.square })
    and touching_pieces_join(moved, after)
    and lone_pieces_stay_loose(cabin, moved, after)
    and every group: Set<Int> {
      if stands_alone(group, moved) { settles_alone(group, cabin, moved, after) }
    }
}

// A crumb and a droplet that touch end up in one clump, or in one filter.
spec fn touching_pieces_join(moved: [Piece], after: [Piece]) -> Bool {
  every i, a in moved {
    every j, b in moved {
      if is_bond(a, b) {
        after[i].state != :loose and after[i].state == after[j].state
      }
    }
  }
}

// A loose piece that touches nothing that it sticks to stays loose, or goes into a filter under it.
spec fn lone_pieces_stay_loose(cabin: Cabin, moved: [Piece], after: [Piece]) -> Bool {
  every i, a in moved {
    if a.state == :loose and not any b in moved { is_bond(a, b) or is_bond(b, a) } {
      match after[i].state {
        :loose => true
        :clumped(_) => false
        :filtered(vent) => cabin.vents.get(vent) == Vent { kind: :filter, square: a.square }
      }
    }
  }
}

// No piece of the group is now in one clump with an outsider, and none has gone into a filter
// unless a piece of the group was over that filter.
spec fn settles_alone(group: Set<Int>, cabin: Cabin, moved: [Piece], after: [Piece]) -> Bool {
  stands_alone(group, after) and every i, piece in moved {
    if group.has(i) and piece.is_afloat() and after[i].state is :filtered(vent) {
      any j, other in moved {
        group.has(j)
          and other.is_afloat()
          and cabin.vents.get(vent) == Vent { kind: :filter, square: other.square }
      }
    }
  }
}
