// What the filters swallow.
import ./cabin { Cabin }
import ./grid { Square }
import ./piece { Piece }
import ./sticking { are_joined }

// Whatever lands on a filter goes in, whether or not that's the running vent, and takes the rest
// of its clump with it.
pub fn swallow(cabin: Cabin, pieces: [Piece]) -> List<Piece> {
  claim result.size == pieces.size
  claim every i, piece in pieces {
    result[i] == piece or is_swallowed(piece, result[i], cabin, pieces)
  }

  // Nothing is left floating over a filter.
  claim every piece in result {
    every vent in cabin.vents { vent.kind == :fan or not piece.is_at(vent.square) }
  }

  // A clump goes in whole, or not at all.
  claim every i, a in pieces {
    every j, b in pieces {
      if a.state is :clumped(_) and a.state == b.state { result[i].state == result[j].state }
    }
  }

  pieces.map(piece => match filter_under(piece, cabin, pieces) {
    some(vent) => Piece { ..piece, state: :filtered(vent) }
    none => piece
  })
}

// The piece is now in a filter that it, or some piece of its clump, was floating over.
pub spec fn is_swallowed(before: Piece, after: Piece, cabin: Cabin, all: [Piece]) -> Bool {
  :filtered(vent) = after.state else return false
  after == Piece { ..before, state: after.state }
    and before.is_afloat()
    and after.is_within(cabin)
    and any other in all {
      other.is_at(cabin.vents[vent].square) and (other == before or are_joined(other, before))
    }
}

fn filter_under(piece: Piece, cabin: Cabin, pieces: [Piece]) -> Int? {
  cabin.vents.find_where(vent => vent.kind == :filter and covers(piece, vent.square, pieces))
}

fn covers(piece: Piece, square: Square, pieces: [Piece]) -> Bool {
  match piece.state {
    :loose => piece.square == square
    :clumped(_) => pieces.any(other => other.state == piece.state and other.square == square)
    :filtered(_) => false
  }
}
