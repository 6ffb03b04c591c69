// The things that float, and what has to be true of them at all times.
import ./cabin { Cabin }
import ./grid { Square }

pub type Kind = crumb | droplet | ring

// The pieces of one clump have the same number, and a filter is known by its vent's number.
pub type State = loose | clumped(clump: Int) | filtered(vent: Int)

// A piece is known everywhere by its position in a list, which it never leaves. Once it's in a
// filter, `square` is where it last floated.
pub data Piece { kind: Kind, square: Square, state: State = :loose }

pub fn Piece.is_afloat(self) -> Bool { @state is not :filtered(_) }

pub fn Piece.is_food(self) -> Bool { @kind != :ring }

pub fn Piece.is_at(self, square: Square) -> Bool { @is_afloat() and @square == square }

// Whether the piece is over the cabin's floor, or else in one of its filters.
pub fn Piece.is_within(self, cabin: Cabin) -> Bool {
  match @state {
    :filtered(vent) => 0 <= vent < cabin.vents.size and cabin.vents[vent].kind == :filter
    else => cabin.floor.has(@square)
  }
}

// Every piece is in the cabin or in a filter, and no two float over the same square.
pub spec fn is_sound(cabin: Cabin, pieces: [Piece]) -> Bool {
  (every piece in pieces { piece.is_within(cabin) }) and are_apart(pieces)
}

pub spec fn are_apart(pieces: [Piece]) -> Bool {
  every i, a in pieces {
    every j, b in pieces { i == j or not a.is_afloat() or not b.is_at(a.square) }
  }
}
