// Where each piece is drawn, partway from one scene to the next.
import ../rules/scene { Scene }
import ./pen { Point, center_of }

// A piece slides for this share of a step, and a filter swallows it in the rest.
const sliding_share = 0.7

pub data Sprite { at: Point, size: F64 = 1.0 }

// One for each piece. Those that are already in a filter have no size.
pub fn sprites(before: Scene, after: Scene, progress: F64) -> List<Sprite> {
  slid = ease(min(progress / sliding_share, 1.0))
  sunk = max(progress - sliding_share, 0.0) / (1.0 - sliding_share)
  List.filled_by(before.pieces.size, i => {
    at = center_of(before.pieces[i].square).toward(center_of(after.pieces[i].square), slid)
    if not before.pieces[i].is_afloat() { return Sprite { at, size: 0.0 } }
    :filtered(vent) = after.pieces[i].state else return Sprite { at }
    Sprite { at: at.toward(center_of(after.cabin.vents[vent].square), sunk), size: 1.0 - sunk }
  })
}

fn ease(share: F64) -> F64 { share * share * (3.0 - 2.0 * share) }
