// Puts the whole picture of a cabin together.
import browser
import ../rules/scene { Scene }
import ../rules/sticking { bonds }
import ./breakfast { draw_bonds, draw_piece }
import ./hull { draw_floor, draw_walls }
import ./pen { Pen, center_of, placed }
import ./vents { draw_vent, draw_vent_number }

// `seconds` moves the things that never rest, such as a tumbling crumb.
pub fn draw(pen: Pen, scene: Scene, seconds: F64) {
  draw_floor(pen, scene.cabin)
  draw_walls(pen, scene.cabin)
  for vent in scene.cabin.vents { draw_vent(pen, vent, seconds * 0.5, 0.0) }
  places = scene.pieces.map(piece => center_of(piece.square))
  draw_bonds(pen, bonds(scene.pieces).map(((i, j)) => (places[i], places[j])), 1.0)
  for i, piece in scene.pieces {
    if piece.is_afloat() {
      placed(pen, places[i], () => draw_piece(pen, piece.kind, i, seconds))
    }
  }

  for i, vent in scene.cabin.vents { draw_vent_number(pen, vent, i + 1) }
}
