// Puts the whole picture of a cabin together.
import browser
import ../rules/scene { Scene }
import ../rules/sticking { bonds }
import ./breakfast { draw_bonds, draw_piece }
import ./hull { draw_floor, draw_walls }
import ./marks { draw_stops, draw_trails, draw_wedges }
import ./motion { Sprite, sprites }
import ./pen { Pen, Point, placed }
import ./vents { draw_vent, draw_vent_number }
import ./wind { draw_wind }

// Each of these takes `seconds`, which moves the things that never rest, such as a tumbling crumb.

// The cabin between bursts.
pub fn draw_at_rest(pen: Pen, scene: Scene, seconds: F64) {
  draw_unnumbered(pen, scene, seconds)
  draw_vent_numbers(pen, scene)
}

pub fn draw_unnumbered(pen: Pen, scene: Scene, seconds: F64) {
  draw_floor(pen, scene.cabin)
  draw_fixtures(pen, scene, none, 0.0, seconds)
  draw_pieces(pen, scene, sprites(scene, scene, 0.0), seconds)
}

// The cabin between bursts, marked with what a burst of `vent` would do.
pub fn draw_forecast(pen: Pen, scenes: [Scene], vent: Int, seconds: F64) {
  (start, end) = (scenes[0], scenes[scenes.size - 1])
  draw_floor(pen, start.cabin)
  draw_wind(pen, start.cabin, start.air(vent), 0.5 + seconds * 0.7, 0.5)
  draw_fixtures(pen, start, vent, 3.0, seconds)
  draw_trails(pen, scenes)
  draw_pieces(pen, start, sprites(start, start, 0.0), seconds)
  draw_stops(pen, start, end)
  draw_wedges(pen, end, end.air(vent))
  draw_vent_numbers(pen, start)
}

// The cabin partway through one step of a burst.
pub fn draw_step(pen: Pen, before: Scene, after: Scene, vent: Int, progress: F64, seconds: F64) {
  air = before.air(vent)
  draw_floor(pen, before.cabin)
  draw_wind(pen, before.cabin, air, progress, 0.9)
  draw_fixtures(pen, before, vent, 16.0, seconds)
  draw_pieces(pen, before, sprites(before, after, progress), seconds)
  draw_wedges(pen, before, air)
  draw_vent_numbers(pen, before)
}

// The walls and the vents, of which the `lit` one spins at `speed`.
fn draw_fixtures(pen: Pen, scene: Scene, lit: Int?, speed: F64, seconds: F64) {
  draw_walls(pen, scene.cabin)
  for i, vent in scene.cabin.vents {
    draw_vent(
      pen,
      vent,
      seconds * if lit == i { speed } else { 0.5 },
      if lit == i { 1.0 } else { 0.0 },
    )
  }
}

fn draw_pieces(pen: Pen, scene: Scene, places: [Sprite], seconds: F64) {
  draw_bonds(pen, bonds(scene.pieces).map(((crumb, droplet)) => (places[crumb], places[droplet])))
  for i, piece in scene.pieces {
    if places[i].size == 0.0 { continue }

    // Loose pieces bob a little, and the pieces of a clump are held fast.
    sway = if piece.state == :loose { 0.035 } else { 0.0 }
    at = Point {
      x: places[i].at.x + sway * (seconds * 0.9 + F64(i) * 2.0).sin(),
      y: places[i].at.y + sway * (seconds * 1.3 + F64(i)).cos(),
    }

    placed(pen, at, size: places[i].size, () => draw_piece(pen, piece.kind, i, seconds))
  }
}

fn draw_vent_numbers(pen: Pen, scene: Scene) {
  for i, vent in scene.cabin.vents { draw_vent_number(pen, vent, i + 1) }
}
