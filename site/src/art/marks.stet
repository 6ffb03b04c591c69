// Marks that explain a burst: where things would go, and where clumps are wedged.
import browser
import math { tau }
import ../rules/air { Air }
import ../rules/clumps { members_of, pulls, wedged }
import ../rules/piece { Kind, Piece }
import ../rules/scene { Scene }
import ../rules/sticking { bonds }
import ./pen { Pen, Point, center_of, circle, disc, path_through, placed, stroke }

const alarm = "#ff5a4a"

table color_of(kind: Kind) -> Str {
  :crumb   => "#f0c987"
  :droplet => "#ff7aa8"
  :ring    => "#ffe873"
}

// A dotted trail for each piece through the scenes of a burst, and an outline where it would stop.
pub fn draw_trails(pen: Pen, scenes: [Scene]) {
  (start, end) = (scenes[0], scenes[scenes.size - 1])
  for (crumb, droplet) in bonds(end.pieces) {
    path_through(pen, [center_of(end.pieces[crumb].square), center_of(end.pieces[droplet].square)])
    stroke(pen, 0.7, "rgb(240 109 158 / 0.2)")
  }

  for i, piece in start.pieces {
    if not piece.is_afloat() { continue }
    is_lost = piece.kind == :ring and not end.pieces[i].is_afloat()
    color = if is_lost { alarm } else { color_of(piece.kind) }
    var trail = scenes.map(scene => center_of(scene.pieces[i].square))
    if end.pieces[i].state is :filtered(vent) {
      trail.push(center_of(end.cabin.vents[vent].square))
    }

    path_through(pen, trail)
    pen.set_line_dash([0.0, 0.2])
    stroke(pen, if piece.kind == :ring { 0.1 } else { 0.07 }, color)
    pen.set_line_dash([])
  }
}

// These go over the pieces, since one may stop where another is now.
pub fn draw_stops(pen: Pen, start: Scene, end: Scene) {
  for i, piece in end.pieces {
    if piece.square == start.pieces[i].square { continue }
    placed(pen, center_of(piece.square), () => {
      if piece.is_afloat() {
        draw_stop(pen, piece.kind)
      } else if piece.kind == :ring {
        draw_cross(pen)
      }
    })
  }
}

// Each kind has its own outline, so that they differ by more than color.
fn draw_stop(pen: Pen, kind: Kind) {
  pen.begin_path()
  if kind == :crumb {
    pen.round_rect(-0.14, -0.14, 0.28, 0.28, 0.05)
  } else {
    pen.arc(0, 0, 0.16, 0, tau)
  }

  pen.fill_style = "#16213d"
  pen.fill()
  stroke(pen, 0.055, color_of(kind))
  if kind == :ring { disc(pen, 0.0, -0.23, 0.075, "#dff6ff") }
}

fn draw_cross(pen: Pen) {
  disc(pen, 0.0, 0.0, 0.3, "#2a0a0a")
  circle(pen, 0.3, 0.06, alarm)
  pen.begin_path()
  for lean in [-0.13, 0.13] {
    pen.move_to(lean, -0.13)
    pen.line_to(-lean, 0.13)
  }

  stroke(pen, 0.08, alarm)
}

// A red bar on each bit of wall that a wedged clump is pulled against.
pub fn draw_wedges(pen: Pen, scene: Scene, air: Air) {
  for clump in wedged(scene.cabin, scene.pieces, air) {
    for way in pulls(clump, scene.pieces, air) {
      for piece in members_of(clump, scene.pieces) {
        wall = piece.square.toward(way)
        if scene.cabin.floor.has(wall) { continue }
        edge = center_of(piece.square).toward(center_of(wall), 0.5)
        placed(pen, edge, angle: F64(way.dy).atan2(F64(way.dx)), () => draw_bump(pen))
      }
    }
  }
}

fn draw_bump(pen: Pen) {
  path_through(pen, [Point { x: 0.0, y: -0.32 }, Point { x: 0.0, y: 0.32 }])
  stroke(pen, 0.2, "#2a0a0a")
  stroke(pen, 0.13, alarm)
}
