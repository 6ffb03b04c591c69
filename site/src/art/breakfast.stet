// Crumbs, droplets and the ring. Each is drawn round the origin, and `seed` makes it unlike the
// rest.
import browser
import math { tau }
import ../rules/piece { Kind }
import ./motion { Sprite }
import ./pen { Pen, Point, circle, disc, glow, path_through, placed, scatter, stroke }

pub fn draw_piece(pen: Pen, kind: Kind, seed: Int, seconds: F64) {
  match kind {
    :crumb => draw_crumb(pen, seed, seconds)
    :droplet => draw_droplet(pen, seed, seconds)
    :ring => draw_ring(pen, seconds)
  }
}

// A corner of toast, which tumbles slowly.
fn draw_crumb(pen: Pen, seed: Int, seconds: F64) {
  pen.rotate(scatter(seed) * tau + seconds * (scatter(seed + 50) - 0.5) * 0.8)
  outline = List.filled_by(7, i => {
    angle = (F64(i) + 0.5 * scatter(seed * 7 + i)) * tau / 7.0
    reach = 0.21 + 0.1 * scatter(seed * 13 + i)
    Point { x: reach * angle.cos(), y: reach * angle.sin() }
  })

  path_through(pen, outline)
  pen.close_path()
  stroke(pen, 0.13, "#a85f24")
  pen.fill_style = "#f0c987"
  pen.fill()
  for i, corner in outline {
    if i % 2 == 0 {
      disc(pen, corner.x * 0.55, corner.y * 0.55, 0.018 + 0.005 * F64(i % 3), "#c8924e")
    }
  }
}

// A ball of juice, which wobbles.
fn draw_droplet(pen: Pen, seed: Int, seconds: F64) {
  wobble = 0.018 * (seconds * 3.1 + F64(seed)).sin()
  juice = pen.create_radial_gradient(-0.08, -0.1, 0.02, 0, 0, 0.32)
  juice.add_color_stop(0, "#ff8fb4")
  juice.add_color_stop(1, "#d81e62")
  pen.begin_path()
  pen.ellipse(0, 0, 0.29 + wobble, 0.29 - wobble, scatter(seed) * tau, 0, tau)
  pen.fill_style = juice
  pen.fill()
  disc(pen, -0.11, -0.12, 0.055, "rgb(255 255 255 / 0.9)")
  pen.begin_path()
  pen.arc(0, 0, 0.21, 0.2, 1.3)
  stroke(pen, 0.03, "rgb(255 190 215 / 0.7)")
}

fn draw_ring(pen: Pen, seconds: F64) {
  glow(pen, 0.62, "255 214 90", 0.4)
  pen.rotate(0.35 * (seconds * 0.7).sin() + 0.2)
  circle(pen, 0.23, 0.12, "#b97d0c")
  circle(pen, 0.23, 0.075, "#ffd84d")
  pen.begin_path()
  pen.arc(0, 0, 0.235, 2.6, 3.9)
  stroke(pen, 0.03, "#fffbe0")
  path_through(pen, [
    Point { x: 0.0, y: -0.22 }, Point { x: -0.13, y: -0.36 }, Point { x: -0.07, y: -0.44 },
    Point { x: 0.07, y: -0.44 }, Point { x: 0.13, y: -0.36 },
  ])
  pen.fill_style = "#dff6ff"
  pen.fill()
  twinkle = 0.13 + 0.07 * (seconds * 2.3).sin()
  placed(pen, Point { x: 0.13, y: -0.43 }, size: twinkle, () => draw_sparkle(pen, "#ffffff"))
}

// A star with four points, which reach 1 from the origin.
pub fn draw_sparkle(pen: Pen, color: Str) {
  pen.begin_path()
  pen.move_to(0, -1)
  for (x, y) in [(1, 0), (0, 1), (-1, 0), (0, -1)] { pen.quadratic_curve_to(0, 0, x, y) }
  pen.fill_style = color
  pen.fill()
}

// The juice that has soaked across a crumb and a droplet, and holds them together.
pub fn draw_bonds(pen: Pen, bonds: [(Sprite, Sprite)]) {
  for (width, color) in [(0.84, "#f06d9e"), (0.76, "#8f1a4b")] {
    for (crumb, droplet) in bonds.filter(((crumb, _)) => crumb.size > 0.0) {
      path_through(pen, [crumb.at, droplet.at])
      stroke(pen, width * crumb.size, color)
    }
  }
}
