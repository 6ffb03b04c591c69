// Fans and filters, and which of them a point in the picture picks.
import browser
import math { tau }
import ../rules/cabin { Vent, VentKind }
import ./pen { Pen, Point, center_of, circle, disc, glow, lettering, placed, plate, stroke }

const number_radius = 0.24

// A vent can be pressed from this far off, since a square is small on a phone.
const reach = 0.9

// style.css gives the vents' buttons the same colors.
pub table rgb_of(kind: VentKind) -> Str {
  :fan    => "124 200 255"
  :filter => "110 231 168"
}

// `spin` is how far the blades have turned, and `light` is how brightly it's lit, from 0 to 1.
pub fn draw_vent(pen: Pen, vent: Vent, spin: F64, light: F64) {
  color = "rgb({rgb_of(vent.kind)})"
  placed(pen, center_of(vent.square), () => {
    glow(pen, 0.9 + 0.4 * light, rgb_of(vent.kind), 0.3 + 0.5 * light)
    match vent.kind {
      :fan => draw_fan(pen, spin, color)
      :filter => draw_filter(pen, spin, color)
    }
  })
}

fn draw_fan(pen: Pen, spin: F64, color: Str) {
  disc(pen, 0.0, 0.0, 0.44, "#0c1730")
  circle(pen, 0.44, 0.06, color)
  pen.rotate(spin)
  pen.fill_style = "#4f93cf"
  for _ in 0..5 {
    pen.rotate(tau / 5.0)
    pen.begin_path()
    pen.move_to(0, 0)
    pen.bezier_curve_to(0.1, -0.22, 0.36, -0.2, 0.36, 0.0)
    pen.quadratic_curve_to(0.2, 0.04, 0, 0)
    pen.fill()
  }

  disc(pen, 0.0, 0.0, 0.08, color)
}

// A filter is square, so that it differs from a fan by more than its color.
fn draw_filter(pen: Pen, spin: F64, color: Str) {
  plate(pen, 0.98, 0.98, 0.16, color)
  plate(pen, 0.84, 0.84, 0.11, "#17624a")
  disc(pen, 0.0, 0.0, 0.38, "#03110e")
  pen.rotate(spin)
  for _ in 0..4 {
    pen.rotate(tau / 4.0)
    pen.begin_path()
    pen.move_to(0.33, 0)
    pen.quadratic_curve_to(0.25, 0.24, 0.0, 0.09)
    stroke(pen, 0.035, color)
  }
}

// The number that's also on the vent's button. It's drawn last, so that nothing hides it.
pub fn draw_vent_number(pen: Pen, vent: Vent, number: Int) {
  placed(pen, center_of_number(vent), () => {
    disc(pen, 0.0, 0.0, number_radius, "#0a1124")
    disc(pen, 0.0, 0.0, 0.2, "rgb({rgb_of(vent.kind)})")
    lettering(pen, "{number}", 0.3, "#0a1124")
  })
}

fn center_of_number(vent: Vent) -> Point {
  middle = center_of(vent.square)
  Point { x: middle.x - 0.42, y: middle.y - 0.42 }
}

// A number comes first, since it overhangs the squares above and to the left of its vent.
pub fn vent_picked(vents: [Vent], point: Point) -> Int? {
  numbered = vents.find_where(vent => point.distance_to(center_of_number(vent)) <= number_radius)
  if numbered is not none { return numbered }
  distances = vents.map(vent => point.distance_to(center_of(vent.square)))
  distances.find_where(distance => distance < reach and distances.all(other => distance <= other))
}
