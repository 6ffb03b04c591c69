// Small tools for drawing. Lengths are in squares, since the picture scales the pen to the cabin.
import browser
import math { tau }
import ../rules/grid { Square }

pub type Pen = CanvasRenderingContext2D

pub data Point { x: F64, y: F64 }

pub fn center_of(square: Square) -> Point {
  Point { x: F64(square.x) + 0.5, y: F64(square.y) + 0.5 }
}

// The point that's this share of the way to `other`.
pub fn Point.toward(self, other: Point, share: F64) -> Point {
  Point { x: @x + (other.x - @x) * share, y: @y + (other.y - @y) * share }
}

pub fn Point.distance_to(self, other: Point) -> F64 { (other.x - @x).hypot(other.y - @y) }

// A number from 0 to 1 that looks random, but is always the same for one seed.
pub fn scatter(seed: Int) -> F64 {
  ((F64(seed) * 12.9898 + 4.1).sin() * 43758.5453).floor_mod(1.0)
}

// Draws with the origin moved to `at`, and then puts the pen back as it was.
pub fn placed(pen: Pen, at: Point, draw: fn(), angle: F64 = 0.0, size: F64 = 1.0) {
  pen.save()
  pen.translate(at.x, at.y)
  pen.rotate(angle)
  pen.scale(size, size)
  draw()
  pen.restore()
}

pub fn disc(pen: Pen, x: F64, y: F64, radius: F64, color: Str) {
  pen.begin_path()
  pen.arc(x, y, radius, 0, tau)
  pen.fill_style = color
  pen.fill()
}

pub fn circle(pen: Pen, radius: F64, width: F64, color: Str) {
  pen.begin_path()
  pen.arc(0, 0, radius, 0, tau)
  stroke(pen, width, color)
}

// A rounded rectangle round the origin.
pub fn plate(pen: Pen, width: F64, height: F64, corner: F64, color: Str) {
  pen.begin_path()
  pen.round_rect(-width / 2.0, -height / 2.0, width, height, corner)
  pen.fill_style = color
  pen.fill()
}

// A soft light round the origin. `rgb` is three numbers, such as "255 200 0".
pub fn glow(pen: Pen, radius: F64, rgb: Str, strength: F64) {
  light = pen.create_radial_gradient(0, 0, 0, 0, 0, radius)
  light.add_color_stop(0, "rgb({rgb} / {strength})")
  light.add_color_stop(1, "rgb({rgb} / 0)")
  pen.fill_style = light
  pen.fill_rect(-radius, -radius, 2.0 * radius, 2.0 * radius)
}

// Starts a path that goes through these points.
pub fn path_through(pen: Pen, points: [Point]) {
  pen.begin_path()
  for point in points { pen.line_to(point.x, point.y) }
}

pub fn stroke(pen: Pen, width: F64, color: Str) {
  pen.line_width = width
  pen.line_cap = :round
  pen.line_join = :round
  pen.stroke_style = color
  pen.stroke()
}

// Text centered on the origin. Browsers round tiny fonts, so it's set large and scaled down.
pub fn lettering(pen: Pen, text: Str, height: F64, color: Str) {
  pen.save()
  pen.scale(height / 40.0, height / 40.0)
  pen.font = "bold 40px system-ui, sans-serif"
  pen.text_align = :center
  pen.fill_style = color
  pen.fill_text(text, 0, 14)
  pen.restore()
}
