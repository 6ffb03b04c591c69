// The stars and the Earth, which are painted once behind the whole page.
import browser
import math { tau }
import ./breakfast { draw_sparkle }
import ./pen { Pen, Point, disc, glow, placed, scatter }

pub const width = 1920.0
pub const height = 1200.0

const earth = Point { x: 1250.0, y: 3050.0 }
const earth_radius = 2150.0

pub fn draw(pen: Pen) {
  placed(pen, Point { x: 1600.0, y: 100.0 }, () => glow(pen, 900.0, "96 70 190", 0.2))
  for star in 0..420 {
    at = Point { x: scatter(star * 3) * width, y: scatter(star * 3 + 1) * height }

    // Stars are dimmer on the left, where they're behind text.
    brightness = scatter(star * 3 + 2) * min(at.x / 900.0, 1.0).powi(2)
    disc(pen, at.x, at.y, 0.5 + brightness, "rgb(220 230 255 / {0.12 + 0.65 * brightness})")
    if brightness > 0.96 {
      placed(pen, at, size: 8.0, () => draw_sparkle(pen, "#dfe8ff"))
    }
  }

  placed(pen, earth, () => draw_earth(pen))
}

fn draw_earth(pen: Pen) {
  globe = pen.create_radial_gradient(0, 0, earth_radius - 330.0, 0, 0, earth_radius + 90.0)
  globe.add_color_stop(0, "#071a3d")
  globe.add_color_stop(0.6, "#12458c")
  globe.add_color_stop(0.76, "#3f95e0")
  globe.add_color_stop(0.786, "#b5e4ff")
  globe.add_color_stop(0.81, "rgb(70 150 255 / 0.4)")
  globe.add_color_stop(1, "rgb(40 90 220 / 0)")
  pen.fill_style = globe
  pen.begin_path()
  pen.arc(0, 0, earth_radius + 90.0, 0, tau)
  pen.fill()

  // Clouds are seen more nearly edge on toward the horizon.
  for cloud in 0..150 {
    depth = 16.0 + 300.0 * scatter(cloud * 5 + 2000).powi(2)
    pen.save()
    pen.rotate(scatter(cloud * 5 + 2001) * 1.1 - 0.7)
    pen.translate(0, depth - earth_radius)
    pen.scale(1.0, 0.07 + depth / 1300.0)
    glow(pen, 30.0 + 90.0 * scatter(cloud * 5 + 2002), "235 245 255", 0.26)
    pen.restore()
  }
}
