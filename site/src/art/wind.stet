// Shows which way the air runs on each square, and where it's still.
import browser
import ../rules/air { Air }
import ../rules/cabin { Cabin }
import ../rules/grid { Direction }
import ./pen { Pen, center_of, placed, plate, stroke }

// `phase` grows by 1 as the arrows travel one square, and `strength` is from 0 to 1.
pub fn draw_wind(pen: Pen, cabin: Cabin, air: Air, phase: F64, strength: F64) {
  travel = phase.floor_mod(1.0)
  for square in cabin.floor {
    if air.distance(square) is none {
      placed(pen, center_of(square), () => plate(pen, 1.0, 1.0, 0.0, "rgb(4 8 20 / 0.62)"))
    }
  }

  for square in cabin.floor {
    way = Direction.all.first_where(way => air.flows(square, way)) else continue
    at = center_of(square).toward(center_of(square.toward(way)), travel * 0.8 - 0.3)

    // Each arrow fades in and out, so that nobody sees it jump back to its start.
    opacity = strength * 4.0 * travel * (1.0 - travel)
    placed(pen, at, angle: F64(way.dy).atan2(F64(way.dx)), () => draw_arrow(pen, opacity))
  }
}

fn draw_arrow(pen: Pen, opacity: F64) {
  pen.begin_path()
  pen.move_to(-0.06, -0.11)
  pen.line_to(0.06, 0)
  pen.line_to(-0.06, 0.11)
  stroke(pen, 0.045, "rgb(150 215 255 / {opacity})")
}
