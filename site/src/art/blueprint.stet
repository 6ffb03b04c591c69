// What the Workshop draws round a cabin: its grid, its cursor and its mistakes.
import browser
import ../rules/drawing { most_columns, most_rows }
import ../rules/grid { Square }
import ./pen { Pen, Point, center_of, lettering, path_through, placed, plate, stroke }

// The squares that can be painted, which show wherever there's nothing but outside.
pub fn draw_grid(pen: Pen) {
  for y in 0..most_rows {
    for x in 0..most_columns { draw_outside(pen, Square { x, y }) }
  }
}

pub fn draw_outside(pen: Pen, square: Square) {
  placed(pen, center_of(square), () => {
    plate(pen, 0.92, 0.92, 0.14, "rgb(8 14 32 / 0.7)")
    stroke(pen, 0.025, "#2b3a60")
  })
}

// The game shows a hatch only by the walls beside it, and one that's just been painted may have
// none.
pub fn draw_sill(pen: Pen, square: Square) {
  placed(pen, center_of(square), () => {
    for y in [-0.1, 0.1] {
      path_through(pen, [Point { x: -0.2, y }, Point { x: 0.2, y }])
      stroke(pen, 0.07, "#ffc94d")
    }
  })
}

pub fn draw_mistake(pen: Pen, square: Square) { frame(pen, square, 0.86, "#ff5544") }

pub fn draw_unknown(pen: Pen, square: Square) {
  draw_mistake(pen, square)
  placed(pen, center_of(square), () => lettering(pen, "?", 0.6, "#ff8a7a"))
}

// It has a dark edge, so that it shows on a wall too.
pub fn draw_cursor(pen: Pen, square: Square) {
  frame(pen, square, 0.78, "#0a1124")
  frame(pen, square, 0.9, "#ffd25e")
}

fn frame(pen: Pen, square: Square, side: F64, color: Str) {
  placed(pen, center_of(square), () => {
    pen.begin_path()
    pen.round_rect(-side / 2.0, -side / 2.0, side, side, 0.14)
    stroke(pen, 0.09, color)
  })
}
