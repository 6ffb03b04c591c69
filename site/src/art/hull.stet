// The cabin's padded floor, its walls and its hatches.
import browser
import math { pi }
import ../rules/cabin { Cabin }
import ../rules/grid { Direction, Square }
import ./pen { Pen, Point, center_of, disc, placed, plate, scatter, stroke }

pub fn draw_floor(pen: Pen, cabin: Cabin) {
  // The backing reaches to the middle of the walls, which are thinner than a square.
  pen.fill_style = "#111c33"
  for square in cabin.floor {
    pen.fill_rect(F64(square.x) - 0.4, F64(square.y) - 0.4, 1.8, 1.8)
  }

  for square in cabin.floor {
    color = if (square.x + square.y) % 2 == 0 { "#22355a" } else { "#1f3052" }
    placed(pen, center_of(square), () => plate(pen, 0.94, 0.94, 0.14, color))
  }
}

pub fn draw_walls(pen: Pen, cabin: Cabin) {
  // Each coat is narrower and lighter than the last, which makes the walls look rounded.
  coat_walls(pen, cabin, 0.0, 1.0, "rgb(3 7 20 / 0.5)")
  coat_walls(pen, cabin, 0.0, 0.9, "#66739a")
  coat_walls(pen, cabin, -0.035, 0.78, "#aeb9d2")
  coat_walls(pen, cabin, -0.06, 0.56, "#d5dcea")
  for square in cabin.walls { draw_fitting(pen, cabin, square) }
  for square in cabin.hatches { draw_hatch(pen, cabin, square) }
}

fn coat_walls(pen: Pen, cabin: Cabin, drop: F64, width: F64, color: Str) {
  pen.begin_path()
  for square in cabin.walls {
    from = center_of(square)
    for next in square.neighbors().filter(next => cabin.walls.has(next)) {
      to = from.toward(center_of(next), 0.5)
      pen.move_to(from.x, from.y + drop)
      pen.line_to(to.x, to.y + drop)
    }

    // A pillar has no neighbors, so this dot is all that there is of it.
    pen.move_to(from.x, from.y + drop)
    pen.line_to(from.x + 0.001, from.y + drop)
  }

  stroke(pen, width, color)
}

fn has_wall(cabin: Cabin, square: Square, way: Direction) -> Bool {
  cabin.walls.has(square.toward(way))
}

// A handrail, a row of lamps or a rivet, so that the walls aren't bare.
fn draw_fitting(pen: Pen, cabin: Cabin, square: Square) {
  is_level = has_wall(cabin, square, :left) and has_wall(cabin, square, :right)
  is_upright = has_wall(cabin, square, :up) and has_wall(cabin, square, :down)
  choice = if is_level == is_upright { 1.0 } else { scatter(square.x * 31 + square.y * 7) }
  middle = center_of(square)
  placed(
    pen,
    Point { ..middle, y: middle.y - 0.05 },
    angle: if is_upright { pi / 2.0 } else { 0.0 },
    () => {
      if choice < 0.25 {
        plate(pen, 0.6, 0.11, 0.055, "#f08a4b")
      } else if choice < 0.42 {
        plate(pen, 0.56, 0.22, 0.07, "#39466a")
        for i, color in ["#7ee2b8", "#7cc8ff", "#ffd166"] {
          disc(pen, F64(i - 1) * 0.15, 0.0, 0.04, color)
        }
      } else {
        disc(pen, 0.0, 0.0, 0.04, "#9da9c4")
      }
    },
  )
}

// A striped jamb on each wall that the hatch passes between.
fn draw_hatch(pen: Pen, cabin: Cabin, square: Square) {
  for way in Direction.all.filter(way => has_wall(cabin, square, way)) {
    jamb = center_of(square).toward(center_of(square.toward(way)), 0.62)
    placed(pen, jamb, angle: if way.dx == 0 { 0.0 } else { pi / 2.0 }, () => {
      plate(pen, 0.96, 0.24, 0.06, "#ffc94d")
      pen.clip()
      pen.begin_path()
      for stripe in -2..=2 {
        pen.move_to(F64(stripe) * 0.26 - 0.14, 0.14)
        pen.line_to(F64(stripe) * 0.26 + 0.14, -0.14)
      }

      stroke(pen, 0.09, "#232a40")
    })
  }
}
