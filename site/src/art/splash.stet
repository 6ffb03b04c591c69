// A ring of drops or sparks that flies out from where something has happened.
import browser
import math { tau }
import ../rules/events { Event, EventKind }
import ./breakfast { draw_sparkle }
import ./pen { Pen, Point, center_of, disc, placed, scatter }

data Spray { color: Literal, count: Int, reach: F64 }

table spray_for(kind: EventKind) -> Spray {
  :stuck     => Spray { color: "#ff7aa8", count: 9, reach: 0.8 }
  :caught    => Spray { color: "#a5f5cd", count: 12, reach: 1.1 }
  :ring_lost => Spray { color: "#ff5a4a", count: 22, reach: 2.0 }
  :won       => Spray { color: "#ffe27a", count: 46, reach: 5.0 }
}

// Sparks fly further, and last longer, the more the event matters.
pub fn lifetime(event: Event) -> Duration {
  Duration.from_ms((350.0 + 300.0 * spray_for(event.kind).reach).to_int_clamped())
}

pub fn draw_splash(pen: Pen, event: Event, age: Duration) {
  spray = spray_for(event.kind)
  left = 1.0 - min(F64(age.ms()) / F64(lifetime(event).ms()), 1.0)
  middle = center_of(event.square)
  for i in 0..spray.count {
    angle = (F64(i) + scatter(i)) * tau / F64(spray.count)
    flown = 0.3 + spray.reach * (0.3 + 0.7 * scatter(i + 99)) * (1.0 - left * left)
    at = Point { x: middle.x + flown * angle.cos(), y: middle.y + flown * angle.sin() }
    if event.kind == :won {
      placed(pen, at, angle: angle * left, size: 0.3 * left, () => draw_sparkle(pen, spray.color))
    } else {
      disc(pen, at.x, at.y, 0.09 * left, spray.color)
    }
  }
}
