// The parts of a cabin that never move: its floor, its walls and its vents.
import ./grid { Square }

// Both draw air. A fan's grille keeps things out, and a filter swallows whatever lands on it.
pub table VentKind | label: Str {
  fan              | "Fan"
  filter           | "Filter"
}

pub data Vent { kind: VentKind, square: Square }

pub data Cabin {
  width: Int = 0,
  height: Int = 0,
  // Every square that a piece may float over, including the vents and the hatches.
  floor: Set<Square> = Set(),
  walls: Set<Square> = Set(),
  // To the rules a hatch is ordinary floor. It's only drawn differently.
  hatches: List<Square> = [],
  // A vent is known everywhere by its position in this list.
  vents: List<Vent> = [],
}

// What the player calls a vent, such as "Fan 2".
pub fn Cabin.vent_name(self, vent: Int) -> Text { "{@vents[vent].kind.label} {vent + 1}" }
