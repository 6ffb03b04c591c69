// How far each square is from the running vent, by the shortest route that air can take.
import ./grid { Direction, Square }

pub type Air {
  pub readonly vent: Square,
  // The squares that air can pass through.
  pub readonly open: Set<Square>,
  // A square that's left out is in still air.
  pub readonly distances: Map<Square, Int>,
}
  // The air runs unless the vent itself is covered, and only ever through open squares.
  claim if @open.has(@vent) { @distances.get(@vent) == 0 } else { @distances.is_empty() }
  claim every square, distance in @distances { @open.has(square) and distance >= 0 }
  // From any square that it reaches, some step leads one square nearer the vent.
  claim every square, distance in @distances {
    square == @vent or has_neighbor_at(@distances, square, distance - 1)
  }
  // It reaches every open square beside one that it reaches, and misses no short cut.
  claim every square, distance in @distances {
    has_neighbors_within(@open, @distances, square, distance + 1)
  }

spec fn has_neighbor_at(distances: Map<Square, Int>, square: Square, distance: Int) -> Bool {
  any next, its_distance in distances { next.touches(square) and its_distance == distance }
}

spec fn has_neighbors_within(
  open: Set<Square>,
  distances: Map<Square, Int>,
  square: Square,
  limit: Int,
) -> Bool {
  every next in open {
    if next.touches(square) { distances.get(next) is some(distance) and distance <= limit }
  }
}

// Spreads out from the vent, one ring of squares at a time.
pub fn Air.new(take open: Set<Square>, vent: Square) -> Air {
  claim result.vent == vent and result.open == old open

  var distances = Map<Square, Int>()
  if not open.has(vent) { return Air { vent, open, distances } }
  distances[vent] = 0
  var edge: List<Square> = [vent], radius = 0
  while not edge.is_empty() {
    invariant distances.get(vent) == 0 and radius >= 0
    invariant every square in edge { distances.get(square) == radius }
    invariant every square, distance in distances { open.has(square) and 0 <= distance <= radius }
    invariant every square, distance in distances { distance < radius or edge.has(square) }
    invariant every square, distance in distances {
      square == vent or has_neighbor_at(distances, square, distance - 1)
    }

    invariant every square, distance in distances {
      distance == radius or has_neighbors_within(open, distances, square, distance + 1)
    }

    radius += 1
    edge = spread(open, edit distances, edge, radius)
  }

  Air { vent, open, distances }
}

// Gives `distance` to the open squares beside `edge` that have none yet, and returns those.
fn spread(
  open: Set<Square>,
  edit distances: Map<Square, Int>,
  edge: [Square],
  distance: Int,
) -> List<Square> {
  claim every square, known in old distances { distances.get(square) == known }
  claim every square, _ in distances { (old distances).has(square) or result.has(square) }
  claim every square in result { distances.get(square) == distance and open.has(square) }
  claim every square in result {
    any from in edge { from.touches(square) }
  }

  claim has_spread_from(edge, open, distances)

  var reached = List<Square>()
  for done, from in edge {
    invariant has_spread_from(edge[..done], open, distances)

    beside = from.neighbors()
    for tried, next in beside {
      invariant has_spread_from(edge[..done], open, distances)
      invariant every square in beside[..tried] { distances.has(square) or not open.has(square) }

      if open.has(next) and not distances.has(next) {
        distances[next] = distance
        reached.push(next)
      }
    }
  }

  reached
}

spec fn has_spread_from(edge: [Square], open: Set<Square>, distances: Map<Square, Int>) -> Bool {
  every from in edge {
    every next in open {
      if next.touches(from) { distances.has(next) }
    }
  }
}

// It isn't while the vent is covered.
pub fn Air.is_running(self) -> Bool {
  claim result == (@distance(@vent) is not none)

  @open.has(@vent)
}

// How many steps it is to the vent, or none if the air is still there.
pub fn Air.distance(self, square: Square) -> Int? {
  // There's a route that's this short, and `no_route_is_shorter` says that it's the best.
  claim if result is some(steps) {
    @open.has(square)
      and if square == @vent { steps == 0 } else { has_neighbor_at(@distances, square, steps - 1) }
  }

  @distances.get(square)
}

// Whether a step from `square` in this direction leads one square nearer the vent.
pub fn Air.flows(self, square: Square, direction: Direction) -> Bool {
  here = @distance(square) else return false
  @distance(square.toward(direction)) == here - 1
}

// No walk to the vent over open squares is shorter than the air's route, and wherever there's such
// a walk, the air isn't still.
pub proof fn no_route_is_shorter(air: Air, walk: [Square]) {
  require walk.size > 0 and walk[0] == air.vent
  require every i in 0..walk.size { air.open.has(walk[i]) }
  require every i in 1..walk.size { walk[i].touches(walk[i - 1]) }
  claim air.distance(walk[walk.size - 1]) is some(distance) and distance < walk.size

  if walk.size > 1 { no_route_is_shorter(air, walk[..walk.size - 1]) }
}
