// Finds the shortest way to clean a cabin, for hints.
import ./game { food_left, is_ring_lost }
import ./scene { Scene }

data Attempt { scene: Scene, vents: List<Int> }

// The fewest vents to run, in order, that filter all the food and keep the ring. It's none if that
// can't be done within `limit` bursts.
pub fn solve(start: Scene, limit: Int) -> List<Int>? {
  if is_ring_lost(start) { return none }
  if food_left(start) == 0 { return some([]) }

  var seen = Set.of([afloat_in(start)])
  var attempts: List<Attempt> = [Attempt { scene: start, vents: [] }]
  for _ in 0..limit {
    var longer = List<Attempt>()
    for attempt in attempts {
      for vent in 0..start.cabin.vents.size {
        scene = attempt.scene.after_burst(vent)
        if is_ring_lost(scene) or seen.has(afloat_in(scene)) { continue }
        vents = attempt.vents + [vent]
        if food_left(scene) == 0 { return vents }
        seen.add(afloat_in(scene))
        longer.push(Attempt { scene, vents })
      }
    }

    attempts = longer
  }

  none
}

// Two scenes that look alike play alike, whichever crumb is which.
fn afloat_in(scene: Scene) -> List<(Int, Int, Int)> {
  afloat = scene.pieces.filter(piece => piece.is_afloat())
  afloat.map(piece => (piece.square.y, piece.square.x, Int(piece.kind))).sorted()
}
