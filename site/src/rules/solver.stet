// Finds the shortest way to clean a cabin, for a hint or for the par of a spill. Its short cuts are
// only tested, so a cabin that's drawn, saved, sent or mirrored gets its par from par.stet.
import ./game { food_left, is_ring_lost }
import ./scene { Scene }

// `vents` are the fewest to run, in order, that filter all the food and keep the ring.
pub type Answer = winnable(vents: List<Int>) | hopeless

data Attempt { scene: Scene, vents: List<Int> }

// In a hard cabin a search can take half a minute. So it goes a little at a time, and the page
// draws in between.
pub type Search { limit: Int, attempts: Deque<Attempt>, seen: Set<List<(Int, Int, Int)>> }

// Looks for a way to win within `limit` bursts.
pub fn Search.new(start: Scene, limit: Int) -> Search {
  var attempts = Deque<Attempt>()
  if not is_ring_lost(start) { attempts.push_back(Attempt { scene: start, vents: [] }) }
  Search { limit, attempts, seen: Set.of([afloat_in(start)]) }
}

// Takes the shortest attempt one burst further in each way. It's none while there's more to do.
pub fn Search.advance(edit self) -> Answer? {
  attempt = @attempts.pop_front() else return :hopeless
  if food_left(attempt.scene) == 0 { return :winnable(attempt.vents) }
  if attempt.vents.size >= @limit { return none }
  for vent in 0..attempt.scene.cabin.vents.size {
    scene = attempt.scene.after_burst(vent)
    if is_ring_lost(scene) or @seen.has(afloat_in(scene)) { continue }
    vents = attempt.vents + [vent]
    if food_left(scene) == 0 { return :winnable(vents) }
    @seen.add(afloat_in(scene))
    @attempts.push_back(Attempt { scene, vents })
  }

  none
}

// Two scenes that look alike play alike, whichever crumb is which.
fn afloat_in(scene: Scene) -> List<(Int, Int, Int)> {
  afloat = scene.pieces.filter(piece => piece.is_afloat())
  afloat.map(piece => (piece.square.y, piece.square.x, Int(piece.kind))).sorted()
}
