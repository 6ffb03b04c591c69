// Finds a made cabin's par. A wrong one would be saved and sent to friends, so unlike the solver,
// this takes no short cut that isn't proved: it skips only a scene that's exactly like another.
import ./game { Game, Outcome, food_left, is_ring_lost }
import ./piece { Piece }
import ./scene { Scene, follows }

// Some run of this many bursts, or fewer, filters all the food and keeps the ring.
pub spec fn can_be_won(scene: Scene, bursts: Int) -> Bool {
  decreases max(bursts, 0)

  if bursts < 0 or is_ring_lost(scene) { return false }
  food_left(scene) == 0
    or (bursts > 0
      and any vent in 0..scene.cabin.vents.size { can_be_won(scene.after_burst(vent), bursts - 1) })
}

pub spec fn is_par(scene: Scene, bursts: Int) -> Bool {
  can_be_won(scene, bursts) and not can_be_won(scene, bursts - 1)
}

// A par can be played out. The game refuses a burst only if it's over or nothing would move, and
// neither is so on the way to a quickest win.
pub proof fn par_can_be_played(game: Game, par: Int, next: Scene) {
  require is_par(game.scene(), par) and par <= game.bursts_left()
  claim game.outcome() == if par == 0 { Outcome.won } else { Outcome.playing }
  claim if follows(game.scene(), next) and can_be_won(next, par - 1) {
    next.pieces != game.scene().pieces
  }
}

// The fewest bursts that win, or none if that's more than `limit`.
pub fn fewest_bursts(start: Scene, limit: Size) -> Size? {
  claim match result {
    some(par) => par <= limit and is_par(start, par)
    none => every bursts in 0..=limit { not can_be_won(start, bursts) }
  }

  if is_ring_lost(start) { return none }
  if food_left(start) == 0 { return 0 }
  var reached: List<Scene> = [start]
  for spent in 0..limit {
    invariant every scene in reached { identical(scene.cabin, start.cabin) and is_open(scene) }
    invariant every fewer in 0..spent { not can_be_won(start, fewer) }
    invariant every total: Int {
      if total >= spent {
        can_be_won(start, total) == any_can_be_won(reached, total - spent)
      }
    }

    prove not can_be_won(start, spent)
    further = one_burst_on(reached)

    if further.any(scene => food_left(scene) == 0) {
      prove any_can_be_won(further, 0)
      return spent + 1
    }

    reached = without_repeats(further, start)
  }

  none
}

spec fn is_open(scene: Scene) -> Bool { not is_ring_lost(scene) and food_left(scene) > 0 }

spec fn any_can_be_won(scenes: [Scene], bursts: Int) -> Bool {
  any scene in scenes { can_be_won(scene, bursts) }
}

// Each scene that one more burst can lead to without losing the ring.
fn one_burst_on(scenes: [Scene]) -> List<Scene> {
  proved require every scene in scenes { is_open(scene) }
  claim every next in result {
    not is_ring_lost(next) and any scene in scenes { identical(next.cabin, scene.cabin) }
  }

  claim every bursts: Int {
    if bursts > 0 {
      any_can_be_won(scenes, bursts) == any_can_be_won(result, bursts - 1)
    }
  }

  scenes.flat_map(scene => after_each_vent(scene))
}

fn after_each_vent(scene: Scene) -> List<Scene> {
  proved require is_open(scene)
  claim every next in result {
    not is_ring_lost(next) and identical(next.cabin, scene.cabin)
  }

  claim every bursts: Int {
    if bursts > 0 {
      can_be_won(scene, bursts) == any_can_be_won(result, bursts - 1)
    }
  }

  List
    .filled_by(scene.cabin.vents.size, vent => scene.after_burst(vent))
    .filter(next => not is_ring_lost(next))
}

fn without_repeats(scenes: [Scene], start: Scene) -> List<Scene> {
  proved require every scene in scenes { identical(scene.cabin, start.cabin) }
  claim every kept in result {
    any scene in scenes { identical(kept, scene) }
  }

  claim every scene in scenes {
    any kept in result { identical(kept, scene) }
  }

  var kept = List<Scene>(), seen = Set<List<Piece>>()
  for scene in scenes {
    invariant every pieces in seen {
      any one in kept { one.pieces == pieces }
    }

    if not seen.has(scene.pieces) {
      seen.add(scene.pieces)
      kept.push(scene)
    }
  }

  kept
}
