// A cabin and everything in it at one moment, and how a running vent leads to the next.
import ./air { Air }
import ./cabin { Cabin }
import ./clumps { air_toward, haul, is_open_but_for_clumps, keeps_shapes }
import ./clumps_spec {
  drift_changes_no_pull, is_hauled, later_turns_change_nothing, stays_or_is_pulled, way_taken,
}
import ./drift { drift, is_step_nearer, reading_order_decides, takes_first_free_way }
import ./piece { Piece, is_sound }
import ./plan { Plan }
import ./settling { is_settled, settle, settles_by_touch }
import ./sticking { are_clumps_sound }

pub const steps_per_burst = 3

pub type Scene { pub readonly cabin: Frozen<Cabin>, pub readonly pieces: List<Piece> }
  claim is_sound(@cabin, @pieces) and are_clumps_sound(@pieces) and is_settled(@cabin, @pieces)

// It's none if a piece is outside the cabin, on top of another or not loose.
pub fn Scene.of(plan: Plan) -> Scene? {
  claim (result is not none)
    == (is_sound(plan.cabin, plan.pieces) and every piece in plan.pieces { piece.state == :loose })
  claim if result is some(scene) {
    scene.cabin == plan.cabin
      and scene.pieces.size == plan.pieces.size
      and every i, piece in plan.pieces {
        scene.pieces[i] == Piece { ..piece, state: scene.pieces[i].state }
      }
  }

  // A game opens with nothing stuck or filtered, except by the same touches as in a step.
  claim if result is some(scene) { settles_by_touch(plan.cabin, plan.pieces, scene.pieces) }

  if not plan.pieces.all(piece => piece.state == :loose and piece.is_within(plan.cabin)) {
    return none
  }

  for i, a in plan.pieces {
    for j, b in plan.pieces {
      if i != j and a.is_afloat() and b.is_at(a.square) { return none }
    }
  }

  Scene { cabin: Frozen.of(plan.cabin), pieces: settle(plan.cabin, plan.pieces) }
}

// The opening of the cabin that's drawn in this text, which has only the legend's symbols.
pub fn Scene.from_text(drawing: Str) -> Scene {
  Scene.of(plan.read(drawing)) else panic("a drawing has one piece to a square")
}

// How the air would run if this vent were switched on.
pub fn Scene.air(self, vent: Int) -> Air {
  claim result.vent == @cabin.vents[vent].square
  claim is_open_but_for_clumps(result, @cabin, @pieces)

  air_toward(@cabin.vents[vent].square, @cabin, @pieces)
}

// `after` has the same cabin and the very same pieces, what was in a filter is still in it, and
// every clump has its shape.
pub spec fn follows(before: Scene, after: Scene) -> Bool {
  identical(after.cabin, before.cabin)
    and after.pieces.size == before.pieces.size
    and keeps_shapes(before.pieces, after.pieces)
    and every i, piece in before.pieces {
      after.pieces[i].kind == piece.kind and (piece.is_afloat() or after.pieces[i] == piece)
    }
}

pub proof fn follows_in_turn(first: Scene, second: Scene, third: Scene) {
  require follows(first, second) and follows(second, third)
  claim follows(first, third)
}

// One step of a burst: loose pieces drift, clumps follow, and then things stick and are swallowed.
pub fn Scene.step(self, vent: Int) -> Scene {
  // No piece is lost or changed, and no clump is bent.
  claim follows(self, result)

  // A loose piece goes only nearer, by the first free way, and reading order settles any contest.
  claim every i, piece in @pieces {
    if piece.state == :loose and result.pieces[i].square != piece.square {
      is_step_nearer(piece.square, result.pieces[i].square, @air(vent))
    }
  }

  claim every i, piece in @pieces {
    takes_first_free_way(piece, result.pieces[i].square, drift(@pieces, @air(vent)), @air(vent))
  }

  claim reading_order_decides(@pieces, result.pieces, @air(vent))

  // Once the loose pieces have drifted, each clump takes its turn, and nothing else moves.
  claim every i in 0..@pieces.size {
    is_hauled(i, @cabin, drift(@pieces, @air(vent)), result.pieces, @air(vent))
  }

  // Then things stick and are swallowed, where they've come to rest.
  claim settles_by_touch(
    @cabin,
    haul(@cabin, drift(@pieces, @air(vent)), @air(vent)),
    result.pieces,
  )

  // The last three claims follow from those above, which rest on the clumps' turns and on what
  // `drift` and `haul` return. These three speak only of the scenes that the player sees, so they
  // could catch a slip that the code shares with the others.

  // A clump never goes against its pull, and one that's called wedged stays put.
  claim every i, piece in @pieces {
    stays_or_is_pulled(piece, result.pieces[i].square, @cabin, @pieces, @air(vent))
  }

  // Nothing moves while a clump covers the vent.
  claim if any piece in @pieces {
    piece.state is :clumped(_) and piece.square == @cabin.vents[vent].square
  } {
    every i, piece in @pieces { result.pieces[i].square == piece.square }
  }

  // The ring is lost only by landing on a filter itself.
  claim every i, piece in @pieces {
    if piece.kind == :ring and piece.is_afloat() and result.pieces[i].state is :filtered(filter) {
      result.pieces[i].square == @cabin.vents[filter].square
    }
  }

  air = @air(vent)
  drifted = drift(@pieces, air)
  moved = haul(@cabin, drifted, air)
  settled = settle(@cabin, moved)
  prove every i, piece in @pieces { is_hauled(i, @cabin, drifted, settled, air) } by {
    if piece.state is :clumped(clump) {
      later_turns_change_nothing(clump, @cabin, drifted, moved, settled, air)
    }
  }

  prove every i, piece in @pieces {
    stays_or_is_pulled(piece, moved[i].square, @cabin, @pieces, air)
  } by {
    if piece.state is :clumped(clump) {
      drift_changes_no_pull(clump, @cabin, @pieces, drifted, air)
      prove is_hauled(i, @cabin, drifted, moved, air)
    }
  }

  Scene { cabin: @cabin, pieces: settled }
}

// This scene, and then the one after each step of a burst.
pub fn Scene.burst(self, vent: Int) -> List<Scene> {
  claim result.size == steps_per_burst + 1 and result[0] == self
  claim every i in 0..steps_per_burst { result[i + 1] == result[i].step(vent) }
  claim follows(self, result[steps_per_burst])

  var scenes: List<Scene> = [self]
  for i in 0..steps_per_burst { scenes.push(scenes[i].step(vent)) }
  scenes
}

// The game and the solver go by this, and the forecast and the playback by `burst`.
pub fn Scene.after_burst(self, vent: Int) -> Scene {
  claim result == @step(vent).step(vent).step(vent)
  claim @burst(vent).last() == result
  claim follows(self, result)

  @burst(vent)[steps_per_burst]
}

// `by_vent` has a count for each vent, which is 0 for a fan.
pub data Tally { afloat: Int, by_vent: List<Int> }

// Where the pieces are.
pub fn Scene.tally(self) -> Tally {
  claim result.afloat + result.by_vent.sum() == @pieces.size
  claim result.afloat == @pieces.count(piece => piece.is_afloat())
  claim result.by_vent.size == @cabin.vents.size
  claim every vent, count in result.by_vent {
    count == @pieces.count(piece => piece.state == :filtered(vent))
  }

  var afloat = 0, by_vent = List.filled(@cabin.vents.size, 0)
  for piece in @pieces {
    if piece.state is :filtered(vent) { by_vent[vent] += 1 } else { afloat += 1 }
  }

  Tally { afloat, by_vent }
}
