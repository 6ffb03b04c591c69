// Says in words what a burst does.
import ./clumps { wedged }
import ./game { food_left, is_ring_lost }
import ./scene { Scene }

data Effect { moved: Int, filtered: Int, wedged: Int, loses_ring: Bool }

fn effect_of(before: Scene, vent: Int) -> Effect {
  // What's foretold, or told afterward, is what the game does.
  claim result.loses_ring == is_ring_lost(before.after_burst(vent))
  claim result.filtered == food_left(before) - food_left(before.after_burst(vent))

  scenes = before.burst(vent)
  after = scenes[scenes.size - 1]
  var moved = 0
  for i, piece in before.pieces {
    if scenes.any(scene => scene.pieces[i].square != piece.square) { moved += 1 }
  }

  Effect {
    moved,
    filtered: food_left(before) - food_left(after),
    wedged: wedged(after.cabin, after.pieces, after.air(vent)).size,
    loses_ring: is_ring_lost(after),
  }
}

// What a burst of this vent would do.
pub fn forecast(scene: Scene, vent: Int) -> Text {
  name = scene.cabin.vent_name(vent)
  effect = effect_of(scene, vent)
  if not scene.air(vent).is_running() { return "{name} is choked by a clump." }
  if effect.moved == 0 { return "{name} wouldn't move anything." }
  if effect.loses_ring { return "Careful! {name} would lose the ring." }
  "{name} would {effect.in_words("move", "filter", "wedge")}."
}

// What a burst of this vent did, when it was run from `before`.
pub fn account(before: Scene, vent: Int) -> Text {
  name = before.cabin.vent_name(vent)
  effect = effect_of(before, vent)
  if effect.loses_ring { return "{name} lost the ring." }
  "{name} {effect.in_words("moved", "filtered", "wedged")}."
}

fn Effect.in_words(self, move: Str, filter: Str, wedge: Str) -> Text {
  var parts: List<Text> = ["{move} {@moved.with_noun("piece", "pieces")}"]
  if @filtered > 0 { parts.push("{filter} {@filtered}") }
  if @wedged > 0 { parts.push("{wedge} {@wedged.with_noun("clump", "clumps")}") }
  last = parts.size - 1
  if last == 0 { parts[0] } else { "{parts[..last].join(", ")} and {parts[last]}" }
}
