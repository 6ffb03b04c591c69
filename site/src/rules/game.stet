// One attempt at a cabin: the bursts that have been run, and how it has turned out.
import ./scene { Scene, follows }

pub type Outcome = playing | won | ring_lost | out_of_bursts

// Why a burst wasn't run. It costs the player nothing.
pub type Refusal = game_over | nothing_would_move

pub type Game {
  pub readonly burst_limit: Size,
  // The scene at the start, and then after each burst.
  pub readonly scenes: List<Scene>,
}
  claim 1 <= @scenes.size <= @burst_limit + 1
  // Whatever has been run or undone, the original pieces are all there and no clump has been bent.
  claim every later in 0..@scenes.size {
    every earlier in 0..=later { follows(@scenes[earlier], @scenes[later]) }
  }

pub fn Game.new(take start: Scene, burst_limit: Size) -> Game {
  Game { burst_limit, scenes: [start] }
}

pub fn Game.scene(self) -> read Scene { @scenes[@scenes.size - 1] }

pub fn Game.bursts_used(self) -> Int { @scenes.size - 1 }

pub fn Game.bursts_left(self) -> Int { @burst_limit - @bursts_used() }

pub fn is_ring_lost(scene: Scene) -> Bool {
  scene.pieces.any(piece => not piece.is_food() and not piece.is_afloat())
}

pub fn food_left(scene: Scene) -> Int {
  scene.pieces.count(piece => piece.is_food() and piece.is_afloat())
}

pub fn Game.outcome(self) -> Outcome {
  // The player wins exactly when the ring is afloat and nothing else is.
  claim (result == :won)
    == every piece in @scene().pieces { (piece.kind == :ring) == (piece.state is not :filtered(_)) }
  claim if result == :playing { @bursts_left() > 0 }

  if is_ring_lost(@scene()) { return :ring_lost }
  if food_left(@scene()) == 0 { return :won }
  if @bursts_left() == 0 { :out_of_bursts } else { :playing }
}

// Runs one burst of a vent.
pub fn Game.run(edit self, vent: Int) {
  spec next = (old self).scene().after_burst(vent)
  claim succeeds == ((old self).outcome() == :playing and next.pieces != (old self).scene().pieces)
  claim if fails { identical(self, old self) } else { @scenes == old @scenes + [next] }

  if @outcome() != :playing { fail Refusal.game_over }
  after = @scene().after_burst(vent)
  if after.pieces == @scene().pieces { fail Refusal.nothing_would_move }
  @scenes.push(after)
}

// Takes back the latest burst, if there is one.
pub fn Game.undo(edit self) {
  claim @scenes == (old @scenes)[..max(old @scenes.size - 1, 1)]

  @scenes.truncate(max(@scenes.size - 1, 1))
}

pub fn Game.restart(edit self) {
  claim @scenes == [old @scenes[0]]

  @scenes.truncate(1)
}
