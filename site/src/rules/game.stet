// One attempt at a cabin: the bursts that have been run, and how it has turned out.
import ./scene { Scene, follows, follows_in_turn }

pub type Outcome = playing | won | ring_lost | out_of_bursts

// Why a burst wasn't run. It costs the player nothing.
pub type Refusal = game_over | nothing_would_move

pub type Game {
  pub readonly burst_limit: Size,
  // The scene at the start, and then after each burst.
  pub readonly scenes: List<Scene>,
}
  claim 1 <= @scenes.size <= @burst_limit + 1
  // Whatever has been run or undone, the original pieces are all there and no clump has been bent.
  claim every later in 0..@scenes.size {
    every earlier in 0..=later { follows(@scenes[earlier], @scenes[later]) }
  }
  // A scene is only ever reached by one burst, from a scene that was neither won nor lost.
  claim every i in 1..@scenes.size { is_one_burst(@scenes[i - 1], @scenes[i]) }
  // Nothing that the player does changes the limit, or the scene that the game began with.
  claim every method {
    @burst_limit == old @burst_limit and @scenes[0] == old @scenes[0]
  }

spec fn is_one_burst(before: Scene, after: Scene) -> Bool {
  not is_ring_lost(before)
    and food_left(before) > 0
    and any vent in 0..before.cabin.vents.size { before.after_burst(vent) == after }
}

pub fn Game.new(take start: Scene, burst_limit: Size) -> Game {
  claim result.burst_limit == burst_limit and result.scenes == [old start]

  Game { burst_limit, scenes: [start] }
}

pub fn Game.scene(self) -> read Scene {
  claim @scenes.last() == result

  @scenes[@scenes.size - 1]
}

pub fn Game.bursts_used(self) -> Int {
  claim result == @scenes[1..].size

  @scenes.size - 1
}

pub fn Game.bursts_left(self) -> Int {
  claim result >= 0 and @bursts_used() + result == @burst_limit

  @burst_limit - @bursts_used()
}

pub fn is_ring_lost(scene: Scene) -> Bool {
  scene.pieces.any(piece => not piece.is_food() and not piece.is_afloat())
}

pub fn food_left(scene: Scene) -> Int {
  claim result == scene.pieces.count(
    piece => piece.kind is :crumb | :droplet and piece.state is :loose | :clumped(_)
  )

  scene.pieces.count(piece => piece.is_food() and piece.is_afloat())
}

pub fn Game.outcome(self) -> Outcome {
  // The player wins exactly when the ring is afloat and nothing else is.
  claim (result == :won)
    == every piece in @scene().pieces { (piece.kind == :ring) == (piece.state is not :filtered(_)) }
  claim (result == :ring_lost)
    == any piece in @scene().pieces { piece.kind == :ring and piece.state is :filtered(_) }

  // Otherwise it goes on for just as long as there are bursts.
  claim if result == :playing { @bursts_left() > 0 }
  claim if result == :out_of_bursts { @bursts_left() == 0 }

  if is_ring_lost(@scene()) { return :ring_lost }
  if food_left(@scene()) == 0 { return :won }
  if @bursts_left() == 0 { :out_of_bursts } else { :playing }
}

// Runs one burst of a vent.
pub fn Game.run(edit self, vent: Int) {
  spec next = (old self).scene().after_burst(vent)
  claim succeeds == ((old self).outcome() == :playing and next.pieces != (old self).scene().pieces)
  claim if fails { identical(self, old self) } else { @scenes == old @scenes + [next] }

  // The page explains a refusal by its reason, so it has to be the right one.
  claim (fails :game_over) == ((old self).outcome() != :playing)

  if @outcome() != :playing { fail Refusal.game_over }
  after = @scene().after_burst(vent)
  if after.pieces == @scene().pieces { fail Refusal.nothing_would_move }
  prove every earlier in @scenes { follows(earlier, after) } by {
    follows_in_turn(earlier, @scene(), after)
  }

  @scenes.push(after)
}

// Takes back the latest burst, if there is one.
pub fn Game.undo(edit self) {
  claim @scenes == (old @scenes)[..max(old @scenes.size - 1, 1)]

  @scenes.truncate(max(@scenes.size - 1, 1))
}

pub fn Game.restart(edit self) {
  claim @scenes == [old @scenes[0]]

  @scenes.truncate(1)
}
