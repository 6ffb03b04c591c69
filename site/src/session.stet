// The level that's being played, and what the player can do to it.
import page
import ./aim
import ./effects
import ./my_cabins
import ./my_stars
import ./playback
import ./rules/events { celebration }
import ./rules/game { Game, Outcome }
import ./rules/hint { Hint, HintSearch }
import ./rules/in_play { InPlay }
import ./rules/levels { levels }
import ./rules/report
import ./rules/scene { Scene }
import ./rules/shelf { name_from }
import ./rules/spill { SpillSearch }

// This much searching takes about as long as a frame.
const searches_per_pause = 16

pub var in_play = InPlay { level: levels[my_stars.progress.first_unwon() else 0], origin: :listed }
pub live level = @in_play.level
pub live origin = @in_play.origin

pub var game = @level.new_game()

// The latest thing that there is to tell the player.
pub var notice = ""
pub var hint: Hint? = none

// Where the level is among the fifteen, if it's one of them.
pub live position = if @origin == :listed { levels.find(@level) } else { none }

// Which of My cabins the level is, so long as that one is there and has the level's squares.
pub live saved_id: Text? = match @in_play.id {
  some(id) if my_cabins.shelf.find(id, @level) is not none => id
  else => none
}

// A saved cabin can be renamed while it's in play.
pub live name: Text = if @saved_id is some(id) {
  my_cabins.shelf.cabins[id].name
} else {
  @level.name
}

// What's on the screen, which is behind the game during a playback.
pub live scene = if playback.step is some(step) { step.before } else { @game.scene() }
pub live outcome: Outcome = if playback.step is none { @game.outcome() } else { :playing }
pub live is_spilling = spill.running

// It's the player's turn, in a cabin that isn't about to be replaced.
pub live is_waiting = playback.step is none and not @is_spilling and @game.outcome() == :playing

// The game in play is always this level's, with this level's limit.
tested claim @game.burst_limit == @level.par + 2 and @game.scenes[0] == @level.start()

// A mirror image's wins have no way to reach its original's stars.
tested claim if @origin is :mirrored(original) {
  @position is none and (@in_play.id is none or @in_play.id != original.id)
}

// A playback shows a step of the very burst that the game ran last.
tested claim if playback.step is some(step) {
  @game.scenes.size > 1
    and is_part_of_burst(step, @game.scenes[@game.scenes.size - 2], @game.scene())
}

fn is_part_of_burst(step: playback.Step, start: Scene, end: Scene) -> Bool {
  scenes = start.burst(step.vent)
  scenes.last() == end and scenes.has(step.before) and step.after == step.before.step(step.vent)
}

// If the last burst is still being shown, the page skips to its end.
pub fn run(vent: Int) {
  before = copy @game.scene()
  @game.run(vent) catch refusal {
    if refusal == :nothing_would_move { answer(report.forecast(before, vent)) }
    return
  }

  record_any_win()
  start_turn()
  play_back(before, vent)
}

fn record_any_win() {
  if @game.outcome() != :won { return }
  if @position is not none {
    my_stars.record_win(@level.name, @game)
  } else if @saved_id is some(id) {
    my_cabins.record_win(copy id, copy @level, @game)
  }
}

// Puts the level in My cabins, with its stars if it has just been won.
pub fn save() {
  id = copy @saved_id else page.uuid()
  proper_name = name_from(@name) else panic("a level in play has a proper name")
  if not my_cabins.save(id, proper_name, copy @level) { return }
  @in_play.id = id
  record_any_win()
}

// A draft that's saved while it's in play goes on earning stars under its new id.
pub fn follow_id(former: Text, id: Text) { @in_play.replace_id(former, id) }

action play_back(start: Scene, vent: Int) {
  restart if running

  await playback.show(start, vent)
  @notice = report.account(start, vent)
  if @game.outcome() == :won { effects.show(celebration(@game.scene())) }
}

pub fn open(chosen: InPlay) {
  aim.clear()
  @in_play = chosen
  @game = @level.new_game()
  start_turn()
}

// This takes a moment. If the player goes on with the old level meanwhile, they keep it.
pub fn open_surprise() {
  start_turn()
  spill()
}

action spill() {
  restart if running

  answer("Spilling breakfast…")
  var search = SpillSearch(Random.below(1_000_000_000))
  found = await search_between_frames(() => search.advance())
  open(InPlay { level: found, origin: :spilled })
}

pub fn undo() {
  @game.undo()
  start_turn()
}

pub fn restart() {
  @game.restart()
  start_turn()
}

pub fn ask_for_hint() {
  if @game.outcome() != :playing { return }
  start_turn()
  think()
}

action think() {
  restart if running

  answer("Thinking…")
  var search = HintSearch(@game)
  found = await search_between_frames(() => search.advance())
  @hint = found
  answer(found.words(@game))
}

// Calls `advance` until it finds something, with pauses in which the page can draw and respond.
fn search_between_frames<T>(advance: fn() -> T?) -> T {
  loop {
    for _ in 0..searches_per_pause {
      if advance() is some(found) { return found }
    }

    await sleep(1ms)
  }
}

// Answers something that the player asked for. A forecast would cover that, so the aim is dropped.
fn answer(words: Str) {
  aim.clear()
  @notice = words
}

// Drops whatever belonged to the scene that has just been left.
fn start_turn() {
  play_back.stop()
  think.stop()
  spill.stop()
  playback.clear()
  @notice = ""
  @hint = none
}
