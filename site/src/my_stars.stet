// The player's stars in the fifteen cabins. my_cabins.stet keeps those of a saved cabin.
import storage
import ./rules/game { Game }
import ./rules/progress { Progress, Win }
import ./two_slots

live reader = storage.slot("progress", Progress {})
live writer = storage.slot("progress", Progress {})
var unsaved: List<Win> = []

pub live progress = @reader.value.with_wins(@unsaved)

pub fn record_win(name: Text, game: Game) {
  proved require game.outcome() == :won

  @unsaved.push(Win { level: name, bursts: game.bursts_used() })
  if two_slots.save(@reader, @writer, () => @progress) { @unsaved.clear() }
}
