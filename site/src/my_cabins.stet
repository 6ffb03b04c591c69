// The cabins that the player has saved. Each change is made to the latest shelf, even another
// tab's.
import storage
import widgets/toasts
import ./rules/game { Game }
import ./rules/levels { Level }
import ./rules/shelf { Name, Shelf, most_cabins }

pub const unsaved_warning =
  "This browser wouldn't save the change to My cabins, so a reload would lose it."

live stored = storage.slot("cabins", Shelf(), shows_notice: false)
pub live shelf = @stored.value
pub live is_unsaved = @stored.has_failed

// Says how it went, and returns false if there's no room.
pub fn save(id: Text, name: Name, level: Level) -> Bool {
  @stored.change(it => it.save(id, name, level)) catch _ {
    toasts.show(
      "There's room for only {most_cabins} cabins. Delete one to save this.",
      kind: :error,
    )
    return false
  }

  if @is_unsaved {
    warn()
  } else {
    toasts.show("Saved “{name}” in My cabins.", kind: :success, duration: 3s)
  }

  true
}

pub fn record_win(id: Text, level: Level, game: Game) {
  proved require game.outcome() == :won

  bursts = game.bursts_used()
  @stored.change(it => it.record(id, level, bursts))
  if @is_unsaved { warn() }
}

pub fn rename(id: Text, name: Name) {
  @stored.change(it => it.rename(id, name))
  if @is_unsaved { warn() }
}

pub fn delete(id: Text) {
  @stored.change(it => it.delete(id))
  if @is_unsaved { warn() }
}

fn warn() { toasts.show(unsaved_warning, kind: :error, duration: 10s) }
