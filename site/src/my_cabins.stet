// The cabins that the player has saved. Each change is made to the latest shelf, even another
// tab's.
import storage
import widgets/toasts
import ./rules/game { Game }
import ./rules/levels { Level }
import ./rules/shelf { Change, Name, Shelf, most_cabins }
import ./two_slots

pub const unsaved_warning =
  "This browser wouldn't save the change to My cabins, so a reload would lose it."

live reader = storage.slot("cabins", Shelf())
live writer = storage.slot("cabins", Shelf(), shows_notice: false)

// What the browser wouldn't save, which the next save makes again on whatever is stored by then.
var unsaved: List<Change> = []

pub live shelf = @reader.value.with_changes(@unsaved)
pub live is_unsaved = not @unsaved.is_empty()

// Says how it went, and returns false if there's no room.
pub fn save(id: Text, name: Name, level: Level) -> Bool {
  @reader.read_again()
  if not @shelf.has_room_for(id) {
    toasts.show(
      "There's room for only {most_cabins} cabins. Delete one to save this.",
      kind: :error,
    )
    return false
  }

  keep(Change { id, deed: :save(name, level) })
  if not @is_unsaved {
    toasts.show("Saved “{name}” in My cabins.", kind: :success, duration: 3s)
  }

  true
}

pub fn record_win(id: Text, level: Level, game: Game) {
  proved require game.outcome() == :won

  keep(Change { id, deed: :win(level, game.bursts_used()) })
}

pub fn rename(id: Text, name: Name) { keep(Change { id, deed: :rename(name) }) }

pub fn delete(id: Text) { keep(Change { id, deed: :delete }) }

fn keep(change: Change) {
  @unsaved.push(change)
  if not two_slots.save(@reader, @writer, () => @shelf) {
    return toasts.show(unsaved_warning, kind: :error, duration: 10s)
  }

  for name in @shelf.left_out(@unsaved) {
    toasts.show(
      "There's room for only {most_cabins} cabins, so “{name}” wasn't saved.",
      kind: :error,
      duration: 0s,
    )
  }

  @unsaved.clear()
}
