// The keyboard's shortcuts.
import widgets/shortcuts { Command, Keys }
import ./rules/legend { Thing }
import ./session
import ./workshop

pub type Action =
  | run(vent: Int)
  | undo
  | restart
  | hint
  | mirror
  | choose(Thing)
  | undo_stroke
  | cabins
  | sound
  | help

const digits: List<Keys> = ["1", "2", "3", "4", "5", "6", "7", "8", "9"]
const undo_keys: List<Keys> = ["z", "mod+z"]

const game_shortcuts: List<Command<Action>> = [
  Command { id: :undo, label: "Undo", keys: "z" },
  Command { id: :restart, label: "Restart", keys: "r" },
  Command { id: :hint, label: "Hint", keys: "h" },
  Command { id: :mirror, label: "Mirror", keys: "f" },
]

const workshop_shortcuts = Thing.all.map(brush => {
  Command { id: Action.choose(brush), label: brush.label, keys: digits[Int(brush)] }
}) + undo_keys.map(keys => Command { id: Action.undo_stroke, label: "Undo", keys })

const other_shortcuts: List<Command<Action>> = [
  Command { id: :cabins, label: "Cabins", keys: "c" },
  Command { id: :sound, label: "Sound on or off", keys: "m" },
  Command { id: :help, label: "How to play", keys: "?" },
]

live vent_shortcuts = List.filled_by(session.scene.cabin.vents.size, vent => {
  Command { id: Action.run(vent), label: session.scene.cabin.vent_name(vent), keys: digits[vent] }
})

pub live shortcuts_now = if workshop.is_open {
  workshop_shortcuts + other_shortcuts
} else {
  @vent_shortcuts + game_shortcuts + other_shortcuts
}

var listener = shortcuts.Listener()

// A key that's held down acts only once, so that it doesn't spend every burst.
pub fn action_for(event: KeyEvent) -> Action? {
  if event.repeat { return none }
  @listener.press(event, @shortcuts_now)
}
