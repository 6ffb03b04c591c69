// Opens a cabin that comes from outside the page, or from the mirror. Its par is found afresh, and
// never taken on trust.
import widgets/dialog { AlertDialog }
import widgets/toasts
import ./checker
import ./rules/drawing { Drawing }
import ./rules/faults { faults_of }
import ./rules/levels { Level }
import ./rules/made { no_win }
import ./session { Origin }
import ./workshop

pub action open(name: Text, text: Text, origin: Origin, id: Text?) {
  restart if running

  drawing = Drawing.of(text)
  level = await checker.check(drawing) else {
    reason = faults_of(drawing).first()?.words() else "{no_win}."
    if origin is :mirrored(_) {
      toasts.show("“{name}” can't be played in the mirror. {reason}", kind: :error, duration: 10s)
    } else {
      toasts.show("“{name}” can't be played. {reason}", kind: :error, duration: 0s)
    }

    return
  }

  lesson = if origin is :mirrored(original) { original.level.lesson } else { level.lesson }
  session.open(Level { ..level, name, lesson }, origin, id: id)
  workshop.close()
}

// This keeps the player from beginning a game that's about to be replaced.
pub view Opening() {
  if open.running {
    <AlertDialog class="opening dark" aria-label="Opening a cabin" on.close={open.stop()}>
      <p><span class="spinner"></span>"Checking the cabin…"</p>
      <button on.click={open.stop()}>"Cancel"</button>
    </AlertDialog>
  }
}
