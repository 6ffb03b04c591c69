// Opens a cabin that comes from outside the page, or from the mirror. Its par is found afresh, and
// never taken on trust.
import widgets/dialog { AlertDialog }
import widgets/toasts
import ./checker
import ./mirror { MirrorCheck }
import ./rules/drawing { Drawing }
import ./rules/faults { faults_of }
import ./rules/in_play { InPlay, Origin }
import ./rules/levels { Level }
import ./rules/made { no_win }
import ./session
import ./workshop

var latest_origin: Origin? = none

// Where the cabin that's being checked comes from.
pub live pending: Origin? = if open.running { @latest_origin } else { none }

pub action open(name: Text, text: Text, origin: Origin, id: Text?) {
  restart if running

  @latest_origin = origin
  drawing = Drawing.of(text)
  level = await checker.check(drawing) else {
    reason = faults_of(drawing).first()?.words() else "{no_win}."
    if origin is :mirrored(_) {
      toasts.show("“{name}” can't be played in the mirror. {reason}", kind: :error, duration: 10s)
    } else {
      toasts.show("“{name}” can't be played. {reason}", kind: :error, duration: 0s)
    }

    return
  }

  lesson = if origin is :mirrored(original) { original.level.lesson } else { level.lesson }
  session.open(InPlay { level: Level { ..level, name, lesson }, origin, id })
  workshop.close()
}

// This keeps the player from beginning a game that's about to be replaced.
pub view Opening() {
  if mirror.is_checking { <MirrorCheck/> } else if open.running { <Checking is_delayed={true}/> }
}

pub view Checking(is_delayed: Bool) {
  <AlertDialog
    class="opening dark"
    class.delayed={is_delayed}
    aria-label="Opening a cabin"
    on.close={open.stop()}
    on.keydown={mirror.handle_key(event)}
  >
    <p><span class="spinner"></span>"Checking the cabin…"</p>
    <button on.click={open.stop()}>"Cancel"</button>
  </AlertDialog>
}
