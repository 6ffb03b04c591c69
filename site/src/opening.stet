// Opens a cabin of which only the drawing is known. Its par is found afresh, and never taken on
// trust. checking.stet has what the player sees, and can do, meanwhile.
import widgets/toasts
import ./checker
import ./rules/drawing { Drawing }
import ./rules/faults { faults_of }
import ./rules/in_play { InPlay, Origin }
import ./rules/levels { Level }
import ./rules/made { no_win, plain_lesson }
import ./session
import ./workshop

pub data Request {
  name: Text,
  drawing: Text,
  origin: Origin,
  id: Text? = none,
  lesson: Text = plain_lesson,
  refusal: Refusal = Refusal { words: "can't be played", duration: 0s },
}

// The message for a cabin that fails its check. With a duration of 0s, it stays until it's closed.
pub data Refusal { words: Text, duration: Duration }

var latest_origin: Origin? = none

// Where the cabin that's being checked comes from.
pub live pending: Origin? = if open.running { @latest_origin } else { none }

pub action open(request: Request) {
  restart if running

  Request { name, origin, id, lesson, refusal, .. } = request
  @latest_origin = origin
  drawing = Drawing.of(request.drawing)
  level = await checker.check(drawing) else {
    reason = faults_of(drawing).first()?.words() else "{no_win}."
    toasts.show("“{name}” {refusal.words}. {reason}", kind: :error, duration: refusal.duration)
    return
  }

  session.open(InPlay { level: Level { ..level, name, lesson }, origin, id })
  workshop.close()
}

pub fn cancel() { open.stop() }
