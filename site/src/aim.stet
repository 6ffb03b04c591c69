// The vent that the player is thinking of running, and what it would do. A mouse aims by pointing
// and a keyboard by the focus. A finger can do neither, so its first tap aims and its second runs.
import ./rules/report
import ./rules/scene { Scene }
import ./session

pub data Forecast { vent: Int, scenes: List<Scene> }

var aimed: Int? = none
var is_by_finger = false

pub live forecast: Forecast? = if session.is_waiting and @aimed is some(vent) {
  Forecast { vent, scenes: session.scene.burst(vent) }
} else {
  none
}

pub live words: Text? = @forecast.map(it => {
  would_move = it.scenes[1] != it.scenes[0]
  report.forecast(it.scenes[0], it.vent)
    + if @is_by_finger and would_move { " Tap again to run it." } else { "" }
})

pub fn clear() { @aimed = none }

pub fn notice_pointer(event: PointerEvent) { @is_by_finger = event.touch }

pub fn notice_keyboard() { @is_by_finger = false }

pub fn hover(vent: Int?, event: PointerEvent) {
  if event.touch { return }
  @is_by_finger = false
  @aimed = vent
}

// A tap moves the focus too, which mustn't count as the first tap.
pub fn focus(vent: Int) {
  if not @is_by_finger { @aimed = vent }
}

pub fn blur(vent: Int) {
  if not @is_by_finger and @aimed == vent { @aimed = none }
}

// A click or a tap, which may have missed all the vents. A finger runs only the vent whose forecast
// is showing, and during a playback none is.
pub fn press(target: Int?) {
  is_confirmed = not @is_by_finger or @forecast?.vent == target
  if is_confirmed and target is some(vent) { session.run(vent) }

  // Even a vent that was refused stays aimed at, since its forecast shows why.
  @aimed = target
}
