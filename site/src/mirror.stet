// Goes from the cabin in play to its mirror image, and back.
import browser
import ./keys
import ./opening { Checking }
import ./rules/made { mirror_image }
import ./session

// Most checks are over by then. style.css delays the dialog of any other check as long.
const dialog_delay = 300ms

pub live is_checking = opening.pending is some(:mirrored(_))

// An image that's still being checked counts as opened, so a second press always goes back.
pub fn toggle() {
  claim never uses Storage.set

  origin = copy opening.pending else session.origin
  if origin is :mirrored(original) {
    opening.open.stop()
    session.open(original)
  } else {
    // The image is checked like any new cabin, and has no id under which to earn stars.
    opening.open(session.name, mirror_image(session.level), :mirrored(session.in_play), none)
  }
}

// The only keys that work during the check.
pub fn handle_key(event: KeyEvent) {
  if not @is_checking { return }
  if event.key == "Escape" { opening.open.stop() }
  if keys.action_for(event) == :mirror { toggle() }
}

// A dialog shuts off the button even while it can't be seen. So this one is drawn late, and until
// then it's the other controls that are shut off.
pub view MirrorCheck() {
  var is_covered = false

  task cover {
    // The listener lasts as long as the view, and mustn't shut off Cancel.
    document.on_click(event => if not @is_covered { stop_unless_on_mirror(event) }, capture: true)
    await sleep(dialog_delay)
    @is_covered = true
  }

  if @is_covered { <Checking is_delayed={false}/> }
}

fn stop_unless_on_mirror(click: Event) {
  if click.target?.as<Element>()?.closest("#mirror") is none { click.stop_propagation() }
}
