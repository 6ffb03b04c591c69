// Keeps the player from a game that's about to be replaced, while opening.stet checks a cabin.
//
// Escape and Cancel work during any check. During a mirror image's, F is a second press of Mirror,
// and so is the button until the dialog covers it. Nothing else works.
import browser
import widgets/dialog { AlertDialog }
import ./keys
import ./mirror
import ./opening

// Most checks are over by then, and their dialog is never seen.
const dialog_delay = 300ms

helper dialog_timer() {
  pub var is_up = false

  task count_down {
    await sleep(dialog_delay)
    @is_up = true
  }
}

live is_for_mirror = opening.pending is some(:mirrored(_))

pub view Checking() {
  if @is_for_mirror { <MirrorCheck/> } else if opening.pending is not none { <PlainCheck/> }
}

// The dialog shuts off the whole page at once, even while it's unseen.
view PlainCheck() {
  live timer = dialog_timer()

  <CheckDialog class.unseen={not @timer.is_up}/>
}

// That would shut off Mirror's button too. So here the dialog isn't drawn until it's to be seen,
// and before then the page's clicks and keys are taken one by one.
view MirrorCheck() {
  live timer = dialog_timer()

  task take_clicks {
    // The listener lasts as long as the view, and mustn't shut off Cancel.
    document.on_click(event => if not @timer.is_up { stop_unless_on_mirror(event) }, capture: true)
  }

  // A key that's pressed in a dialog never reaches the page's handler.
  if @timer.is_up { <CheckDialog on.keydown={_ = take_key(event)}/> }
}

view CheckDialog(...AlertDialog) {
  <AlertDialog class="opening dark" aria-label="Opening a cabin" on.close={opening.cancel()} ...>
    <p><span class="spinner"></span>"Checking the cabin…"</p>
    <button on.click={opening.cancel()}>"Cancel"</button>
  </AlertDialog>
}

// Takes every key during a mirror image's check. At any other time it returns false.
pub fn take_key(event: KeyEvent) -> Bool {
  if not @is_for_mirror { return false }
  if event.key == "Escape" { opening.cancel() }
  if keys.action_for(event) == :mirror { mirror.toggle() }
  true
}

fn stop_unless_on_mirror(click: Event) {
  if click.target?.as<Element>()?.closest("#mirror") is none { click.stop_propagation() }
}
