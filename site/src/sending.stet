// Copies a cabin's link, and opens the one that's in the page's address.
import browser
import router
import widgets/dialog { Dialog }
import widgets/toasts
import ./opening { Request }
import ./rules/in_play { InPlay }
import ./rules/link
import ./session
import ./workshop

// The clipboard is behind a port so that a test can have it refuse.
pub port Copier {
  write(text: Str) within 1m -> copied | refused
}

pub data BrowserCopier {}

pub BrowserCopier is Copier {
  fn write(self, text: Str) -> Copier.write {
    if await Clipboard.write(text) { :copied } else { :refused }
  }
}

// A link that the browser wouldn't copy.
var uncopied: Text? = none

pub action copy_link(name: Text, drawing: Text) {
  skip if running

  address = "{window.origin}{window.location.pathname}#{link.fragment_for(name, drawing)}"
  if await Copier.write(address) is :copied {
    toasts.show("Link copied.", kind: :success, duration: 3s)
  } else {
    @uncopied = address
  }
}

pub view UncopiedLink() {
  if @uncopied is some(address) {
    <Dialog class="uncopied dark" aria-label="The cabin's link" on.close={@uncopied = none}>
      <label>
        "This browser wouldn't copy the link, so here it is."
        <textarea readonly autofocus value={address} on.mount={element.select()}></textarea>
      </label>
      <button on.click={@uncopied = none}>"Done"</button>
    </Dialog>
  }
}

// The link stays in the address only until its cabin is left or saved, so that a reload opens that
// cabin again until then, and afterward doesn't. Looking in the mirror isn't leaving.
task follow_link {
  run while router.fragment().starts_with(link.prefix)
  restart on router.fragment()

  receive(router.fragment())
  await until opening.pending is none
  await until not is_linked(session.in_play.original()) or workshop.is_open
  router.replace("/")
}

fn is_linked(cabin: InPlay) -> Bool { cabin.origin == :received and cabin.id is none }

fn receive(fragment: Str) {
  claim never uses Storage.set

  if link.unpack(fragment) is some((name, drawing)) {
    opening.open(Request { name, drawing, origin: :received })
  } else {
    opening.cancel()
    toasts.show(
      "The page can't read that link. Part of it may be missing.",
      kind: :error,
      duration: 0s,
    )
  }
}
