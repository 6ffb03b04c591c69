// Goes from the cabin in play to its mirror image, and back.
import ./opening { Refusal, Request }
import ./rules/made { mirror_image }
import ./session

// An image that's still being checked counts as opened, so a second press always goes back.
pub fn toggle() {
  claim never uses Storage.set

  origin = copy opening.pending else session.origin
  if origin is :mirrored(original) {
    opening.cancel()
    session.open(original)
  } else {
    open_image()
  }
}

// The image is checked like any new cabin, and has no id under which to earn stars.
fn open_image() {
  opening.open(Request {
    name: session.name,
    drawing: mirror_image(session.level),
    origin: :mirrored(session.in_play),
    lesson: session.level.lesson,
    refusal: Refusal { words: "can't be played in the mirror", duration: 10s },
  })
}
