// Goes from the cabin in play to its mirror image, and back.
import ./opening
import ./rules/made { mirror_image }
import ./session

pub fn toggle() {
  claim never uses Storage.set

  original = copy session.original
  if session.origin is :mirrored(_) {
    session.open(original.level, original.origin, id: original.saved_id)
  } else {
    // The image is checked like any new cabin, and has no id under which to earn stars.
    opening.open(session.name, mirror_image(original.level), :mirrored(original), none)
  }
}
