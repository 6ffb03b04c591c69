// Which cabin is being played, apart from the bursts that have been run in it.
import ./levels { Level }

// Only the fifteen are `listed`. A mirror image holds the very cabin that was flipped, to go back
// to.
pub type Origin = listed | spilled | made | received | mirrored(original: InPlay)

// `id` is where in My cabins its stars would go. There may be no cabin there yet, or the one that
// was there may since have been edited or deleted.
pub data InPlay { level: Level, origin: Origin, id: Text? = none }

// This cabin, or the one that it's the mirror image of.
pub fn InPlay.original(self) -> InPlay {
  if @origin is :mirrored(original) { original } else { self }
}

pub fn InPlay.replace_id(edit self, former: Str, id: Str) {
  if @id == former { @id = id }
  if edit @origin is :mirrored(original) { original.replace_id(former, id) }
}
