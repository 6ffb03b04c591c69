// Saves a value that every tab adds to, in a browser that sometimes won't save.
//
// A slot stops following the other tabs once a save of its own has failed. So such a value has two
// slots under one key, and the one that's read never saves. The value's own file declares them,
// where `stet check` can see the key and hold it to its saved type.
import json { Json }
import storage

// `with_unsaved` gives the reader's value with this tab's changes made on top. This returns false
// if the browser wouldn't save that, and the changes should then be kept for the next try.
pub fn save<T: Json + Copy + Owned>(
  reader: storage.slot<T>,
  writer: storage.slot<T>,
  with_unsaved: fn() -> T,
) -> Bool {
  // A tab that has been frozen may have missed another's save.
  reader.read_again()
  writer.set(with_unsaved())
  reader.read_again()
  not writer.has_failed
}
