// Checks a drawing on another thread, so that the page never waits for it.
import worker
import ./rules/drawing { Drawing }
import ./rules/levels { Level }
import ./rules/made { level_of }

pub fn check(drawing: Drawing) -> Level? {
  // A worker's script can't be loaded if the connection has gone since the page opened.
  await worker.run(() => level_of(drawing)) else level_of(drawing)
}
