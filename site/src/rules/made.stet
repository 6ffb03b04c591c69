// The one way in which a drawing, whoever drew it, becomes a level.
import ./drawing { Drawing }
import ./faults { faults_of, is_cabin }
import ./levels { Level, levels }
import ./par { can_be_won, fewest_bursts, is_par }
import ./scene { Scene }

const highest_par = 7
pub const no_win = "No win in {highest_par} bursts or fewer"
pub const untitled = "Untitled cabin"
pub const plain_lesson = "Catch all the food, but not the ring."

// Only the drawing, since the par doesn't carry over: ties go right before left in the mirror too.
pub fn mirror_image(level: Level) -> Text { Drawing.of(level.drawing).mirrored().text() }

const listed_images = levels.map(level => mirror_image(level))

// Each of the fifteen can be played, saved and sent in the mirror, where "Second helpings" needs
// one burst more than any other drawing is allowed.
fn highest_par_for(text: Text) -> Size {
  if listed_images.has(text) { highest_par + 1 } else { highest_par }
}

// It's none if the drawing has a fault or no win. This can take some seconds.
pub fn level_of(drawing: Drawing) -> Level? {
  claim if result is some(level) {
    is_cabin(drawing)
      and (level.par <= 7 or (level.par == 8 and listed_images.has(level.drawing)))
      and is_par(level.start(), level.par)
  }

  // No cabin that could be played is turned away.
  claim if result is none and is_cabin(drawing) {
    not can_be_won(Scene.from_text(drawing.without_margins().text()), 7)
  }

  if not faults_of(drawing).is_empty() { return none }
  text = drawing.without_margins().text()
  par = try fewest_bursts(Scene.from_text(text), highest_par_for(text))
  made_level(untitled, text, par)
}

pub fn made_level(name: Str, drawing: Str, par: Size) -> Level {
  Level { name, lesson: plain_lesson, par, drawing }
}
