// The one way in which a drawing, whoever drew it, becomes a level.
import ./drawing { Drawing }
import ./faults { faults_of, is_cabin }
import ./levels { Level }
import ./par { can_be_won, fewest_bursts, is_par }

pub const highest_par = 7
pub const no_win = "No win in {highest_par} bursts or fewer"
pub const untitled = "Untitled cabin"

// It's none if the drawing has a fault or no win. This can take some seconds.
pub fn level_of(drawing: Drawing) -> Level? {
  claim if result is some(level) {
    is_cabin(drawing) and level.par <= 7 and is_par(level.start(), level.par)
  }

  // No cabin that could be played is turned away.
  claim if result is none and is_cabin(drawing) {
    not can_be_won(made_level(untitled, drawing.without_margins().text(), 7).start(), 7)
  }

  if not faults_of(drawing).is_empty() { return none }
  level = made_level(untitled, drawing.without_margins().text(), highest_par)
  Level { ..level, par: try fewest_bursts(level.start(), highest_par) }
}

pub fn made_level(name: Str, drawing: Str, par: Size) -> Level {
  Level { name, lesson: "Catch all the food, but not the ring.", par, drawing }
}
