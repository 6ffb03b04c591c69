// The level that's being played.
import ./rules/levels { levels }

pub var level = levels[0]
pub var game = levels[0].new_game()

pub live scene = @game.scene()
