// The game that's being played, and all that the player can do to it.
import ./rules/game { Game }
import ./rules/rods { rods_of }
import ./rules/season { storm_numbered }

pub var game = Game(storm_numbered(1))
pub live rods = rods_of(@game)
