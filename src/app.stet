// The state of the interface, and what the player can do to it.
import ./game { Game }
import ./kitchen { Level, cook }

pub data App { seed: Int, level: Level, game: Game }

pub fn App.new(seed: Int, level: Level) -> App {
  App { seed, level, game: Game.new(cook(seed, level)) }
}
