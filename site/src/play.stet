// The game that's being played, and all that the views work out from it.
import ./rules/forecast
import ./rules/game { Game, Seed }

pub var game = Game(:shoal, new_seed())

pub live mission = @game.mission()
pub live outlook = forecast.outlook(@mission)

fn new_seed() -> Seed { Random.below(1_000_000) }
