// The game that's being played, and all that the views work out from it.
import json { Json }
import storage
import ./rules/forecast
import ./rules/game { Game, Seed, Slot }
import ./rules/sites { Site }

data Save { game: Game }
Save is Json

var first_seed = new_seed()
live save = storage.slot("orders-before-the-roll", Save { game: Game(:shoal, @first_seed) })

pub live game = @save.value.game
pub live phase = @game.phase()
pub live hand = @game.hand()
pub live mission = @game.mission()
pub live outlook = forecast.outlook(@mission)
pub live odds = @outlook.forecast(@game.drafted_cards())

fn new_seed() -> Seed { Random.below(1_000_000) }

pub fn toggle(slot: Slot) { @save.change(it => it.game.toggle(slot)) }

pub fn move(slot: Slot, position: Size) { @save.change(it => it.game.move(slot, position)) }

pub fn clear_draft() { @save.change(it => it.game.clear_draft()) }

pub fn send() { @save.change(it => it.game.send()) }

pub fn listen() { @save.change(it => it.game.listen()) }

pub fn start(site: Site) {
  seed = new_seed()
  @save.change(it => it.game = Game(site, seed))
}
