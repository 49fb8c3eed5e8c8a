// The game that's being played, and all that the views work out from it.
import storage
import ./rules/career { Career }
import ./rules/forecast
import ./rules/game { Game, Seed, Slot }
import ./rules/sites { Site }

var first_seed = new_seed()
live career = storage.slot("orders-before-the-roll", Career { game: Game(:shoal, @first_seed) })

pub live game = @career.value.game
pub live records = @career.value.records
pub live phase = @game.phase()
pub live hand = @game.hand()
pub live mission = @game.mission()
pub live outlook = forecast.outlook(@mission)
pub live odds = @outlook.forecast(@game.drafted_cards())

fn new_seed() -> Seed { Random.below(1_000_000) }

pub fn toggle(slot: Slot) { @career.change(it => it.game.toggle(slot)) }

pub fn move(slot: Slot, position: Size) { @career.change(it => it.game.move(slot, position)) }

pub fn clear_draft() { @career.change(it => it.game.clear_draft()) }

pub fn send() {
  @career.change(it => {
    it.game.send()
    it.note_result()
  })
}

pub fn listen() {
  @career.change(it => {
    it.game.listen()
    it.note_result()
  })
}

pub fn start(site: Site) { start_with_seed(site, new_seed()) }

pub fn start_with_seed(site: Site, seed: Seed) { @career.change(it => it.game = Game(site, seed)) }
