// The game that's being played, and all that the views work out from it.
import storage
import extra/sortable
import widgets/toasts
import ./rules/career { Career }
import ./rules/draft { Slot }
import ./rules/forecast
import ./rules/game { Game, GameId }
import ./rules/seed { Seed, seed_count }
import ./rules/sites { Site }
import ./rules/tools { Tool, card_at }
import ./views/card_text

const save_key = "orders-before-the-roll"

var first_seed = new_seed()

live career = storage.slot(save_key, Career(@first_seed), from_text: Career.read(_, @first_seed))

pub live hand = @career.value.game.hand()

// The drafted cards, as a list in which one can be lifted to a new place before it's put down.
pub live rows = sortable.board(
  [@career.value.game.draft],
  slot => slot,
  slot => card_text.title(card_at(slot, @hand)),
  on.move: move(value.id, value.to.index),
)

// The game as it shows, with any lifted card in its new place. The saved order stays in this file,
// so that nothing on the page can go by it.
pub live game = with_lifted_card(@career.value.game, @rows.planned)
pub live waiting_expedition = @career.value.waiting_expedition
pub live begun_expedition = @career.value.begun_expedition()
pub live is_expedition_at_risk = @career.value.is_expedition_at_risk()
pub live is_mission_under_way = @game.expedition is none and @game.is_under_way()
pub live records = @career.value.records
pub live best_expedition = @career.value.best_expedition
pub live phase = @game.phase()
pub live mission = @game.mission()
pub live outlook = forecast.outlook(@mission)
pub live odds = @outlook.forecast(@game.drafted_cards())

fn new_seed() -> Seed { Random.below(seed_count) }

fn with_lifted_card(take saved: Game, lifted: sortable.Move<Slot>?) -> Game {
  if lifted is some(it) { saved.move(it.id, it.to.index) }
  saved
}

pub fn warn_of_lost_games() {
  losses = @career.value.losses
  if losses.game or @career.is_unreadable {
    toasts.show("Your saved mission couldn't be read, so here's a new one.", kind: :warning)
  }

  if losses.waiting_expedition {
    toasts.show("Your waiting expedition couldn't be read.", kind: :warning)
  }
}

pub fn pack(tool: Tool) { @career.change(it => it.game.pack(tool)) }

pub fn unpack(tool: Tool) { @career.change(it => it.game.unpack(tool)) }

pub fn set_out() {
  @career.change(it => it.game.set_out())
  show_board()
}

pub fn toggle(slot: Slot) { @career.change(it => it.game.toggle(slot)) }

fn move(slot: Slot, position: Size) { @career.change(it => it.game.move(slot, position)) }

// Saves a lifted card in the place where it shows.
pub fn keep_lifted_card() {
  if @rows.planned is some(lifted) { move(lifted.id, lifted.to.index) }
}

pub fn put_back_last() {
  keep_lifted_card()
  if @game.draft.last() is some(slot) { toggle(slot) }
}

pub fn clear_draft() { @career.change(it => it.game.clear_draft()) }

pub fn send() {
  keep_lifted_card()
  sent_before = @game.sent.size
  @career.change(it => it.send())
  if @game.sent.size > sent_before { show_board() }
}

pub fn listen() {
  @career.change(it => it.listen())
  show_board()
}

pub fn go_on() {
  @career.change(it => it.game.go_on())
  show_board()
}

pub fn start(site: Site) {
  seed = new_seed()
  @career.change(it => it.start(site, seed))
  show_board()
}

pub fn start_expedition() {
  seed = new_seed()
  @career.change(it => it.start_expedition(seed))
  show_board()
}

// Carries on with the game that a link names, resumes it, or else starts it.
pub fn open(wanted: GameId) {
  if @game.is_under_way() and @game.id() == wanted { return }
  if @waiting_expedition?.id() == wanted { return resume() }

  // Unlike the two above, these leave the focus alone. A link is taken as the page opens, so the
  // focus isn't on a button of the old game, which would now be gone.
  match wanted {
    :mission(site, seed) => @career.change(it => it.start(site, seed))
    :expedition(seed) => @career.change(it => it.start_expedition(seed))
  }
}

pub fn resume() {
  @career.change(it => it.resume())
  show_board()
}

// The button that was pressed has gone or been disabled, so the focus needs a new home. When the
// page is one column, the news is also out of sight above it.
fn show_board() {
  Window.focus("board")
  if Window.matches_media("(max-width: 1140px)") { Window.scroll_to("board") }
}
