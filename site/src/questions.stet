// The question that's asked before a game that's under way is abandoned.
import widgets/dialog
import ./play
import ./rules/game { GameId }

pub data Question { title: Text, accept: Text, decline: Text }

const new_expedition = Question {
  title: "Start a new expedition?",
  accept: "Start it",
  decline: "Keep my expedition",
}

// Starts an expedition on a new seed, but asks first if one is under way.
pub action ask_for_expedition() {
  skip if running

  if play.begun_expedition is none or await is_agreed(new_expedition, _ => true) {
    play.start_expedition()
  }
}

// Whether the player gives up each game under way that a choice `would_lose`. If there's none,
// nothing is asked.
pub fn is_agreed(question: Question, would_lose: fn(GameId) -> Bool) -> Bool {
  // Another tab may put more at stake while the question is open.
  var given_up = List<GameId>()
  loop {
    at_stake = games_under_way().filter(would_lose)
    if at_stake.all(id => given_up.has(id)) { return true }
    if not await agrees_to_abandon(question, at_stake) { return false }
    given_up = at_stake
  }
}

fn games_under_way() -> List<GameId> {
  var games = List<GameId>()
  if play.is_mission_under_way { games.push(play.game.id()) }
  if play.begun_expedition is some(begun) { games.push(begun.id()) }
  games
}

fn agrees_to_abandon(question: Question, games: [GameId]) -> Bool {
  names = games.map(id => match id {
    :mission(_, _) => "the mission that you're on"
    :expedition(_) if play.waiting_expedition is none => "the expedition that you're on"
    :expedition(_) => "your waiting expedition"
  })

  await dialog.confirm(
    question.title,
    detail: "That abandons {names.join(" and ")}.",
    accept: question.accept,
    decline: question.decline,
  )
}
