// Links that give a friend the same site or expedition, the same cards and the same dice.
import browser
import router
import widgets/toasts
import ./play
import ./questions { Question }
import ./rules/game { GameId }
import ./rules/seed { Seed }
import ./rules/sites { Site }

pub action copy_link(boast: Text) {
  skip if running

  query = match play.game.id() {
    :mission(site, seed) => "site={site.name}&seed={seed}"
    :expedition(seed) => "expedition={seed}"
  }

  link = "{window.origin}{window.location.pathname}?{query}"
  if await Clipboard.write("{boast} Same cards, same dice: {link}") {
    toasts.show("Copied. Whoever opens the link gets the same cards and dice.", kind: :success)
  } else {
    toasts.show("This browser wouldn't copy it. The link is {link}", kind: :warning, duration: 0s)
  }
}

fn linked_seed(name: Str) -> Seed? { Seed.of(try (try router.query(name)).to_int()) }

fn names_a_mission() -> Bool {
  router.query("site") is not none or router.query("seed") is not none
}

fn linked_game() -> GameId? {
  if router.query("expedition") is none {
    return :mission(try Site.from_name(try router.query("site")), try linked_seed("seed"))
  }

  if names_a_mission() { none } else { :expedition(try linked_seed("expedition")) }
}

// Starts or resumes the game that the page's address names, if it names one.
pub fn accept_link() {
  if router.query("expedition") is none and not names_a_mission() { return }
  linked = linked_game()

  // The link is used only once, so that a reload doesn't start its game over.
  router.replace("./")
  wanted = linked else {
    toasts.show("That challenge link is damaged, so it couldn't be opened.", kind: :warning)
    return
  }

  if await questions.is_agreed(question_about(wanted), other => displaces(wanted, other)) {
    play.open(wanted)
  }
}

fn question_about(wanted: GameId) -> Question {
  title = match wanted {
    :mission(site, _) => "Take the challenge at {site.title}?"
    :expedition(_) => "Take the challenge of an expedition?"
  }

  Question { title, accept: "Take it", decline: "Keep my mission" }
}

// A link carries on with its own game, and an expedition can wait behind a mission.
fn displaces(wanted: GameId, other: GameId) -> Bool {
  can_wait = other is :expedition(_) and wanted is :mission(_, _)
  other != wanted and not can_wait
}
