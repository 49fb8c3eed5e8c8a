// Links that give a friend the same site or expedition, the same cards and the same dice, and the
// question that's asked before a link or a new expedition abandons a game.
import browser
import router
import widgets/dialog
import widgets/toasts
import ./play
import ./rules/game { Game }
import ./rules/seed { Seed }
import ./rules/sites { Site }

type Link = mission(Site, Seed) | expedition(Seed)
type Choice = link(Link) | new_expedition

fn link_to(game: Game) -> Link {
  match game.expedition {
    some(expedition) => :expedition(expedition.seed)
    none => :mission(game.site, game.seed)
  }
}

pub action copy_link(boast: Text) {
  skip if running

  query = match link_to(play.game) {
    :mission(site, seed) => "site={site.name}&seed={seed}"
    :expedition(seed) => "expedition={seed}"
  }

  link = "{window.origin}{window.location.pathname}?{query}"
  if await Clipboard.write("{boast} Same cards, same dice: {link}") {
    toasts.show("Copied. Whoever opens the link gets the same cards and dice.", kind: :success)
  } else {
    toasts.show("This browser wouldn't copy it. The link is {link}", kind: :warning, duration: 0s)
  }
}

fn linked_seed(name: Str) -> Seed? { Seed.of(try (try router.query(name)).to_int()) }

fn names_a_mission() -> Bool {
  router.query("site") is not none or router.query("seed") is not none
}

fn linked_game() -> Link? {
  if router.query("expedition") is none {
    return :mission(try Site.from_name(try router.query("site")), try linked_seed("seed"))
  }

  if names_a_mission() { none } else { :expedition(try linked_seed("expedition")) }
}

// Starts or resumes the game that the page's address names, if it names one.
pub fn accept_link() {
  if router.query("expedition") is none and not names_a_mission() { return }
  linked = linked_game()

  // The link is used only once, so that a reload doesn't start its game over.
  router.replace("./")
  link = linked else {
    toasts.show("That challenge link is damaged, so it couldn't be opened.", kind: :warning)
    return
  }

  if not await is_agreed(:link(link)) { return }
  if play.game.is_under_way() and link == link_to(play.game) { return }
  if play.waiting_expedition is some(waiting) and link == link_to(waiting) { return play.resume() }
  match link {
    :mission(site, seed) => play.start_with_seed(site, seed)
    :expedition(seed) => play.start_expedition_with_seed(seed)
  }
}

// Starts an expedition on a new seed, but asks first if one is under way.
pub action ask_for_expedition() {
  skip if running

  if play.begun_expedition is none or await is_agreed(:new_expedition) { play.start_expedition() }
}

// Whether the player gives up all that a choice would lose, which may be nothing.
fn is_agreed(choice: Choice) -> Bool {
  // Another tab may put more at stake while the question is open.
  var given_up = List<Link>()
  while abandoned_by(choice).any(game => not given_up.has(game)) {
    given_up = abandoned_by(choice)
    if not await agrees_to_abandon(choice, given_up) { return false }
  }

  true
}

// The games under way that a choice would lose, each known by its own link.
fn abandoned_by(choice: Choice) -> List<Link> {
  var games = List<Link>()
  if play.is_mission_under_way { games.push(link_to(play.game)) }
  if choice is not :link(:mission(_, _)) and play.begun_expedition is some(begun) {
    games.push(link_to(begun))
  }

  games.filter(game => choice != :link(game))
}

fn agrees_to_abandon(choice: Choice, games: [Link]) -> Bool {
  names = games.map(game => match game {
    :mission(_, _) => "the mission that you're on"
    :expedition(_) if play.waiting_expedition is none => "the expedition that you're on"
    :expedition(_) => "your waiting expedition"
  })

  await dialog.confirm(
    match choice {
      :link(:mission(site, _)) => "Take the challenge at {site.title}?"
      :link(:expedition(_)) => "Take the challenge of an expedition?"
      :new_expedition => "Start a new expedition?"
    },
    detail: "That abandons {names.join(" and ")}.",
    accept: if choice == :new_expedition { "Start it" } else { "Take it" },
    decline: if choice == :new_expedition { "Keep my expedition" } else { "Keep my mission" },
  )
}
