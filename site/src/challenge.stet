// Links that give a friend the same site or expedition, the same cards and the same dice.
import browser
import router
import widgets/dialog
import widgets/toasts
import ./play
import ./rules/game { Game, Seed }
import ./rules/sites { Site }

type Link = mission(Site, Seed) | expedition(Seed)

fn link_to(game: Game) -> Link {
  match game.expedition {
    some(trip) => :expedition(trip.seed)
    none => :mission(game.site, game.seed)
  }
}

pub action copy_link(boast: Text) {
  skip if running

  query = match link_to(play.game) {
    :mission(site, seed) => "site={site.name}&seed={seed}"
    :expedition(seed) => "expedition={seed}"
  }

  link = "{window.origin}{window.location.pathname}?{query}"
  if await Clipboard.write("{boast} Same cards, same dice: {link}") {
    toasts.show("Copied. Whoever opens the link gets the same cards and dice.", kind: :success)
  } else {
    toasts.show("This browser wouldn't copy it. The link is {link}", kind: :warning, duration: 0s)
  }
}

fn linked_seed(name: Str) -> Seed? { Seed.of(try (try router.query(name)).to_int()) }

fn names_a_mission() -> Bool {
  router.query("site") is not none or router.query("seed") is not none
}

fn linked_game() -> Link? {
  if router.query("expedition") is none {
    return :mission(try Site.from_name(try router.query("site")), try linked_seed("seed"))
  }

  if names_a_mission() { none } else { :expedition(try linked_seed("expedition")) }
}

// Starts or resumes the game that the page's address names, if it names one.
pub fn accept_link() {
  if router.query("expedition") is none and not names_a_mission() { return }
  linked = linked_game()

  // The link is used only once, so that a reload doesn't start its game over.
  router.replace("./")
  link = linked else {
    toasts.show("That challenge link is damaged, so here's a game of your own.", kind: :warning)
    return
  }

  // Another tab may put more at stake while the question is open.
  var given_up = List<Link>()
  while abandoned_by(link).any(game => not given_up.has(game)) {
    given_up = abandoned_by(link)
    if not await agrees_to_abandon(link, given_up) { return }
  }

  if play.game.is_under_way() and link == link_to(play.game) { return }
  if play.waiting_expedition is some(aside) and link == link_to(aside) { return play.resume() }
  match link {
    :mission(site, seed) => play.start_with_seed(site, seed)
    :expedition(seed) => play.start_expedition_with_seed(seed)
  }
}

// The games under way that taking a link would lose, each known by its own link.
fn abandoned_by(link: Link) -> List<Link> {
  var games = List<Link>()
  if play.is_mission_under_way { games.push(link_to(play.game)) }
  if link is :expedition(_) and play.begun_expedition is some(begun) { games.push(link_to(begun)) }
  games.filter(game => game != link)
}

fn agrees_to_abandon(link: Link, games: [Link]) -> Bool {
  names = games.map(game => match game {
    :mission(_, _) => "the mission that you're on"
    :expedition(_) if play.waiting_expedition is none => "the expedition that you're on"
    :expedition(_) => "your waiting expedition"
  })

  await dialog.confirm(
    match link {
      :mission(site, _) => "Take the challenge at {site.title}?"
      :expedition(_) => "Take the challenge of an expedition?"
    },
    detail: "That abandons {names.join(" and ")}.",
    accept: "Take it",
    decline: "Keep my mission",
  )
}
