// Links that give a friend the same site, the same cards and the same dice.
import browser
import router
import widgets/dialog
import widgets/toasts
import ./play
import ./rules/game { Seed }
import ./rules/sites { Site }

pub action copy_link(boast: Text) {
  skip if running

  link =
    "{window.origin}{window.location.pathname}?site={play.game.site.name}&seed={play.game.seed}"
  if await Clipboard.write("{boast} Same cards, same dice: {link}") {
    toasts.show("Copied. Whoever opens the link gets the same cards and dice.", kind: :success)
  } else {
    toasts.show("This browser wouldn't copy it. The link is {link}", kind: :warning, duration: 0s)
  }
}

fn linked_game() -> (Site, Seed)? {
  site = try Site.from_name(try router.query("site"))
  seed = try Seed.of(try (try router.query("seed")).to_int())
  (site, seed)
}

// Starts the game that the page's address names, if it names one.
pub fn accept_link() {
  if router.query("site") is none and router.query("seed") is none { return }
  linked = linked_game()

  // The link is used only once, so that a reload doesn't start its game over.
  router.replace("./")
  (site, seed) = linked else {
    toasts.show("That challenge link is damaged, so here's a game of your own.", kind: :warning)
    return
  }

  if play.game.is_under_way() {
    if (site, seed) == (play.game.site, play.game.seed) { return }
    if not await agrees_to_abandon(site) { return }
  }

  play.start_with_seed(site, seed)
}

fn agrees_to_abandon(site: Site) -> Bool {
  await dialog.confirm(
    "Take the challenge at {site.title}?",
    detail: "That abandons the mission that you're on.",
    accept: "Take it",
    decline: "Keep my mission",
  )
}
