// Reads a career from a save, which a hand or another version of the page may have written. Each
// part of it stands or falls alone.
part of career

// Which games a save had that couldn't be read. The page warns of these as it opens.
pub data Losses { game: Bool = false, waiting_expedition: Bool = false }

// Gives none only if the text isn't JSON. If its game is lost, a mission starts on `new_seed`.
pub fn Career.read(text: Str, new_seed: Seed) -> Career? {
  // A career that's been read keeps the same rules as one that's been played.
  claim if result is some(kept) {
    kept.waits_only_if_under_way()
      and kept.has_at_most_one_expedition()
      and kept.has_noted_scouting()
  }

  claim if result is some(kept) { kept.has_seen_reports_of(kept.game) }
  claim if result is some(kept) and kept.waiting_expedition is some(waiting) {
    kept.has_seen_reports_of(waiting)
  }

  var career = read_whole(text) else try salvage(text, new_seed)
  career.drop_impossible_expedition()
  career.note_scouting()

  // An older save has no list of seeds, and a faulty one may have lost its own.
  recover_seen_seeds(edit career.seen, career.game)
  if career.waiting_expedition is some(waiting) { recover_seen_seeds(edit career.seen, waiting) }
  career
}

fn read_whole(text: Str) -> Career? {
  // The page never writes a null. One in place of a waiting expedition would pass for none at all.
  if text.contains("null") { return none }
  whole = try json.try_decode<Career>(text)
  if has_true_past(whole.game) { whole } else { none }
}

// A repeated name or deep nesting spoils only the part of a save that it's in.
const lenient = json.Options { allow_duplicates: true, keep_deeper_raw: true }

// Reads each sound part of a save that can't be read whole.
fn salvage(text: Str, new_seed: Seed) -> Career? {
  save = json.parse_with(text, lenient) catch _ { return none }
  var career = Career(new_seed)
  for entry in save.at("records").as_list() else json.no_items {
    (site, sols) = json.try_decode<(Site, Int)>(entry.json()) else continue
    career.records[site] = sols
  }

  career.best_expedition = json.try_decode<Score>(save.at("best_expedition").json())
  for entry in save.at("seen").as_list() else json.no_items {
    career.seen.add(json.try_decode<Seed>(entry.json()) else continue)
  }

  if json.try_decode<Game>(save.at("game").json()) is some(game) and has_true_past(game) {
    career.game = game
  } else {
    career.start(career.game.site, new_seed)
    career.losses.game = true
  }

  if save.root().get("waiting_expedition") is some(waiting) {
    career.waiting_expedition = json.try_decode<Game>(waiting.json())
    career.losses.waiting_expedition = career.waiting_expedition is none
  }

  career
}

fn has_true_past(game: Game) -> Bool { game.expedition?.has_true_past() else true }

// Loses a waiting game that no player could have put aside.
fn Career.drop_impossible_expedition(edit self) {
  waiting = @waiting_expedition else return
  if has_true_past(waiting) and @waits_only_if_under_way() and @has_at_most_one_expedition() {
    return
  }

  @waiting_expedition = none
  @losses.waiting_expedition = true
}

// Adds the seeds that a game shows to have been seen.
fn recover_seen_seeds(edit seen: Set<Seed>, game: Game) {
  // A single mission is practice only if its seed was seen. Were that forgotten, starting it over
  // would count as a first try. An expedition may be practice for another site's seed.
  is_practice_mission = game.is_practice and game.expedition is none
  if is_practice_mission or not game.mission().reports.is_empty() { seen.add(game.seed) }
  if game.expedition is some(expedition) {
    for escape in expedition.escapes { seen.add(escape.seed) }
  }
}

// Every seed that the game has had a report from is seen.
spec fn Career.has_seen_reports_of(self, game: Game) -> Bool {
  if not game.mission().reports.is_empty() and not @seen.has(game.seed) { return false }
  expedition = game.expedition else return true
  every escape in expedition.escapes { @seen.has(escape.seed) }
}
