// All that's kept between visits: the game in hand, the quickest escape from each site, and the
// seeds from which a report has arrived.
import json { Json }
import ./game { Game, Seed }
import ./sites { Site }

pub type Career {
  pub game: Game,
  pub readonly records: Map<Site, Int> = Map(),
  seen: Set<Seed> = Set(),
}
  // A record is never lost, and never gets worse.
  claim every method {
    every site, sols in old @records { @records.has(site) and @records[site] <= sols }
  }
  // Dice that have been seen are never forgotten.
  claim every method {
    every known in old @seen { @seen.has(known) }
  }

pub Career is Json

pub fn Career.new(seed: Seed) -> Career { Career { game: Game(:dunes, seed) } }

// Reads a save, or else each part of it that's sound. If its game isn't, one starts on `new_seed`.
pub fn Career.read(text: Str, new_seed: Seed) -> Career? {
  claim if result is some(kept) and not kept.game.mission().reports.is_empty() {
    kept.seen.has(kept.game.seed)
  }

  var career = json.try_decode<Career>(text) else try salvage(text, new_seed)

  // An older save has no list of seeds, and a faulty one may have lost its own.
  career.note_dice()
  career
}

// A repeated name or deep nesting spoils only the part of a save that it's in.
const lenient = json.Options { allow_duplicates: true, keep_deeper_raw: true }

// A save's game, if that can be read.
pub fn read_game(text: Str) -> Game? {
  save = json.parse_with(text, lenient) catch _ { return none }
  json.try_decode<Game>(save.at("game").json())
}

fn salvage(text: Str, new_seed: Seed) -> Career? {
  save = json.parse_with(text, lenient) catch _ { return none }
  var career = Career(new_seed)
  for entry in save.at("records").as_list() else json.no_items {
    (site, sols) = json.try_decode<(Site, Int)>(entry.json()) else continue
    career.records[site] = sols
  }

  for entry in save.at("seen").as_list() else json.no_items {
    career.seen.add(json.try_decode<Seed>(entry.json()) else continue)
  }

  match read_game(text) {
    some(game) => career.game = game
    none => career.start(career.game.site, new_seed)
  }

  career
}

pub fn Career.start(edit self, site: Site, seed: Seed) {
  // It's the mission that was asked for, and is practice just when its dice have been seen.
  claim @game.site == site
    and @game.seed == seed
    and @game.sent.is_empty()
    and @game.draft.is_empty()
  claim @game.is_practice == old @seen.has(seed)
  claim identical(@records, old @records) and identical(@seen, old @seen)

  @game = Game(site, seed, is_practice: @seen.has(seed))
}

// Notes that the game's dice have been seen, and keeps its result if it's a first try and the
// quickest escape from its site so far.
pub fn Career.note_result(edit self) {
  // Practice sets and improves no record.
  claim if old @game.is_practice { identical(@records, old @records) }

  // Only an escape sets a record, and only at its own site.
  spec heard = old @game.mission()
  spec here = old @game.site
  claim every other: Site {
    if other != here or heard.fate() != :free { @records.get(other) == old @records.get(other) }
  }

  claim if heard.fate() == :free and not old @game.is_practice {
    @records.get(here) == min(heard.reports.size, old @records.get(here) else heard.reports.size)
  }

  // A first try's seed is seen from its first report and no sooner, and no other seed is added.
  claim if not heard.reports.is_empty() { @seen.has(@game.seed) }
  claim if heard.reports.is_empty() and not old @game.is_practice { identical(@seen, old @seen) }
  claim every seed in @seen { seed == @game.seed or (old @seen).has(seed) }

  claim identical(@game, old @game)

  @note_dice()
  mission = @game.mission()
  if @game.is_practice or mission.fate() != :free { return }
  sols = mission.reports.size
  @records[@game.site] = min(sols, @records.get(@game.site) else sols)
}

fn Career.note_dice(edit self) {
  if @game.is_practice or not @game.mission().reports.is_empty() { @seen.add(@game.seed) }
}
