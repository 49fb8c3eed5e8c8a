// All that's kept between visits: the game in hand, and the quickest escape from each site.
import json { Json }
import ./game { Game }
import ./sites { Site }

pub data Career { game: Game, records: Map<Site, Int> = Map() }
pub Career is Json

// Reads a save, or else each part of it that's sound. `new_game` stands in for a game that isn't.
pub fn Career.read(text: Str, new_game: Game) -> Career? {
  if json.try_decode<Career>(text) is some(whole) { return whole }

  save = json.parse(text) catch _ { return none }
  var career = Career { game: json.try_decode<Game>(save.at("game").json()) else new_game }
  for entry in save.at("records").as_list() else json.no_items {
    (site, sols) = json.try_decode<(Site, Int)>(entry.json()) else continue
    career.records[site] = sols
  }

  career
}

// Keeps the game's result if it's the quickest escape from its site so far.
pub fn Career.note_result(edit self) {
  // A record is never lost, and never gets worse.
  claim every site, sols in old @records { @records.has(site) and @records[site] <= sols }

  // Only an escape sets a record, and only at its own site.
  spec heard = old @game.mission()
  spec here = old @game.site
  claim every other: Site {
    if other != here or heard.fate() != :free { @records.get(other) == old @records.get(other) }
  }

  claim if heard.fate() == :free {
    @records.get(here) == min(heard.reports.size, old @records.get(here) else heard.reports.size)
  }

  claim identical(@game, old @game)

  mission = @game.mission()
  if mission.fate() != :free { return }
  sols = mission.reports.size
  @records[@game.site] = min(sols, @records.get(@game.site) else sols)
}
