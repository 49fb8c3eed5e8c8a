// How far an expedition has got: the sites that it has escaped, and the sols that those took.
import json { Json }
import ./expedition { site_count }
import ./game { Game }

pub data Score { sites: Int, sols: Int } where 0 <= sites <= site_count and sols >= 0

pub Score is Json

pub fn Score.beats(self, other: Score) -> Bool {
  // More sites is better, and then fewer sols.
  claim result == ((-@sites, @sols) < (-other.sites, other.sols))

  @sites > other.sites or (@sites == other.sites and @sols < other.sols)
}

// A single mission has no score.
pub fn score_of(game: Game) -> Score? {
  claim (result is none) == (game.expedition is none)

  // The site in hand counts only once its escape has been reported.
  claim if game.expedition is some(expedition) and result is some(score) {
    behind = expedition.escapes.sum(escape => Int(escape.sols))
    (score.sites, score.sols)
      == if game.mission().fate() == :free {
        (expedition.escapes.size + 1, behind + game.mission().reports.size)
      } else {
        (expedition.escapes.size, behind)
      }
  }

  var sols = (try game.expedition).escapes.map(escape => Int(escape.sols))
  mission = game.mission()
  if mission.fate() == :free { sols.push(mission.reports.size) }
  Score { sites: sols.size, sols: sols.sum() }
}

pub fn Score.words(self) -> Text {
  "{@sites.with_noun("site", "sites")} in {@sols.with_noun("sol", "sols")}"
}
