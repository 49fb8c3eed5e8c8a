// The wait for the last report, and the look back once it has come.
import icons { Icon }
import ../challenge
import ../play
import ../rules/game { Game }
import ../rules/luck
import ../rules/mission { Mission }
import ./history_chart { HistoryCharts }

pub view LastWait() {
  <section class="panel ending waiting" aria-labelledby="ending-title">
    <h2 id="ending-title">"It's out of your hands"</h2>
    <p>
      "Sol {play.mission.next_sol() - 1} settles it, so no more orders can matter. "
      "The chance that it freed the rover is {play.outlook.chance_of(:free).percent()}%."
    </p>
    <button class="primary" on.click={play.listen()}>
      <Icon name={icons.satellite_dish}/> "Listen for the report"
    </button>
  </section>
}

pub view Debrief() {
  <section class="panel ending fate-{play.mission.fate().name}" aria-labelledby="ending-title">
    <header>
      <div>
        <h2 id="ending-title">{headline(play.mission)}</h2>
        <p>{summary(play.mission)}</p>
        <p>{verdict_on_luck(play.mission)}</p>
      </div>
      <div class="actions">
        next = if play.mission.fate() == :free { play.game.site.next() } else { none }
        if next is some(site) {
          <button class="primary" on.click={play.start(site)}>"On to {site.title}"</button>
        }
        <button class.primary={next is none} on.click={play.start(play.game.site)}>
          "Play again"
        </button>
        <button on.click={challenge.copy_link(boast(play.mission, play.game))}>
          <Icon name={icons.link}/> "Challenge a friend"
        </button>
      </div>
    </header>
    <HistoryCharts mission={play.mission}/>
  </section>
}

pub fn headline(mission: Mission) -> Text {
  sol = mission.reports.size
  if mission.fate() == :free { "Free on sol {sol}!" } else { "The rover fell silent on sol {sol}" }
}

fn boast(mission: Mission, game: Game) -> Text {
  if mission.fate() != :free {
    return "I lost a rover at {game.site.title}. Can you save it?"
  }

  opening = if game.is_practice { "In practice, " } else { "" }
  "{opening}I freed the rover at {game.site.title} in {mission.reports.size} sols. Can you beat that?"
}

fn summary(mission: Mission) -> Text {
  rover = mission.last_heard()
  if mission.fate() == :free {
    return "Both wheels are clear, with {rover.charge} charge to spare."
  }

  "Its battery ran out with {rover.wheels.total_depth().with_noun("notch", "notches")} still to climb."
}

fn verdict_on_luck(mission: Mission) -> Text {
  (actual, expected) = (mission.reports.sum(luck.climb), luck.expected_climb(mission.reports))
  margin = F64(actual) - expected
  dice = if margin >= 1.0 { "kind" } else if margin <= -1.0 { "cruel" } else { "fair" }
  "The dice were {dice}: your orders climbed {actual}, and would average {expected.round_to(1).to_fixed(1)}."
}
