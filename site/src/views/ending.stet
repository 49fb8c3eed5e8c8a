// Listening for the last report, and the look back once it has come.
import icons { Icon }
import ../challenge
import ../play
import ../questions
import ../rules/expedition { Escape, picks_earned }
import ../rules/game { Game }
import ../rules/luck
import ../rules/mission { Mission }
import ../rules/score { Score, score_of }
import ../rules/sites { Site }
import ./history_chart { HistoryCharts }

pub view Listening() {
  <section class="panel ending listening" aria-labelledby="ending-title">
    <h2 id="ending-title">"It's out of your hands"</h2>
    <p>
      "Sol {play.mission.next_sol() - 1} settles it, so no more orders can matter. "
      "The chance that it freed the rover is {play.outlook.chance_of(:free).percent()}%."
    </p>
    <button class="primary" on.click={play.listen()}>
      <Icon name={icons.satellite_dish}/> "Listen for the report"
    </button>
  </section>
}

pub view Debrief() {
  <section class="panel ending fate-{play.mission.fate().name}" aria-labelledby="ending-title">
    <header>
      <div>
        <h2 id="ending-title">{headline(play.mission)}</h2>
        <p>{summary(play.mission)}</p>
        <p>{verdict_on_luck(play.mission)}</p>
      </div>
      <div class="actions">
        match score_of(play.game) {
          some(score) => <ExpeditionActions score={score}/>
          none => <MissionActions/>
        }
      </div>
    </header>
    if play.game.expedition is some(expedition) and score_of(play.game) is some(score) {
      if play.game.next_site() is none {
        <Logbook escapes={expedition.escapes} score={score}/>
      } else {
        earned = picks_earned(play.mission.last_heard().charge).with_noun("tool", "tools")
        <p class="progress">"That earns {earned}, and makes {score.words()}."</p>
      }
    }
    <HistoryCharts mission={play.mission}/>
  </section>
}

view MissionActions() {
  next = if play.mission.fate() == :free { play.game.site.next() } else { none }

  if next is some(site) {
    <button class="primary" on.click={play.start(site)}>"On to {site.title}"</button>
  }
  <button class.primary={next is none} on.click={play.start(play.game.site)}>"Play again"</button>
  <ChallengeButton boast={boast(play.mission, play.game)}/>
}

view ExpeditionActions(score: Score) {
  if play.game.next_site() is some(site) {
    <button class="primary" on.click={play.go_on()}>"On to {site.title}"</button>
  } else {
    opening = if play.game.is_practice { "In practice, my" } else { "My" }
    <button class="primary" on.click={questions.ask_for_expedition()}>"Play again"</button>
    <ChallengeButton boast="{opening} expedition escaped {score.words()}. Can you beat that?"/>
  }
}

view ChallengeButton(boast: Text) {
  <button on.click={challenge.copy_link(boast)}>
    <Icon name={icons.link}/> "Challenge a friend"
  </button>
}

// How each site of a finished expedition went. The last is the one in hand.
view Logbook(escapes: List<Escape>, score: Score) {
  <section class="logbook" aria-labelledby="score-title">
    <h3 id="score-title">"Your expedition escaped " <b class="score">{score.words()}</b></h3>
    <ol>
      for escape in escapes key escape.site {
        <LogEntry site={escape.site} is_free={true} sols={escape.sols} charge={escape.charge}/>
      }
      <LogEntry
        site={play.game.site}
        is_free={play.mission.fate() == :free}
        sols={play.mission.reports.size}
        charge={play.mission.last_heard().charge}
      />
    </ol>
  </section>
}

view LogEntry(site: Site, is_free: Bool, sols: Int, charge: Int) {
  <li class.lost={not is_free}>
    <strong>{site.title}</strong>
    <span>
      if is_free { "Free on sol {sols}, with {charge} charge" } else { "Silent on sol {sols}" }
    </span>
  </li>
}

pub fn headline(mission: Mission) -> Text {
  sol = mission.reports.size
  if mission.fate() == :free { "Free on sol {sol}!" } else { "The rover fell silent on sol {sol}" }
}

fn boast(mission: Mission, game: Game) -> Text {
  if mission.fate() != :free {
    return "I lost a rover at {game.site.title}. Can you save it?"
  }

  opening = if game.is_practice { "In practice, " } else { "" }
  "{opening}I freed the rover at {game.site.title} in {mission.reports.size} sols. Can you beat that?"
}

fn summary(mission: Mission) -> Text {
  rover = mission.last_heard()
  if mission.fate() == :free {
    return "Both wheels are clear, with {rover.charge} charge to spare."
  }

  "Its battery ran out with {rover.wheels.total_depth().with_noun("notch", "notches")} still to climb."
}

fn verdict_on_luck(mission: Mission) -> Text {
  (actual, expected) = (mission.reports.sum(luck.climb), luck.expected_climb(mission.reports))
  margin = F64(actual) - expected
  dice = if margin >= 1.0 { "kind" } else if margin <= -1.0 { "cruel" } else { "fair" }
  "The dice were {dice}: your orders climbed {actual}, and would average {expected.round_to(1).to_fixed(1)}."
}
