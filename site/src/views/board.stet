// The game itself: the picture, the reports, and the desk at which orders are written.
import ../play
import ../rules/mission { Mission }
import ../rules/wheels { Side }
import ./downlink { Downlink }
import ./draft { Draft }
import ./ending { Debrief, Listening }
import ./forecast_panel { ForecastPanel }
import ./hand { Hand }
import ./packing { Packing }
import ./report_text
import ./scene { Scene }

pub view Board() {
  <main id="board" class="board" tabindex="-1">
    <div>
      <div role="status">
        if play.waiting_expedition is some(waiting) {
          <p class="panel reminder">
            "Your expedition is waiting under New mission."
            if waiting.is_practice { " It's practice, and sets no record." }
          </p>
        }
        if play.is_expedition_at_risk {
          <p class="panel risk">
            "This mission shares dice with your waiting expedition. Playing on can make that practice."
          </p>
        }
      </div>
      if play.game.is_practice {
        <p class="panel practice">
          "Practice: you've seen these dice, so this mission sets no record."
        </p>
      }
      <Scene
        site={play.game.site}
        mission={play.mission}
        outlook={play.outlook}
        key={(play.game.site, play.game.seed)}
      />
    </div>
    <Downlink mission={play.mission} key={(play.game.site, play.game.seed)}/>
    <div class="desk">
      match play.phase {
        :packing => <Packing/>
        :drafting => <Drafting/>
        :listening => <Listening/>
        :over => <Debrief/>
      }
    </div>
    <p class="sr-only" role="status" id="news">{news(play.mission)}</p>
  </main>
}

view Drafting() {
  <Hand/>
  <div class="console">
    <Draft/>
    <ForecastPanel mission={play.mission} outlook={play.outlook} odds={play.odds}/>
  </div>
}

// What a screen reader says after each turn.
fn news(mission: Mission) -> Text {
  report = mission.reports.last() else {
    return if mission.in_flight is none { "" } else { "Sol 1 is sent. No report has arrived yet." }
  }

  wheels = Side.all.map(side => "{side.name} wheel: {report_text.wheel_headline(report, side)}")
  outcome = if mission.fate() == :stuck { "" } else { " {ending.headline(mission)}" }
  "Report for sol {mission.reports.size}, {wheels.join("; ")}; charge: {report.after.charge}.{outcome}"
}
