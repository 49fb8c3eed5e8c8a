// What has come back from the rover, and what's still on its way.
import icons { Icon }
import widgets/tabs
import ../rules/mission { Mission, Orders }
import ./card_text
import ./report { SolReport }

pub view Downlink(mission: Mission) {
  <aside class="downlink">
    <section class="panel reports" aria-labelledby="reports-title">
      <h2 id="reports-title" class="eyebrow">"Reports, by sol"</h2>
      if mission.reports.is_empty() {
        <NoReports has_sent={mission.in_flight is not none}/>
      } else {
        // The key brings the newest report to the front when it arrives.
        <Reports mission={mission} key={mission.reports.size}/>
      }
    </section>
    if mission.in_flight is some(orders) {
      <InFlight
        orders={orders}
        sol={mission.reports.size + 1}
        is_too_late={mission.fate() != :stuck}
      />
    }
  </aside>
}

// Until there's a report to show, its panel explains the game.
view NoReports(has_sent: Bool) {
  <div class="no-reports">
    <Icon name={icons.satellite_dish}/>
    <strong>"Nothing heard yet"</strong>
    if has_sent {
      <p>"The rover has rolled for sol 1. You'll see the dice once you've sent sol 2."</p>
    } else {
      <p>"Your rover is bogged down, far from Earth, and its battery is fading."</p>
      <ul class="briefing">
        <li>
          <b>"Orders go first."</b>
          " Each sol, or day, you send three cards. Only then does the rover roll its four dice."
        </li>
        <li>
          <b>"Power has to be just right."</b>
          " Too little wastes the sol, and too much digs a wheel deeper."
        </li>
        <li>
          <b>"News comes late."</b> " You hear how a sol went only after you've sent the next one."
        </li>
      </ul>
    }
  </div>
}

view Reports(mission: Mission) {
  var chosen_sol = mission.reports.size

  <tabs.Tabs
    id="sols"
    class="sols"
    aria-label="Sols"
    items={List.filled_by(mission.reports.size, index => index + 1)}
    selected={@chosen_sol}
    on.select={@chosen_sol = value}
  >
    view label(sol) { <span class="sr-only">"Sol "</span> "{sol}" }
  </tabs.Tabs>
  <tabs.Panel id="sols" class="sol">
    if mission.reports.get(@chosen_sol - 1) is some(report) {
      <SolReport report={report} key={@chosen_sol}/>
    }
  </tabs.Panel>
}

view InFlight(orders: Orders, sol: Int, is_too_late: Bool) {
  <section class="panel in-flight" aria-labelledby="in-flight-title">
    <h2 id="in-flight-title" class="eyebrow">
      if is_too_late { "Sol {sol}: sent, but never run" } else { "Sol {sol}: sent, no report yet" }
    </h2>
    <ol key={sol}>
      for position, card in orders key position {
        <li class="tone-{card_text.tone(card)}">
          <span class="ordinal">"{position + 1}"</span>
          <span class="title">{card_text.title(card)}</span>
        </li>
      }
    </ol>
  </section>
}
