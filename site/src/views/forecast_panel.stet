// The odds for the orders that are being drafted.
import ../rules/forecast { Forecast, Outlook }
import ../rules/mission { Mission }
import ../rules/wheels { Side }
import ./power_chart { PowerChart }

pub view ForecastPanel(mission: Mission, outlook: Outlook, odds: Forecast) {
  <section class="panel forecast" aria-labelledby="forecast-title">
    <header>
      <h2 id="forecast-title" class="eyebrow">"Forecast for sol {mission.next_sol()}"</h2>
      <Totals odds={odds}/>
    </header>
    <div class="charts">
      for side in Side.all {
        <PowerChart
          side={side}
          soil={mission.start.wheels.on(side).soil}
          depths={outlook.if_stuck().depths(side)}
          odds={odds}
        />
      }
    </div>
    <p class="footnote">{footnote(mission, outlook)}</p>
  </section>
}

view Totals(odds: Forecast) {
  (free, silent) = (odds.chance_of(:free).percent(), odds.chance_of(:silent).percent())

  <dl class="totals">
    <div class.hopeful={free > 0}><dt>"Free by then"</dt><dd>"{free}%"</dd></div>
    <div class.grim={silent > 0}><dt>"Dead by then"</dt><dd>"{silent}%"</dd></div>
    if odds.charge_range() is some((least, most)) {
      <div>
        <dt>"Charge left"</dt>
        <dd>
          if least == most { "{least}" } else { "{least}–{most}" }
        </dd>
      </div>
    }
  </dl>
}

fn footnote(mission: Mission, outlook: Outlook) -> Text {
  (free, silent) = (outlook.chance_of(:free).percent(), outlook.chance_of(:silent).percent())
  if free + silent == 0 {
    return "Aim each wheel's power at the green band for its depth. It climbs 1 there, or 2 at the ◆."
  }

  var endings = List<Text>()
  if free > 0 { endings.push("freed the rover ({free}%)") }
  if silent > 0 { endings.push("drained the battery ({silent}%)") }
  "Sol {mission.next_sol() - 1} may already have {endings.join(" or ")}. "
    + "Only “Free” and “Dead by then” count that. Every other figure supposes that it hasn't."
}
