// One sol's report: the roll, who claimed each die, and what came of it.
import ../rules/dice { Die, all_dice }
import ../rules/rover { Report }
import ../rules/wheels { Side }
import ./card_text
import ./die
import ./report_text

pub view SolReport(report: Report) {
  <div class="report">
    <ul class="roll" aria-label="The roll">
      for die in all_dice { <RolledDie report={report} index={die}/> }
    </ul>
    <ol class="steps" aria-label="The instructions">
      for position, card in report.cards key position {
        <li
          class="tone-{card_text.tone(card)}"
          class.skipped={report.steps[position] is :skipped(_)}
        >
          <span class="ordinal">"{position + 1}"</span>
          <strong>{card_text.title(card)}</strong>
          <span class="why">{report_text.explain_step(report, position)}</span>
        </li>
      }
    </ol>
    <dl class="results">
      for side in Side.all {
        <div class="tone-{side.name}">
          <dt>"{side.name}"</dt>
          <dd class="headline traction-{report.traction(side).name}">
            {report_text.wheel_headline(report, side)}
          </dd>
          <dd class="why">{report_text.wheel_detail(report, side)}</dd>
        </div>
      }
      <div class="tone-battery">
        <dt>"battery"</dt>
        <dd class="headline">"{report.before.charge} → {report.after.charge}"</dd>
        <dd class="why">{report_text.battery_detail(report)}</dd>
      </div>
    </dl>
  </div>
}

view RolledDie(report: Report, index: Die) {
  if report.steps.find_where(step => step.has_claimed(index)) is some(position)
      and report.steps[position] is :claimed(_, outlet) {
    <li class="claimed tone-{report_text.tone(outlet)}">
      <die.Die face={report.roll[index]} class="rolled"/>
      <span class="owner">"#{position + 1} {report_text.tone(outlet)}"</span>
    </li>
  } else {
    <li>
      <die.Die face={report.roll[index]} class="rolled"/>
      <span class="owner">"unused"</span>
    </li>
  }
}
