// The orders that are being drafted, which can be put in another order before they're sent.
import icons { Icon }
import extra/sortable
import ../play
import ../rules/draft { Slot }
import ../rules/mission { orders_size }
import ../rules/tools { card_at }
import ./card_text

pub view Draft() {
  live missing = orders_size - play.game.draft.size

  <section class="panel draft" aria-labelledby="draft-title">
    <header>
      <h2 id="draft-title" class="eyebrow">"Your orders, first to last"</h2>
      <button class="link small" disabled={@missing == orders_size} on.click={play.clear_draft()}>
        "Clear"
      </button>
    </header>
    <div class="slots" tabindex="-1">
      if @missing < orders_size { <Picked/> }
      for position in play.game.draft.size..orders_size {
        <p class="vacant"><span class="ordinal">"{position + 1}"</span> "Pick a card"</p>
      }
    </div>
    // A press takes the focus from a lifted card, which would go back before the click came.
    <button
      class="primary send"
      disabled={@missing > 0}
      on.pointerdown={play.keep_lifted_card()}
      on.click={play.send()}
    >
      <Icon name={icons.radio_tower}/>
      if @missing > 0 { "Pick {@missing} more" } else { "Send orders" }
    </button>
  </section>
}

view Picked() {
  <sortable.Column board={play.rows} index={0} label="Drafted orders" class="drafted">
    view row(slot) { <Instruction slot={slot}/> }
  </sortable.Column>
}

view Instruction(slot: Slot) {
  position = play.game.draft.find(slot) else return
  card = card_at(slot, play.hand)
  (first, second) = card_text.lines(card)

  <div class="instruction tone-{card_text.tone(card)}">
    <span class="ordinal">"{position + 1}"</span>
    <span class="title"><strong>{first}</strong> " " <span>{second}</span></span>
    <span
      class="acts"
      tabindex="0"
      data-tip="The chance that this instruction acts, and isn't skipped"
    >
      <b>"{play.odds.chance_to_act(position).percent()}%"</b> " acts"
    </span>
    <button
      class="ghost icon small"
      aria-label="Put back {card_text.title(card)}"
      on.click={play.toggle(slot)}
    >
      <Icon name={icons.x}/>
    </button>
  </div>
}
