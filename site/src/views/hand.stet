// The cards that this sol's orders are drafted from.
import icons { Icon }
import ../play
import ../rules/cards { Card }
import ../rules/dice { Roll, all_dice }
import ../rules/draft { Slot }
import ../rules/mission { orders_size }
import ../rules/rover { cell_charge, rest_bonus }
import ../rules/tools { Tool, tool_at }
import ./card_text
import ./die { Die }

pub view Hand() {
  live sol = play.mission.next_sol()
  live has_tools = play.game.expedition is not none

  <section aria-labelledby="hand-title">
    <header>
      <h2 id="hand-title">"Draft sol {@sol}"</h2>
      <p>{advice(@sol)}</p>
    </header>
    <div class="cards" class.with-tools={@has_tools} key={(play.game.seed, @sol)}>
      for slot, card in play.hand key slot { <HandCard slot={slot} card={card}/> }
      if @has_tools {
        for tool in Tool.all {
          <HandCard slot={tool.slot()} card={tool.card}/>
        }
      }
    </div>
  </section>
}

fn advice(sol: Int) -> Text {
  match sol {
    1 => "The rover will roll four dice. Pick three cards to tell it how to use them, and get both wheels clear."
    2 => "Sol 1's report is still on its way, so plan for wherever the wheels may be by now."
    else => "You've heard up to sol {sol - 2}. Sol {sol - 1}'s report arrives after you send these."
  }
}

view HandCard(slot: Slot, card: Card) {
  tool = tool_at(slot)
  position = play.game.draft.find(slot)
  is_shut_out = position is none and play.game.draft.size == orders_size
  is_spent = tool is some(kind) and play.game.held(kind) == 0

  <button
    class="plain playing-card tone-{card_text.tone(card)}"
    class.tool={tool is not none}
    aria-label={card_text.title(card)}
    aria-description={tool.map(kind => "{play.game.held(kind)} held")}
    aria-pressed={position is not none}
    aria-disabled={is_shut_out or is_spent}
    data-tip={
      if is_spent {
        "You hold none of these."
      } else if is_shut_out {
        "Put a card back to make room."
      } else {
        card_text.small_print(card)
      }
    }
    style.animation-delay="{slot * 45}ms"
    on.click={play.toggle(slot)}
  >
    (first, second) = card_text.lines(card)
    <span class="band">
      <Icon name={emblem(card)}/>
      if card is :stop_if(_) {
        <span class="bonus">"+{rest_bonus}" <Icon name={icons.zap}/></span>
      }
      if tool is some(kind) {
        <span class="bonus">"×" <span class="held">"{play.game.held(kind)}"</span></span>
      }
      if position is some(at) { <span class="ordinal">"{at + 1}"</span> }
    </span>
    <Example card={card}/>
    <strong>{first}</strong>
    <span class="target">{second}</span>
  </button>
}

table emblem(card: Card) -> icons.Drawing {
  :send(_, :left)    => icons.arrow_left
  :send(_, :right)   => icons.arrow_right
  :send(_, :deeper)  => icons.arrow_down_to_line
  :send(_, :battery) => icons.zap
  :stop_if(_)        => icons.octagon_pause
  :best_fit(_)       => icons.crosshair
  :spare_cell        => icons.battery_plus
}

// A roll that shows the card at work, with the dice that it goes by in color.
view Example(card: Card) {
  <span class="example" aria-hidden="true">
    if example(card) is some((roll, chosen)) {
      for die in all_dice {
        <Die face={roll[die]} class={if chosen.has(die) { "chosen" } else { "passed" }}/>
      }
    } else if card == :spare_cell {
      <b>"+{cell_charge}"</b>
      <Icon name={icons.zap}/>
    } else {
      <Icon name={icons.loader_pinwheel}/>
      <Icon name={icons.check}/>
    }
  </span>
}

fn example(card: Card) -> (Roll, List<Int>)? {
  match card {
    :send(:pair, _) | :stop_if(:two_match) => ([1, 3, 3, 5], [1, 2])
    :send(:highest, _) => ([1, 2, 4, 5], [3])
    :send(:lowest, _) => ([2, 3, 5, 6], [0])
    :send(:highest_odd, _) => ([1, 2, 5, 6], [2])
    :send(:highest_even, _) => ([1, 2, 4, 5], [2])
    :send(:highest_safe, _) => ([1, 3, 5, 6], [1])
    :send(:two_lowest, _) => ([2, 3, 5, 6], [0, 1])
    :stop_if(:six_remains) => ([1, 3, 4, 6], [3])
    :best_fit(_) => ([1, 2, 3, 6], [1, 3])
    :stop_if(:wheel_grips) | :spare_cell => none
  }
}
