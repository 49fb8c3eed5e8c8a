// The rules, for the player.
import icons { Icon }
import widgets/dialog
import widgets/shortcuts
import ../commands
import ../rules/expedition { bonus_charge, first_picks }
import ../rules/rover { cell_charge, cost_per_die, fade_per_sol, heater_cost, rest_bonus }
import ../rules/wheels { Soil, Wheel, bedrock }
import ./card_text
import ./report_text

pub view Help(on.close) {
  <dialog.Dialog aria-labelledby="help-title" class="help" on.close={on.close()}>
    <header>
      <h2 id="help-title">"How to play"</h2>
      <button class="ghost icon" aria-label="Close" on.click={on.close()}>
        <Icon name={icons.x}/>
      </button>
    </header>
    <p>
      "Get both wheels clear of the ground before the battery runs out, in as few sols as you can."
    </p>
    <Rule icon={icons.dices} title="Give orders before the roll">
      "Each sol, or day, the rover rolls four dice, and runs your three cards in the order that you sent them. "
      "A card chooses among the dice that earlier cards left, and is skipped if none of them fits. "
      "A safe die is one that won't make its wheel dig in. If the wheels are level, the left counts as the deeper."
    </Rule>
    <Rule icon={icons.loader_pinwheel} title="Give each wheel just enough">
      "A wheel's power is the sum of its dice. Inside its band it climbs 1 notch, or 2 in the exact middle. "
      "With less it stays put. With more it digs in 1, even if it was clear, down to bedrock at {bedrock}. "
      "The band rises by 1 with each notch of depth. At depth 3 it's {soil_bands()}."
    </Rule>
    <Rule icon={icons.satellite_dish} title="Hear back a turn late">
      "A sol's report arrives only after you've sent the next sol's orders. "
      "The forecast starts from the last report, and counts every roll that could have happened since."
    </Rule>
    <Rule icon={icons.battery_medium} title="Mind the battery">
      "Each sol costs {heater_cost} charge, and {cost_per_die} more for each die that drives a wheel. "
      "A die sent to the battery adds its pips, and a stop that's set off adds {rest_bonus}. "
      "But the most that the battery can hold fades by {fade_per_sol} every sol."
    </Rule>
    <Rule icon={icons.layers} title="Read the cards">
      "Beside each card in your orders, “acts” is the chance that an instruction acts and isn't skipped."
    </Rule>
    <dl class="glossary">
      for (name, rule) in card_text.glossary() key name {
        <dt>{name}</dt>
        <dd>{rule}</dd>
      }
    </dl>
    <Rule icon={icons.route} title="Go on an expedition">
      "“New mission” also offers an expedition: all five sites in order, each with its usual depths and battery. "
      "A silent rover or the fifth escape ends it. "
      "Your score is the sites that you escaped and the sols that those took. More sites is better, then fewer sols. "
      "Your best is updated at each escape, and the sites' own records aren't touched. "
      "If you've had a report from any of its five sites' dice before, it's practice throughout, and sets no record. "
      "If you start a single mission meanwhile, it waits under “New mission” until you resume it, but becomes practice if that mission shows you dice that it has yet to hear. "
      "It's saved as you go, and at the end you get a link that deals a friend the same cards and dice."
    </Rule>
    <Rule icon={icons.backpack} title="Pack tools, to spend or save">
      "Before each site of an expedition, you see the ground and pack tools of any kinds. You can change your picks until you set out. "
      "You pack {first_picks} at first. Each escape earns 1 more, or 2 with at least {bonus_charge} charge to spare, and unspent tools carry on. "
      "Tools are cards beside the seven that are dealt. Orders are still three cards, with at most one tool of each kind. "
      "Sending a tool spends it at once, even if it's skipped or never run. Single missions have no tools."
    </Rule>
    <Rule icon={icons.crosshair} title="Best fit, to the left or the right wheel">
      "It claims the one or two remaining dice that make its wheel climb furthest, counting the power that the wheel already has. "
      "The band's middle always beats the rest of it. Ties go to fewer dice, then the lower total, then the pair with the lowest die. "
      "It's skipped if the wheel is clear, no choice lands in the band, or none betters the power that's already there."
    </Rule>
    <Rule icon={icons.battery_plus} title="Spare cell">
      "It claims no die and needs none. It adds {cell_charge} charge, up to the most that the battery can hold, which doesn't fade that sol. "
      "A stop that's set off before it skips it, like any other card."
    </Rule>
    <section class="keys">
      <h3>"Keys"</h3>
      <p>
        <shortcuts.KeyCaps keys="1"/>
        " to "
        <shortcuts.KeyCaps keys="7"/>
        " pick a card, or put it back. On an expedition, "
        <shortcuts.KeyCaps keys="8"/>
        " is the left fit, "
        <shortcuts.KeyCaps keys="9"/>
        " the right fit and "
        <shortcuts.KeyCaps keys="0"/>
        " the spare cell. In a forecast's chart, the arrows give the chance of each power."
      </p>
      <shortcuts.Sheet commands={commands.listed}/>
    </section>
  </dialog.Dialog>
}

fn soil_bands() -> Text {
  Soil.all.map(soil => "{report_text.band(Wheel { soil, depth: 3 })} in {soil.name}").join(", ")
}

view Rule(icon: icons.Drawing, title: Str, children: view()) {
  <section class="rule">
    <Icon name={icon}/>
    <h3>{title}</h3>
    <p>children()</p>
  </section>
}
