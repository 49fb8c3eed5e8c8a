// The power that a wheel is likely to get, drawn above the power that it needs.
import widgets/list_keys
import ../rules/forecast { Chance, Forecast }
import ../rules/wheels { Depth, Side, Soil, Traction, Wheel }
import ./report_text
import ./site_text

// What a sol can do to a wheel, in the few groups that matter to someone who's planning.
pub table Effect | label: Str {
  stays          | "stays put"
  climbs         | "climbs"
  sinks          | "digs in"
}

table effect_of(traction: Traction) -> Effect {
  :idle or :too_weak or :coasts => :stays
  :grips or :surges             => :climbs
  :spins                        => :sinks
}

// Every wheel spins at this power, so the last column stands for all the higher ones too.
const last_column = 14

const label_width = 80
const column_width = 15
const bar_height = 52.0
const row_height = 14
const first_row_y = 72

fn column_x(power: Int) -> Int { label_width + power * column_width }

fn column_name(power: Int) -> Text {
  if power == last_column { "{power}+" } else { "{power}" }
}

// `depths` are those that the wheel may be at when the orders reach it.
pub view PowerChart(side: Side, soil: Soil, depths: List<(Depth, Chance)>, odds: Forecast) {
  fn column_chance(column: Int) -> Chance {
    odds.wheel_chance(side, (power, _) => min(power, last_column) == column)
  }

  live tallest = List.filled_by(last_column + 1, column => column_chance(column).ways).max() else 0

  // Tab stops at this column, and the arrows go on to the others.
  var tab_stop = 0

  fn step_from(column: Size, key: KeyEvent) {
    move = list_keys.move_for(key.key, :row) else return
    next = list_keys.item_after(move, column, last_column + 1, :stop, _ => true) else return
    key.prevent_default()
    Window.focus("power-{side.name}-{next}")
  }

  <div class="wheel tone-{side.name}" id="odds-{side.name}">
    <h3>"{side.name} wheel"</h3>
    <ul class="effects">
      for effect in Effect.all {
        chance = odds.wheel_chance(side, (_, traction) => effect_of(traction) == effect)
        <li class="effect-{effect.name}" class.impossible={chance.ways == 0}>
          <b>"{chance.percent()}%"</b> " {effect.label}"
        </li>
      }
    </ul>
    <svg
      viewBox="0 0 310 {first_row_y + depths.size * row_height}"
      role="group"
      aria-label={describe(soil, depths)}
    >
      <text class="label" y="30">"Power it gets"</text>
      for column in 0..=last_column {
        tip = "Power {column_name(column)}: {column_chance(column).percent()}%"
        <g
          id="power-{side.name}-{column}"
          class="column"
          role="img"
          aria-label={tip}
          data-tip={tip}
          tabindex={if column == @tab_stop { 0 } else { -1 }}
          on.focus={@tab_stop = column}
          on.keydown={step_from(column, event)}
        >
          <Bar side={side} column={column} odds={odds} tallest={@tallest}/>
          <text class="power" x={column_x(column) + 7} y="65">{column_name(column)}</text>
        </g>
      }
      for row, (depth, chance) in depths key depth {
        <Band wheel={Wheel { soil, depth }} chance={chance} y={first_row_y + row * row_height}/>
      }
    </svg>
  </div>
}

fn describe(soil: Soil, depths: [(Depth, Chance)]) -> Text {
  needs = depths.map(((depth, chance)) => {
    wheel = Wheel { soil, depth }
    need = if depth == 0 {
      "can take {wheel.most_power()}"
    } else {
      "needs {report_text.band(wheel)}"
    }

    "At depth {depth} ({chance.percent()}%) it {need}."
  })

  needs.join(" ")
}

// The same power can have several effects, since the wheel's depth isn't known, so they're stacked.
view Bar(side: Side, column: Int, odds: Forecast, tallest: Int) {
  fn height(holds: fn(Effect) -> Bool) -> F64 {
    chance = odds.wheel_chance(side, (power, traction) => {
      min(power, last_column) == column and holds(effect_of(traction))
    })

    bar_height * Chance { ways: chance.ways, out_of: tallest }.fraction()
  }

  <rect class="track" x={column_x(column)} width="14" height={bar_height + 2.0}/>
  for effect in Effect.all {
    top = bar_height + 2.0 - height(other => Int(other) <= Int(effect))
    <rect
      class="bar effect-{effect.name}"
      x={column_x(column)}
      y={top.round_to(1)}
      width="14"
      height={height(other => other == effect).round_to(1)}
    />
  }
}

// The powers at which a wheel grips, or for one that's clear, those that it can safely take.
view Band(wheel: Wheel, chance: Chance, y: Int) {
  least = if wheel.depth == 0 { 0 } else { wheel.least_power() }
  width = (wheel.most_power() - least + 1) * column_width - 1

  <g class="band" class.clear={wheel.depth == 0} transform="translate(0 {y})">
    <text class="label" y="9">{site_text.depth_label(wheel)}</text>
    if chance.percent() < 100 {
      <text class="likelihood" x={label_width - 5} y="9">"{chance.percent()}%"</text>
    }
    <path class="rail" d="M{label_width} 5.5H{column_x(last_column + 1)}"/>
    <g opacity={0.4 + 0.6 * chance.fraction()}>
      <rect class="grip" x={column_x(least)} width={width} height="11" rx="5.5"/>
      if wheel.depth > 0 {
        <path class="ideal" d="M{column_x(wheel.ideal_power()) + 7} 1.5l4 4-4 4-4-4z"/>
      }
    </g>
  </g>
}
