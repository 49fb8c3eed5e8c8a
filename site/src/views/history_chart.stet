// Line charts of a finished mission, with a point for the start and one for each sol.
import ../rules/mission { Mission }
import ../rules/wheels { Side }

const plot_left = 38
const plot_width = 270
const plot_top = 12
const plot_height = 110

pub view HistoryCharts(mission: Mission) {
  states = [mission.start] + mission.reports.map(report => report.after)
  deepest = states.map(rover => rover.wheels.on(rover.wheels.deeper_side()).depth).max() else 1
  full = mission.start.capacity

  <div class="history">
    <figure>
      <figcaption>
        "Depth of the "
        <b class="tone-left">"left"</b>
        " and "
        <b class="tone-right">"right"</b>
        " wheels"
      </figcaption>
      <Plot sols={mission.reports.size} top="Clear" bottom="{deepest}">
        for side in Side.all {
          <Line
            name={side.name}
            values={states.map(rover => Int(rover.wheels.on(side).depth))}
            top={0}
            bottom={deepest}
          />
        }
      </Plot>
    </figure>
    <figure>
      <figcaption>
        <b class="tone-battery">"Charge"</b> ", under the most that the battery could hold"
      </figcaption>
      <Plot sols={mission.reports.size} top="{full}" bottom="0">
        <Line
          name="capacity"
          values={states.map(rover => Int(rover.capacity))}
          top={full}
          bottom={0}
        />
        <Line name="battery" values={states.map(rover => Int(rover.charge))} top={full} bottom={0}/>
      </Plot>
    </figure>
  </div>
}

fn sol_x(sol: Int, sols: Int) -> Int { plot_left + plot_width * sol / max(sols, 1) }

// `top` and `bottom` label the two ends of the scale.
view Plot(sols: Int, top: Str, bottom: Str, children: view()) {
  <svg viewBox="0 0 320 146">
    for (label, y) in [(top, plot_top), (bottom, plot_top + plot_height)] key y {
      <path class="rule" d="M{plot_left} {y}h{plot_width}"/>
      <text class="scale" x={plot_left - 8} y={y + 4}>{label}</text>
    }
    <text class="scale" x={plot_left - 8} y="141">"Sol"</text>
    for sol in 0..=sols { <text x={sol_x(sol, sols)} y="141">"{sol}"</text> }
    children()
  </svg>
}

// `top` and `bottom` are the values at the two ends of the scale.
view Line(name: Str, values: List<Int>, top: Int, bottom: Int) {
  points = List.filled_by(values.size, sol => {
    (sol_x(sol, values.size - 1), plot_top + plot_height * (values[sol] - top) / (bottom - top))
  })

  <g class="line tone-{name}" role="img" aria-label="{name}: {values.map(it => "{it}").join(", ")}">
    <polyline points={points.map(((x, y)) => "{x},{y}").join(" ")}/>
    for (x, y) in points key x { <circle cx={x} cy={y} r="3"/> }
  </g>
}
