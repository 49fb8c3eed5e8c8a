// The last picture to have come from the rover, with what may have happened since drawn over it.
import math { pi }
import ../rules/forecast { Outlook }
import ../rules/mission { Mission }
import ../rules/rover { Rover }
import ../rules/sites { Site }
import ../rules/wheels { Side, Traction, Wheel, bedrock }
import ./landscape { surface_y }
import ./rover_art { direction, half_track, wheel_radius }
import ./site_text

// How far down the picture a wheel goes for each notch of depth.
const notch = 10

pub view Scene(site: Site, mission: Mission, outlook: Outlook) {
  live rover = mission.last_heard()
  live is_out_of_date = mission.in_flight is not none and mission.fate() == :stuck
  live daylight = match mission.fate() {
    :free => 1.0
    :silent => 0.0
    :stuck => F64(@rover.capacity) / F64(site.battery)
  }

  <figure class="scene site-{site.name} fate-{mission.fate().name}">
    <svg
      viewBox="-700 0 1400 310"
      preserveAspectRatio="xMidYMid slice"
      role="img"
      aria-label={describe(@rover)}
    >
      <landscape.Textures/>
      <landscape.Sky daylight={@daylight}/>
      <landscape.Ground left={site.left} right={site.right}/>
      <landscape.Bedrock y={surface_y + bedrock * notch}/>
      <Signal is_busy={@is_out_of_date} key={mission.next_sol()}/>
      <StuckRover mission={mission}/>
      <g opacity="0.42"><landscape.Ground left={site.left} right={site.right}/></g>
      <landscape.Dusk daylight={@daylight}/>
      for side in Side.all {
        if @is_out_of_date { <Ghosts side={side} outlook={outlook}/> }
        <Ruler side={side} wheel={@rover.wheels.on(side)}/>
      }
    </svg>
    <figcaption>
      <span class="eyebrow">{site.title}</span>
      <strong>
        if mission.reports.is_empty() {
          "As it got stuck"
        } else {
          "As of sol {mission.reports.size}"
        }
      </strong>
      if @is_out_of_date { <small>"Dashed wheels show where they may be now."</small> }
    </figcaption>
    <Battery rover={@rover} full={site.battery}/>
  </figure>
}

fn describe(rover: Rover) -> Text {
  (left, right) = (rover.wheels.left.depth, rover.wheels.right.depth)
  "The rover, with its left wheel at depth {left} and its right wheel at depth {right}"
}

view StuckRover(mission: Mission) {
  live wheels = mission.last_heard().wheels
  live axle_y = surface_y - wheel_radius + @wheels.total_depth() * notch / 2
  live slope = F64((@wheels.right.depth - @wheels.left.depth) * notch) / F64(2 * half_track)
  live tilt = @slope.asin() * 180.0 / pi

  <g class="getaway">
    <g class="chassis" style.transform="translateY({@axle_y}px) rotate({@tilt.round_to(1)}deg)">
      <rover_art.Body is_awake={mission.fate() != :silent}/>
      for side in Side.all {
        <rover_art.Tire side={side} turn={30 * mission.reports.sum(report => report.power(side))}/>
      }
    </g>
  </g>
  for side in Side.all {
    if mission.reports.last()?.traction(side) == Traction.spins {
      <g
        class="spray"
        key={mission.reports.size}
        transform="translate({direction(side) * (half_track + 25)} {surface_y})"
      >
        <rover_art.Spray side={side}/>
      </g>
    }
  }
}

view Ghosts(side: Side, outlook: Outlook) {
  for (depth, chance) in outlook.depths(side) key depth {
    <circle
      class="ghost-wheel tone-{side.name}"
      cx={direction(side) * half_track}
      cy={surface_y - wheel_radius + depth * notch}
      r={wheel_radius}
      stroke-opacity={0.3 + 0.7 * chance.fraction()}
    />
  }
}

// A scale beside a wheel, whose marker is level with the bottom of the wheel.
view Ruler(side: Side, wheel: Wheel) {
  live outward = direction(side)

  <g class="ruler tone-{side.name}" transform="translate({@outward * 150} {surface_y})">
    for depth in 0..=bedrock { <path class="tick" d="M0 {depth * notch}h{@outward * 7}"/> }
    <g class="marker" style.transform="translateY({wheel.depth * notch}px)">
      <path d="M{@outward * 8} 0l{@outward * 9} -6v12z"/>
      <g transform="translate({@outward * 68} 0)">
        <rect x="-52" y="-20" width="104" height="40" rx="7"/>
        <text class="soil" y="-5">"{side.name}, {wheel.soil.name}"</text>
        <text class="depth" y="13">{site_text.depth_label(wheel)}</text>
      </g>
    </g>
  </g>
}

// Earth, and the pulses that pass between it and the rover while orders are in flight.
view Signal(is_busy: Bool) {
  <g class="signal" class.busy={is_busy}>
    <path d="M70 100Q130 84 222 92"/>
    <circle cx="236" cy="93" r="5"/>
    <text x="236" y="115">"Earth"</text>
  </g>
}

view Battery(rover: Rover, full: Int) {
  <div class="battery" class.low={rover.charge <= 6}>
    <span class="eyebrow">"Battery"</span>
    <strong>"{rover.charge} of {rover.capacity}"</strong>
    <svg viewBox="0 0 {full * 7} 14" aria-hidden="true">
      for cell in 0..full {
        <rect
          class="cell"
          class.charged={cell < rover.charge}
          class.faded={cell >= rover.capacity}
          x={cell * 7}
          width="5"
          height="14"
          rx="1"
        />
      }
    </svg>
  </div>
}
