// The rover, drawn around the middle of its axle.
import ../rules/wheels { Side }

pub const wheel_radius = 40
pub const half_track = 95

pub fn direction(side: Side) -> Int {
  if side == :left { -1 } else { 1 }
}

pub view Body(is_awake: Bool) {
  <g class="body" class.asleep={not is_awake}>
    <path class="strut" d="M-95 0l32-44h30M95 0l-32-44h-30M-22-70v-38M44-70v-20"/>
    <path class="foil" d="M-62-68h124v24l-14 16h-96l-14-16z"/>
    <path class="foil-shade" d="M-62-44h124l-14 16h-96z"/>
    <rect class="hatch" x="-44" y="-61" width="34" height="12" rx="2"/>
    <circle class="lamp" cx="46" cy="-55" r="3.5"/>
    <path class="vent" d="M8-60v10M15-60v10M22-60v10M29-60v10"/>
    <path class="solar" d="M-100-68l8-10h184l8 10z"/>
    <path class="solar-lines" d="M-66-68l5-10M-33-68l3-10M0-68v-10M33-68l-3-10M66-68l-5-10"/>
    <g transform="translate(46 -96) rotate(48)">
      <path class="shell" d="M-19-5a19 13 0 0 0 38 0z"/>
      <path class="vent" d="M0-5v-11"/>
    </g>
    <g class="head">
      <rect class="shell" x="-48" y="-132" width="52" height="27" rx="8"/>
      for x in [-34, -10] {
        <circle class="lens" cx={x} cy="-118.5" r="8"/>
        <circle class="eye" cx={x + 1} cy="-119.5" r="3.4"/>
      }
    </g>
  </g>
}

// `turn` is in degrees.
pub view Tire(side: Side, turn: Int) {
  <g class="tone-{side.name}" transform="translate({direction(side) * half_track} 0)">
    <g class="tire" style.transform="rotate({turn}deg)">
      <circle class="cleats" r={wheel_radius - 3} pathLength="32"/>
      <circle class="rubber" r={wheel_radius - 9}/>
      for spoke in 0..6 {
        <path class="spoke" d="M0 0q12-10 0-27" transform="rotate({spoke * 60})"/>
      }
      <circle class="rim" r="27"/>
      <circle class="hub" r="8"/>
    </g>
  </g>
}

// The sand that a spinning wheel throws up, from the point where it meets the surface.
pub view Spray(side: Side) {
  for grain in 0..14 {
    angle = direction(side) * (8 + grain * 29 % 62)
    <g transform="rotate({angle})">
      <circle class="grain" r={2 + grain % 3} style.animation-delay="{500 + grain * 55}ms"/>
    </g>
  }
}
