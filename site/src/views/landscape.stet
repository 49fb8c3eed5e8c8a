// The planet: its sky, its hills and the ground that the rover is stuck in. The picture is far
// wider than the rover, and a narrow screen crops it to the middle.
import ../rules/wheels { Soil }

pub const surface_y = 205

const stars = List.filled_by(70, i => (i * i * 37 % 1400 - 700, i * 53 % 150 + 4, i % 3))

// `daylight` runs from 1 down to 0 as the battery fades, and the sun sinks with it.
pub view Sky(daylight: F64) {
  <defs>
    <linearGradient id="sky" x2="0" y2="1">
      <stop class="zenith" offset="0"/>
      <stop class="haze" offset="0.62"/>
      <stop class="horizon" offset="1"/>
    </linearGradient>
    <radialGradient id="glow">
      <stop offset="0" stop-color="#fff3d6" stop-opacity="0.7"/>
      <stop offset="1" stop-color="#fff3d6" stop-opacity="0"/>
    </radialGradient>
  </defs>
  <rect x="-700" width="1400" height={surface_y} fill="url(#sky)"/>
  <rect
    class="night"
    x="-700"
    width="1400"
    height={surface_y}
    style.opacity={0.6 - 0.6 * daylight}
  />
  <g class="stars" style.opacity={1.0 - 0.75 * daylight}>
    for i, (x, y, size) in stars key i { <circle cx={x} cy={y} r={0.6 + 0.3 * F64(size)}/> }
  </g>
  <g class="sun" style.transform="translate(-235px, {195.0 - 90.0 * daylight}px)">
    <circle r="70" fill="url(#glow)"/>
    <circle r="13" fill="#fff6e2"/>
  </g>
  <path
    class="far-hills"
    d="M-700 205V150l70-14 50 16 60-32h80l30 30 70 10 60 14 90-6 90 10 110-16 80 8 70-12 40-34h90l26 26 84 8 70-26 90 18 140-10v65z"
  />
  <path class="near-hills" d="M-700 206v-24q110-26 220-2t230 2 250 6 240-8 230-2 230-2v30z"/>
}

// The ground is drawn twice, once behind the wheels and once, half clear, in front of them.
pub view Ground(left: Soil, right: Soil) {
  <Stratum soil={left} outline="M-700 {surface_y}H60v120H-700z"/>
  <Stratum soil={right} outline="M700 {surface_y}H24c-70 18 20 34-22 56s-6 40-40 64H700z"/>
  <rect x="-700" y={surface_y} width="1400" height="120" fill="url(#shade)"/>
}

// Dims everything that's been drawn so far, as the light goes.
pub view Dusk(daylight: F64) {
  <rect class="night" x="-700" width="1400" height="330" style.opacity={0.5 - 0.5 * daylight}/>
}

view Stratum(soil: Soil, outline: Str) {
  <path class="soil-{soil.name}" d={outline}/>
  <path class="grain-{soil.name}" d={outline}/>
}

pub view Bedrock(y: Int) {
  <path
    class="bedrock"
    d="M-700 {y + 6}l130-9 110 7 120-8 150 4h380l140 5 130-9 110 8 130-5v50H-700z"
  />
}

pub view Textures() {
  <defs>
    <linearGradient id="shade" x2="0" y2="1">
      <stop offset="0" stop-color="#1a0d1c" stop-opacity="0"/>
      <stop offset="1" stop-color="#1a0d1c" stop-opacity="0.65"/>
    </linearGradient>
    <pattern id="grain-gravel" class="grain" width="58" height="37" patternUnits="userSpaceOnUse">
      <ellipse cx="9" cy="8" rx="5" ry="3"/>
      <ellipse cx="38" cy="13" rx="3" ry="2.4"/>
      <ellipse cx="22" cy="26" rx="4" ry="3"/>
      <ellipse cx="50" cy="31" rx="5" ry="2.6"/>
    </pattern>
    <pattern id="grain-sand" class="grain" width="64" height="17" patternUnits="userSpaceOnUse">
      <path d="M0 8q16-7 32 0t32 0v1.4q-16 7-32 0t-32 0z"/>
    </pattern>
    <pattern id="grain-dust" class="grain" width="19" height="15" patternUnits="userSpaceOnUse">
      <circle cx="3" cy="4" r="1"/>
      <circle cx="13" cy="7" r="0.8"/>
      <circle cx="8" cy="12" r="1.1"/>
    </pattern>
    <pattern id="grain-clay" class="grain" width="90" height="30" patternUnits="userSpaceOnUse">
      <path d="M0 9h52v3H0zM38 23h46v2H38z"/>
    </pattern>
  </defs>
}
