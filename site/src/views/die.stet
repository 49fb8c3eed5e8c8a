// A die, which takes its color from `--die` and its size from `--die-size`.
import ../rules/dice { Face }

// The places of the pips on a grid of three by three, which is numbered row by row.
table pip_places(face: Face) -> List<Int> {
  1    => [4]
  2    => [2, 6]
  3    => [2, 4, 6]
  4    => [0, 2, 6, 8]
  5    => [0, 2, 4, 6, 8]
  else => [0, 2, 3, 5, 6, 8]
}

pub view Die(face: Face, ...svg) {
  <svg class="die" viewBox="0 0 24 24" role="img" aria-label="{face}" ...>
    <rect width="24" height="24" rx="5"/>
    for place in pip_places(face) {
      <circle cx={6 + place % 3 * 6} cy={6 + place / 3 * 6} r="2.3"/>
    }
  </svg>
}
