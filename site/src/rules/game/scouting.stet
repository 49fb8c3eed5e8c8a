// A single mission scouts for an expedition if it reports dice that the expedition has yet to hear.
part of game

// Whether this expedition has yet to hear some of a seed's dice.
pub fn Game.has_dice_to_hear(self, seed: Seed) -> Bool {
  // That's a later site's seed, or this site's while the rover is stuck.
  spec ahead = (seed - @seed + 1_000_000) % 1_000_000
  claim result
    == (@expedition is not none
      and (0 < ahead < 5 - Int(@site) or (ahead == 0 and @mission().fate() == :stuck)))

  expedition = @expedition else return false
  if seed == @seed { return @mission().fate() == :stuck }
  for at in expedition.escapes.size + 1..site_count {
    if seed == seed_at(expedition.seed, at) { return true }
  }

  false
}

// Whether another game has reported dice that this expedition has yet to hear.
pub fn Game.is_scouted_by(self, other: Game) -> Bool {
  // Those are a later site's, or this site's beyond its last report while the rover is stuck.
  spec count = other.mission().reports.size
  spec ahead = (other.seed - @seed + 1_000_000) % 1_000_000
  spec is_later_site = 0 < ahead < 5 - Int(@site) and count > 0
  spec is_later_sol = ahead == 0 and @mission().fate() == :stuck and count > @mission().reports.size
  claim result == (@expedition is not none and (is_later_site or is_later_sol))

  heard = if other.seed == @seed { @mission().reports.size } else { 0 }
  @has_dice_to_hear(other.seed) and other.mission().reports.size > heard
}

pub fn Game.as_practice(self) -> Game {
  claim result == Game { ..self, is_practice: true }

  Game { ..self, is_practice: true }
}
