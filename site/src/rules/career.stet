// All that's kept between visits: the game in hand, an expedition that's been put aside, the
// quickest escape from each site, the best expedition, and the seeds from which a report has
// arrived.
import json { Json }
import ./expedition { seed_at, site_count }
import ./game { Game }
import ./score { Score, score_of }
import ./seed { Seed }
import ./sites { Site }

part career/results, career/save

pub type Career {
  pub game: Game,
  pub readonly waiting_expedition: Game? = none,
  pub readonly records: Map<Site, Int> = Map(),
  pub readonly best_expedition: Score? = none,
  seen: Set<Seed> = Set(),
  pub readonly losses: Losses = Losses {},
}
  // A record is never lost, and never gets worse.
  claim every method {
    every site, sols in old @records { @records.has(site) and @records[site] <= sols }
  }
  claim every method {
    if old @best_expedition is some(was) { @best_expedition is some(now) and not was.beats(now) }
  }
  // Dice that have been seen are never forgotten.
  claim every method {
    every known in old @seen { @seen.has(known) }
  }

// `losses` tells how the save was read, and isn't saved itself.
pub Career is Json { skip losses }

pub fn Career.new(seed: Seed) -> Career { Career { game: Game(:dunes, seed) } }

// The expedition that's under way, whether it's in hand or waiting.
pub fn Career.begun_expedition(self) -> Game? {
  if @game.is_expedition_under_way() { @game } else { @waiting_expedition }
}

// Whether playing on can make the waiting expedition practice.
pub fn Career.is_expedition_at_risk(self) -> Bool {
  waiting = @waiting_expedition else return false
  not waiting.is_practice and waiting.has_dice_to_hear(@game.seed) and @game.phase() != :over
}

// If the mission's reports so far make the waiting expedition practice, they already have.
spec fn Career.has_noted_scouting(self) -> Bool {
  waiting = @waiting_expedition else return true
  waiting.is_practice or not waiting.is_scouted_by(@game)
}

// These two can't be claims on the type, since other files make moves in `game`.
fn Career.waits_only_if_under_way(self) -> Bool {
  waiting = @waiting_expedition else return true
  waiting.is_expedition_under_way()
}

fn Career.has_at_most_one_expedition(self) -> Bool {
  @waiting_expedition is none or @game.expedition is none
}

pub fn Career.start(edit self, site: Site, seed: Seed) {
  // It's the mission that was asked for, and is practice just when its dice have been seen.
  claim @game.site == site
    and @game.seed == seed
    and @game.sent.is_empty()
    and @game.draft.is_empty()
    and @game.expedition is none
  claim @game.is_practice == old @seen.has(seed)
  claim identical(@records, old @records) and identical(@seen, old @seen)
  claim @best_expedition == old @best_expedition

  // An expedition that's under way is put aside, and no other game is.
  claim @waiting_expedition
    == if old @game.expedition is not none and old @game.is_under_way() {
      some(old @game)
    } else {
      old @waiting_expedition
    }

  // No mission costs the player an expedition, or leaves them with two.
  claim @begun_expedition() == old @begun_expedition()
  claim if old @waits_only_if_under_way() { @waits_only_if_under_way() }
  claim @has_at_most_one_expedition() and @has_noted_scouting()

  @waiting_expedition = @begun_expedition()
  @game = Game(site, seed, is_practice: @seen.has(seed))
}

// Brings back the waiting expedition, if there is one, in place of the single mission.
pub fn Career.resume(edit self) {
  claim identical(self, Career {
    ..old self,
    game: (old @waiting_expedition) else old @game,
    waiting_expedition: none,
  })

  claim if old @waits_only_if_under_way() and old @has_at_most_one_expedition() {
    @begun_expedition() == old @begun_expedition()
  }

  if @waiting_expedition.take() is some(waiting) { @game = waiting }
}

pub fn Career.start_expedition(edit self, seed: Seed) {
  // It's at its first packing, and is practice just when any of its five seeds has been seen.
  claim @game.site == :dunes
    and @game.seed == seed
    and @game.expedition is some(expedition)
    and expedition.seed == seed
    and expedition.escapes.is_empty()
    and expedition.packed.is_empty()
  claim @game.is_practice == any later in 0..5 { (old @seen).has((seed + later) % 1_000_000) }
  claim identical(self, Career { ..old self, game: @game, waiting_expedition: none })

  @waiting_expedition = none
  seeds = List.filled_by(site_count, at => seed_at(seed, at))
  @game = Game.new_expedition(seed, is_practice: seeds.any(it => @seen.has(it)))
}

// Sending and listening are the moves that can bring a report. Neither makes a waiting expedition
// practice, unless that was said to be at risk beforehand.
pub fn Career.send(edit self) {
  claim if old @has_noted_scouting() and not old @is_expedition_at_risk() {
    @waiting_expedition == old @waiting_expedition
  }

  @game.send()
  @note_result()
}

pub fn Career.listen(edit self) {
  claim if old @has_noted_scouting() and not old @is_expedition_at_risk() {
    @waiting_expedition == old @waiting_expedition
  }

  @game.listen()
  @note_result()
}
