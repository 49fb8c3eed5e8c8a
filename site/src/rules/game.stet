// A game is a site, a seed and the player's choices. Everything else is worked out from those, so
// they're all that has to be saved. This file follows a mission from its hand to its end.
import json { Json }
import ./cards { Card }
import ./deck { Hand, hand_size }
import ./draft { Draft, Slot }
import ./expedition { Escape, Expedition, seed_at, site_count }
import ./forecast { is_sure_to_end }
import ./mission { Mission, battery_limits_the_sols, orders_size }
import ./replay { is_heard_of, listening_brings_the_end, replay }
import ./seed { Seed, hand_on, sols_of }
import ./sites { Site }
import ./tools { Tool, cards_at, tool_at }

part game/drafting, game/on_expedition, game/scouting

// `has_listened` means that the last report was listened for, because no more orders could matter.
// A game that `is_practice` sets no record. Its dice had been seen before it started, or else it's
// an expedition whose dice were scouted while it waited. On an `expedition`, the other fields are
// about the site in hand.
pub type Game {
  pub readonly site: Site,
  pub readonly seed: Seed,
  pub readonly sent: List<Draft>,
  pub readonly draft: Draft,
  has_listened: Bool,
  pub readonly is_practice: Bool = false,
  pub readonly expedition: Expedition? = none,
} where sent.all(orders => orders.size == orders_size)
  // No tool is sent or drafted unless it's held, and a single mission holds none.
  claim Tool.all.all(
    tool => unspent(tool, @expedition, @sent) >= (if @draft.has(tool.slot()) { 1 } else { 0 })
  )
  // An expedition plays the site and the seed whose turn it is.
  claim if @expedition is some(expedition) {
    @site == expedition.site() and @seed == expedition.site_seed()
  }
  // No card is picked while the packing can still change.
  claim not is_packing(@expedition) or (@sent.is_empty() and @draft.is_empty())
  // No move makes a game practice, or makes practice count.
  claim every method { @is_practice == old @is_practice }
  // Nor does one turn a single mission into an expedition, or back.
  claim every method { (@expedition is none) == (old @expedition is none) }

// A null in a save is a fault, and isn't taken for "not practice".
pub Game is Json { null_is_none = false }

// These two take fields, since a claim that calls a method on its type isn't tested on a save.
fn unspent(tool: Tool, expedition: Expedition?, sent: [Draft]) -> Int {
  (expedition?.stock(tool) else 0) - tool.times_sent(sent)
}

fn is_packing(expedition: Expedition?) -> Bool { expedition is some(it) and not it.has_set_out }

pub fn Game.new(site: Site, seed: Seed, is_practice: Bool = false) -> Game {
  Game { site, seed, sent: [], draft: [], has_listened: false, is_practice }
}

// All that it takes to deal a game again, and so what tells one game from another.
pub type GameId = mission(Site, Seed) | expedition(Seed)

pub fn Game.id(self) -> GameId {
  match @expedition {
    some(expedition) => :expedition(expedition.seed)
    none => :mission(@site, @seed)
  }
}

pub fn Game.hand(self) -> Hand { hand_on(@seed, @sent.size + 1) }

pub fn Game.mission(self) -> Mission {
  claim is_heard_of(result, @site.rover(), sols_of(@seed, @sent), @has_listened)

  // So the proof that `replay` hides unreported dice covers what the page shows.
  claim result == replay(@site.rover(), sols_of(@seed, @sent), @has_listened)

  replay(@site.rover(), sols_of(@seed, @sent), @has_listened)
}

// The player is `listening` when the orders in flight are sure to end the game, one way or the
// other.
pub type Phase = packing | drafting | listening | over

pub fn Game.phase(self) -> Phase {
  // A game is over just when a report has said that the rover is free or silent.
  claim (result == :over) == (@mission().fate() != :stuck)

  // The player listens only if no roll at all leaves the rover stuck, and otherwise sends orders.
  claim (result == :listening) == (@mission().fate() == :stuck and @mission().is_settled())

  // An expedition shows no hand until it has set out.
  claim (result == :packing) == (@expedition is some(expedition) and not expedition.has_set_out)

  mission = @mission()
  prove if @sent.is_empty() { mission.rover_after([1, 1, 1, 1]).fate() == :stuck }
  if is_packing(@expedition) { return :packing }
  if mission.fate() != :stuck { return :over }
  if is_sure_to_end(mission) { :listening } else { :drafting }
}

pub fn Game.send(edit self) {
  // Orders go as they were drafted, and what has gone before can't be taken back.
  claim if old @draft.size == orders_size and old @phase() == :drafting {
    @sent == old @sent + [old @draft] and @draft.is_empty() and not @has_listened
  } else {
    identical(self, old self)
  }

  claim @site == old @site and @seed == old @seed and @expedition == old @expedition

  // Sending spends one of each tool in the orders, whatever becomes of them, and nothing else.
  claim every tool: Tool {
    @held(tool)
      == old @held(tool) - if @sent != old @sent and old @draft.has(tool.slot()) { 1 } else { 0 }
  }

  if @draft.size < orders_size or @phase() != :drafting { return }
  @sent.push(@draft)
  @draft = []
  @has_listened = false
}

pub fn Game.listen(edit self) {
  // Nobody can get a report early by listening for it while there's still a choice to make.
  claim old @phase() == :listening or identical(self, old self)

  // Whoever has to listen can always hear the end.
  claim if old @phase() == :listening {
    if @phase() returns next { next == :over }
  }

  claim @site == old @site and @seed == old @seed and @sent == old @sent
  claim @expedition == old @expedition

  if @phase() != :listening { return }
  @has_listened = true
  proof listening_brings_the_end(
    old @mission(),
    @mission(),
    @site.rover(),
    sols_of(@seed, @sent),
    old @has_listened,
  )
}

// A game that's under way isn't replaced without a warning.
pub fn Game.is_under_way(self) -> Bool {
  // That's any unfinished game that has something to lose by being dealt again.
  spec dealt_again = match @expedition {
    some(expedition) => Game.new_expedition(expedition.seed, is_practice: @is_practice)
    none => Game(@site, @seed, is_practice: @is_practice)
  }

  spec is_finished = @phase() == :over and @next_site() is none
  claim result == (not is_finished and Game { ..self, has_listened: false } != dealt_again)

  has_begun = match @expedition {
    some(expedition) => not (expedition.escapes.is_empty() and expedition.packed.is_empty())
    none => not (@sent.is_empty() and @draft.is_empty())
  }

  has_begun and (@phase() != :over or @next_site() is not none)
}
