// A game is a site, a seed and the player's choices. Everything else is worked out from those, so
// they're all that has to be saved.
import json { Json }
import ./cards { Card }
import ./deck { Hand, hand_size }
import ./draft { Draft, Slot }
import ./expedition { Escape, Expedition, seed_at, site_count }
import ./forecast { is_sure_to_end }
import ./mission { Mission, battery_limits_the_sols, orders_size }
import ./replay { is_heard_of, listening_brings_the_end, replay }
import ./seed { Seed, hand_on, sols_of }
import ./sites { Site }
import ./tools { Tool, cards_at, tool_at }

// `has_listened` means that the last report was listened for, because no more orders could matter.
// A game that `is_practice` sets no record. Its dice had been seen before it started, or else it's
// an expedition whose dice were scouted while it waited. On an `expedition`, the other fields are
// about the site in hand.
pub type Game {
  pub readonly site: Site,
  pub readonly seed: Seed,
  pub readonly sent: List<Draft>,
  pub readonly draft: Draft,
  has_listened: Bool,
  pub readonly is_practice: Bool = false,
  pub readonly expedition: Expedition? = none,
} where sent.all(orders => orders.size == orders_size)
  // No tool is sent or drafted unless it's held, and a single mission holds none.
  claim Tool.all.all(
    tool => unspent(tool, @expedition, @sent) >= (if @draft.has(tool.slot()) { 1 } else { 0 })
  )
  // An expedition plays the site and the seed whose turn it is.
  claim if @expedition is some(expedition) {
    @site == expedition.site() and @seed == expedition.site_seed()
  }
  // No card is picked while the packing can still change.
  claim not is_packing(@expedition) or (@sent.is_empty() and @draft.is_empty())
  // No move makes a game practice, or makes practice count.
  claim every method { @is_practice == old @is_practice }
  // Nor does one turn a single mission into an expedition, or back.
  claim every method { (@expedition is none) == (old @expedition is none) }

// A null in a save is a fault, and isn't taken for "not practice".
pub Game is Json { null_is_none = false }

pub fn Game.new(site: Site, seed: Seed, is_practice: Bool = false) -> Game {
  Game { site, seed, sent: [], draft: [], has_listened: false, is_practice }
}

pub fn Game.new_expedition(seed: Seed, is_practice: Bool = false) -> Game {
  arrival(Expedition(seed), is_practice)
}

// The game at the site that an expedition has come to.
fn arrival(take expedition: Expedition, is_practice: Bool) -> Game {
  (site, seed) = (expedition.site(), expedition.site_seed())
  Game { site, seed, sent: [], draft: [], has_listened: false, is_practice, expedition }
}

pub fn Game.held(self, tool: Tool) -> Int {
  // That's just those packed at every site so far, less those sent, and never fewer than none.
  claim result >= 0
  claim result == match @expedition {
    some(expedition) => expedition.escapes.sum(
      escape => tool.times_in(escape.packed) - tool.times_sent(escape.sent)
    )
      + expedition.packed.count(it => it == tool)
      - @sent.count(orders => orders.has(tool.slot()))
    none => 0
  }

  unspent(tool, @expedition, @sent)
}

// These two take fields, since a claim that calls a method on its type isn't tested on a save.
fn unspent(tool: Tool, expedition: Expedition?, sent: [Draft]) -> Int {
  (expedition?.stock(tool) else 0) - tool.times_sent(sent)
}

fn is_packing(expedition: Expedition?) -> Bool { expedition is some(it) and not it.has_set_out }

pub fn Game.hand(self) -> Hand { hand_on(@seed, @sent.size + 1) }

pub fn Game.drafted_cards(self) -> List<Card> {
  // The forecast is given the cards that `sols_of` will give the rover, once the draft has been
  // sent.
  claim result == cards_at(@draft, hand_on(@seed, @sent.size + 1))

  // A tool's card comes only from its own slot, and only if it's held.
  claim every at, card in result {
    every tool: Tool { (card == tool.card) == (@draft[at] == tool.slot()) }
  }

  claim every tool: Tool { @held(tool) > 0 or not result.has(tool.card) }

  cards_at(@draft, @hand())
}

pub fn Game.mission(self) -> Mission {
  claim is_heard_of(result, @site.rover(), sols_of(@seed, @sent), @has_listened)

  // So the proof that `replay` hides unreported dice covers what the page shows.
  claim result == replay(@site.rover(), sols_of(@seed, @sent), @has_listened)

  replay(@site.rover(), sols_of(@seed, @sent), @has_listened)
}

// A single mission runs no tool, so it lasts no more sols than half its battery, rounded up.
pub proof fn single_missions_have_no_tools(game: Game) {
  require game.expedition is none

  heard = game.mission()
  claim every report in heard.reports {
    every card in report.cards { card is :send(_, _) | :stop_if(_) }
  }

  claim 2 * heard.reports.size <= Int(game.site.battery) + 1

  prove every tool: Tool { game.held(tool) == 0 and tool.times_sent(game.sent) == 0 }
  prove every orders in game.sent {
    every slot in orders { slot < hand_size }
  }

  prove every report in heard.reports { not report.steps.has(:charged) }
  battery_limits_the_sols(heard)
}

// The player is `listening` when the orders in flight are sure to end the game, one way or the
// other.
pub type Phase = packing | drafting | listening | over

pub fn Game.phase(self) -> Phase {
  // A game is over just when a report has said that the rover is free or silent.
  claim (result == :over) == (@mission().fate() != :stuck)

  // The player listens only if no roll at all leaves the rover stuck, and otherwise sends orders.
  claim (result == :listening) == (@mission().fate() == :stuck and @mission().is_settled())

  // An expedition shows no hand until it has set out.
  claim (result == :packing) == (@expedition is some(expedition) and not expedition.has_set_out)

  mission = @mission()
  prove if @sent.is_empty() { mission.rover_after([1, 1, 1, 1]).fate() == :stuck }
  if is_packing(@expedition) { return :packing }
  if mission.fate() != :stuck { return :over }
  if is_sure_to_end(mission) { :listening } else { :drafting }
}

// The site that an expedition goes on to, once the one in hand has been escaped.
pub fn Game.next_site(self) -> Site? {
  claim (result is not none)
    == (@expedition is not none and @mission().fate() == :free and @site != :pass)

  if @expedition is not none and @mission().fate() == :free { @site.next() } else { none }
}

pub fn Game.go_on(edit self) {
  // Only an escape leads on, to the next site and the next seed, and what's unspent carries on.
  spec heard = old @mission()
  claim if old @expedition is some(was) and heard.fate() == :free and old @site != :pass {
    Int(@site) == Int(old @site) + 1
      and @seed == (if old @seed == 999_999 { 0 } else { old @seed + 1 })
      and @expedition is some(now)
      and now.seed == was.seed
      and now.escapes[..now.escapes.size - 1] == was.escapes
      and now.escapes.last()?.sols == heard.reports.size
      and now.packed.is_empty()
      and not now.has_set_out
      and now.picks() == (if heard.last_heard().charge >= 10 { 2 } else { 1 })
  } else {
    identical(self, old self)
  }

  claim every tool: Tool { @held(tool) == old @held(tool) }

  if @next_site() is none { return }
  var expedition = copy @expedition else return
  prove every tool: Tool { tool.times_sent(@sent) <= expedition.stock(tool) } by { cases tool }
  escape = Escape(expedition, @sent, @has_listened, @mission())
  expedition.go_on(escape)
  self = arrival(expedition, @is_practice)
}

// A game that's under way isn't replaced without a warning.
pub fn Game.is_under_way(self) -> Bool {
  // That's any unfinished game that has something to lose by being dealt again.
  spec dealt_again = match @expedition {
    some(expedition) => Game.new_expedition(expedition.seed, is_practice: @is_practice)
    none => Game(@site, @seed, is_practice: @is_practice)
  }

  spec is_finished = @phase() == :over and @next_site() is none
  claim result == (not is_finished and Game { ..self, has_listened: false } != dealt_again)

  has_begun = match @expedition {
    some(expedition) => not (expedition.escapes.is_empty() and expedition.packed.is_empty())
    none => not (@sent.is_empty() and @draft.is_empty())
  }

  has_begun and (@phase() != :over or @next_site() is not none)
}

pub fn Game.is_expedition_under_way(self) -> Bool { @expedition is not none and @is_under_way() }

// Whether this expedition has yet to hear some of a seed's dice.
pub fn Game.has_dice_to_hear(self, seed: Seed) -> Bool {
  // That's a later site's seed, or this site's while the rover is stuck.
  spec ahead = (seed - @seed + 1_000_000) % 1_000_000
  claim result
    == (@expedition is not none
      and (0 < ahead < 5 - Int(@site) or (ahead == 0 and @mission().fate() == :stuck)))

  expedition = @expedition else return false
  if seed == @seed { return @mission().fate() == :stuck }
  for at in expedition.escapes.size + 1..site_count {
    if seed == seed_at(expedition.seed, at) { return true }
  }

  false
}

// Whether another game has reported dice that this expedition has yet to hear.
pub fn Game.is_scouted_by(self, other: Game) -> Bool {
  // Those are a later site's, or this site's beyond its last report while the rover is stuck.
  spec count = other.mission().reports.size
  spec ahead = (other.seed - @seed + 1_000_000) % 1_000_000
  spec is_later_site = 0 < ahead < 5 - Int(@site) and count > 0
  spec is_later_sol = ahead == 0 and @mission().fate() == :stuck and count > @mission().reports.size
  claim result == (@expedition is not none and (is_later_site or is_later_sol))

  heard = if other.seed == @seed { @mission().reports.size } else { 0 }
  @has_dice_to_hear(other.seed) and other.mission().reports.size > heard
}

pub fn Game.as_practice(self) -> Game {
  claim result == Game { ..self, is_practice: true }

  Game { ..self, is_practice: true }
}

pub fn Game.pack(edit self, tool: Tool) {
  claim self == Game { ..old self, expedition: @expedition }

  spec has_room = old @expedition is some(was) and was.packed.size < was.picks()
  claim every kind: Tool {
    @held(kind) == old @held(kind) + if kind == tool and has_room { 1 } else { 0 }
  }

  if edit @expedition is some(expedition) { expedition.pack(tool) }
}

pub fn Game.unpack(edit self, tool: Tool) {
  claim self == Game { ..old self, expedition: @expedition }

  spec is_pick = old @expedition is some(was) and not was.has_set_out and was.packed.has(tool)
  claim every kind: Tool {
    @held(kind) == old @held(kind) - if kind == tool and is_pick { 1 } else { 0 }
  }

  if edit @expedition is some(expedition) { expedition.unpack(tool) }
}

pub fn Game.set_out(edit self) {
  claim self == Game { ..old self, expedition: @expedition }
  claim every tool: Tool { @held(tool) == old @held(tool) }

  if edit @expedition is some(expedition) { expedition.set_out() }
}

// A dealt card can be picked once the packing is done, and so can a tool that's held.
fn Game.offers(self, slot: Slot) -> Bool {
  claim result
    == (not is_packing(@expedition) and every tool: Tool { tool.slot() != slot or @held(tool) > 0 })

  not is_packing(@expedition) and (if tool_at(slot) is some(tool) { @held(tool) > 0 } else { true })
}

// Puts a card at the end of the draft if there's room, or takes it out if it's already there.
pub fn Game.toggle(edit self, slot: Slot) {
  claim @is_redraft_of(old self)
  claim if old @draft.has(slot) {
    @draft == old @draft.filter(other => other != slot)
  } else {
    @draft
      == if old @draft.size < orders_size and old @offers(slot) {
        old @draft + [slot]
      } else {
        old @draft
      }
  }

  if @draft.has(slot) {
    @redraft(@draft.filter(other => other != slot))
  } else if @draft.size < orders_size and @offers(slot) {
    @redraft(@draft + [slot])
  }
}

// Moves a drafted card so that `position` others come before it.
pub fn Game.move(edit self, slot: Slot, position: Size) {
  claim @is_redraft_of(old self)
  claim every other: Slot { @draft.has(other) == old @draft.has(other) }

  // The card lands where it was put, and the others keep their order.
  claim if old @draft.has(slot) { @draft[min(position, @draft.size - 1)] == slot }
  claim @draft.filter(other => other != slot) == old @draft.filter(other => other != slot)

  if not @draft.has(slot) { return }
  var slots = @draft.filter(other => other != slot)
  slots.insert(min(position, slots.size), slot)
  @redraft(slots)
}

fn Game.redraft(edit self, take slots: List<Slot>) {
  proved require every slot in slots { @offers(slot) }

  // allow(slow-guard): A draft has at most three cards to compare.
  @draft = slots
}

pub fn Game.clear_draft(edit self) {
  claim @is_redraft_of(old self) and @draft.is_empty()

  @draft = []
}

// Nothing but the draft differs, so no report has come in.
spec fn Game.is_redraft_of(self, earlier: Game) -> Bool {
  @site == earlier.site
    and @seed == earlier.seed
    and @sent == earlier.sent
    and @has_listened == earlier.has_listened
    and @expedition == earlier.expedition
}

pub fn Game.send(edit self) {
  // Orders go as they were drafted, and what has gone before can't be taken back.
  claim if old @draft.size == orders_size and old @phase() == :drafting {
    @sent == old @sent + [old @draft] and @draft.is_empty() and not @has_listened
  } else {
    identical(self, old self)
  }

  claim @site == old @site and @seed == old @seed and @expedition == old @expedition

  // Sending spends one of each tool in the orders, whatever becomes of them, and nothing else.
  claim every tool: Tool {
    @held(tool)
      == old @held(tool) - if @sent != old @sent and old @draft.has(tool.slot()) { 1 } else { 0 }
  }

  if @draft.size < orders_size or @phase() != :drafting { return }
  @sent.push(@draft)
  @draft = []
  @has_listened = false
}

pub fn Game.listen(edit self) {
  // Nobody can get a report early by listening for it while there's still a choice to make.
  claim old @phase() == :listening or identical(self, old self)

  // Whoever has to listen can always hear the end.
  claim if old @phase() == :listening {
    if @phase() returns next { next == :over }
  }

  claim @site == old @site and @seed == old @seed and @sent == old @sent
  claim @expedition == old @expedition

  if @phase() != :listening { return }
  @has_listened = true
  proof listening_brings_the_end(
    old @mission(),
    @mission(),
    @site.rover(),
    sols_of(@seed, @sent),
    old @has_listened,
  )
}
