// What a game does only on an expedition: it packs and holds tools, and goes from site to site.
part of game

pub fn Game.new_expedition(seed: Seed, is_practice: Bool = false) -> Game {
  arrival(Expedition(seed), is_practice)
}

// The game at the site that an expedition has come to.
fn arrival(take expedition: Expedition, is_practice: Bool) -> Game {
  (site, seed) = (expedition.site(), expedition.site_seed())
  Game { site, seed, sent: [], draft: [], has_listened: false, is_practice, expedition }
}

pub fn Game.is_expedition_under_way(self) -> Bool { @expedition is not none and @is_under_way() }

pub fn Game.held(self, tool: Tool) -> Int {
  // That's just those packed at every site so far, less those sent, and never fewer than none.
  claim result >= 0
  claim result == match @expedition {
    some(expedition) => expedition.escapes.sum(
      escape => tool.times_in(escape.packed) - tool.times_sent(escape.sent)
    )
      + expedition.packed.count(it => it == tool)
      - @sent.count(orders => orders.has(tool.slot()))
    none => 0
  }

  unspent(tool, @expedition, @sent)
}

pub fn Game.pack(edit self, tool: Tool) {
  claim self == Game { ..old self, expedition: @expedition }

  spec has_room = old @expedition is some(was) and was.packed.size < was.picks()
  claim every kind: Tool {
    @held(kind) == old @held(kind) + if kind == tool and has_room { 1 } else { 0 }
  }

  if edit @expedition is some(expedition) { expedition.pack(tool) }
}

pub fn Game.unpack(edit self, tool: Tool) {
  claim self == Game { ..old self, expedition: @expedition }

  spec is_pick = old @expedition is some(was) and not was.has_set_out and was.packed.has(tool)
  claim every kind: Tool {
    @held(kind) == old @held(kind) - if kind == tool and is_pick { 1 } else { 0 }
  }

  if edit @expedition is some(expedition) { expedition.unpack(tool) }
}

pub fn Game.set_out(edit self) {
  claim self == Game { ..old self, expedition: @expedition }
  claim every tool: Tool { @held(tool) == old @held(tool) }

  if edit @expedition is some(expedition) { expedition.set_out() }
}

// The site that an expedition goes on to, once the one in hand has been escaped.
pub fn Game.next_site(self) -> Site? {
  claim (result is not none)
    == (@expedition is not none and @mission().fate() == :free and @site != :pass)

  if @expedition is not none and @mission().fate() == :free { @site.next() } else { none }
}

pub fn Game.go_on(edit self) {
  // Only an escape leads on, to the next site and the next seed, and what's unspent carries on.
  spec heard = old @mission()
  claim if old @expedition is some(was) and heard.fate() == :free and old @site != :pass {
    Int(@site) == Int(old @site) + 1
      and @seed == (if old @seed == 999_999 { 0 } else { old @seed + 1 })
      and @expedition is some(now)
      and now.seed == was.seed
      and now.escapes[..now.escapes.size - 1] == was.escapes
      and now.escapes.last()?.sols == heard.reports.size
      and now.packed.is_empty()
      and not now.has_set_out
      and now.picks() == (if heard.last_heard().charge >= 10 { 2 } else { 1 })
  } else {
    identical(self, old self)
  }

  claim every tool: Tool { @held(tool) == old @held(tool) }

  if @next_site() is none { return }
  var expedition = copy @expedition else return
  prove every tool: Tool { tool.times_sent(@sent) <= expedition.stock(tool) } by { cases tool }
  escape = Escape(expedition, @sent, @has_listened, @mission())
  expedition.go_on(escape)
  self = arrival(expedition, @is_practice)
}

// A single mission runs no tool, so it lasts no more sols than half its battery, rounded up.
pub proof fn single_missions_have_no_tools(game: Game) {
  require game.expedition is none

  heard = game.mission()
  claim every report in heard.reports {
    every card in report.cards { card is :send(_, _) | :stop_if(_) }
  }

  claim 2 * heard.reports.size <= Int(game.site.battery) + 1

  prove every tool: Tool { game.held(tool) == 0 and tool.times_sent(game.sent) == 0 }
  prove every orders in game.sent {
    every slot in orders { slot < hand_size }
  }

  prove every report in heard.reports { not report.steps.has(:charged) }
  battery_limits_the_sols(heard)
}
