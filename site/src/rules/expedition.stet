// What an expedition adds to the game at the site in hand: the tools that were packed for it.
import json { Json }
import ./game { Seed }
import ./tools { Tool }

pub const first_picks = 2

// `packed` has the picks for the site in hand, which can change until it `has_set_out`.
pub type Expedition {
  pub readonly seed: Seed,
  pub readonly packed: List<Tool>,
  pub readonly has_set_out: Bool,
}
  // No more is packed than was earned, and nobody sets out with less.
  claim @packed.size <= first_picks and (not @has_set_out or @packed.size == first_picks)

pub Expedition is Json

pub fn Expedition.new(seed: Seed) -> Expedition {
  Expedition { seed, packed: [], has_set_out: false }
}

// How many tools are to be packed for the site in hand.
pub fn Expedition.picks(self) -> Int { first_picks }

// How many of a tool there are before any orders go at the site in hand.
pub fn Expedition.stock(self, tool: Tool) -> Int { tool.times_in(@packed) }

pub fn Expedition.pack(edit self, tool: Tool) {
  claim if not old @has_set_out and old @packed.size < old @picks() {
    self == Expedition { ..old self, packed: old @packed + [tool] }
  } else {
    identical(self, old self)
  }

  if not @has_set_out and @packed.size < @picks() { @packed.push(tool) }
}

pub fn Expedition.unpack(edit self, tool: Tool) {
  claim self == Expedition { ..old self, packed: @packed }
  claim if old @has_set_out or not old @packed.has(tool) {
    identical(self, old self)
  } else {
    every kind: Tool {
      kind.times_in(@packed) == kind.times_in(old @packed) - if kind == tool { 1 } else { 0 }
    }
  }

  if @has_set_out { return }
  _ = @packed.remove(@packed.find(tool) else return)
}

pub fn Expedition.set_out(edit self) {
  claim self == Expedition { ..old self, has_set_out: old @packed.size == old @picks() }

  if @packed.size == @picks() { @has_set_out = true }
}
