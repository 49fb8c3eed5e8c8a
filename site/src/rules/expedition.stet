// What an expedition adds to the game at the site in hand: the escapes behind it, and its packing.
import json { Json }
import ./draft { Draft }
import ./mission { Mission, orders_size }
import ./replay { replay }
import ./rover { Charge }
import ./seed { Seed, seed_count, sols_of }
import ./sites { Site }
import ./tools { Tool }

pub const site_count = 5
pub const first_picks = 2

// An escape with this much charge to spare earns a second pick.
pub const bonus_charge = 10

// A site that an expedition has left behind. Its orders are kept, so that a save can be checked.
pub type Escape {
  pub readonly site: Site,
  pub readonly seed: Seed,
  pub readonly packed: List<Tool>,
  pub readonly sent: List<Draft>,
  has_listened: Bool,
  pub readonly sols: Size,
  pub readonly charge: Charge,
} where sent.all(orders => orders.size == orders_size)

pub Escape is Json

// Records the escape from an expedition's site in hand. `heard` is what came of the orders `sent`.
internal fn Escape.new(
  from: Expedition,
  sent: [Draft],
  has_listened: Bool,
  heard: Mission,
) -> Escape {
  require sent.all(orders => orders.size == orders_size)

  Escape {
    site: from.site(),
    seed: from.site_seed(),
    packed: from.packed,
    sent,
    has_listened,
    sols: heard.reports.size,
    charge: heard.last_heard().charge,
  }
}

// Whether its orders did free the rover, as it says. This isn't in the type's `where`, since saved/
// would then hold a copy of all the rules.
fn Escape.is_true(self) -> Bool {
  heard = replay(@site.rover(), sols_of(@seed, @sent), @has_listened)
  heard.fate() == :free and heard.reports.size == @sols and heard.last_heard().charge == @charge
}

// `packed` has the picks for the site in hand, which can change until it `has_set_out`.
pub type Expedition {
  pub readonly seed: Seed,
  pub readonly escapes: List<Escape>,
  pub readonly packed: List<Tool>,
  pub readonly has_set_out: Bool,
} where escapes.size < site_count
  // The sites come in their listed order, each on the seed after the last one's.
  claim every at, escape in @escapes {
    Int(escape.site) == at and escape.seed == seed_at(@seed, at)
  }
  // No more is packed than was earned, and nobody sets out with less.
  claim every at, escape in @escapes { escape.packed.size == picks_after(@escapes[..at]) }
  claim @packed.size <= picks_after(@escapes)
  claim not @has_set_out or @packed.size == picks_after(@escapes)
  // No tool was spent before it had been packed.
  // allow(slow-guard): There are at most four escapes to add up.
  claim every count in 0..=@escapes.size { spends_only_packed(@escapes[..count]) }

pub Expedition is Json

pub fn Expedition.new(seed: Seed) -> Expedition {
  Expedition { seed, escapes: [], packed: [], has_set_out: false }
}

// Every site that it has left behind was escaped. Only a save can say otherwise.
pub fn Expedition.has_true_past(self) -> Bool { @escapes.all(escape => escape.is_true()) }

// The seed that a site plays, counting the sites from 0.
pub fn seed_at(first: Seed, at: Size) -> Seed {
  claim if at == 0 { result == first }

  (first + at) % seed_count
}

pub fn Expedition.site(self) -> Site {
  claim Int(result) == @escapes.size

  Site.all[@escapes.size]
}

pub fn Expedition.site_seed(self) -> Seed { seed_at(@seed, @escapes.size) }

pub fn picks_earned(charge: Charge) -> Int {
  claim result == if charge >= 10 { 2 } else { 1 }

  if charge >= bonus_charge { 2 } else { 1 }
}

fn picks_after(escapes: [Escape]) -> Int {
  claim if escapes.is_empty() { result == 2 }

  if escapes.last() is some(escape) { picks_earned(escape.charge) } else { first_picks }
}

// How many tools are to be packed for the site in hand.
pub fn Expedition.picks(self) -> Int { picks_after(@escapes) }

fn carried(tool: Tool, escapes: [Escape]) -> Int {
  proved require escapes.size < site_count

  claim -(1 << 58) <= result <= 1 << 58
  claim never panics

  escapes.sum(escape => tool.times_in(escape.packed) - tool.times_sent(escape.sent))
}

fn spends_only_packed(escapes: [Escape]) -> Bool {
  proved require escapes.size < site_count

  claim result == every tool: Tool { carried(tool, escapes) >= 0 }
  claim never panics

  Tool.all.all(tool => carried(tool, escapes) >= 0)
}

// How many of a tool there are before any orders go at the site in hand.
pub fn Expedition.stock(self, tool: Tool) -> Int {
  claim 0 <= result <= 1 << 59
  claim never panics

  carried(tool, @escapes) + tool.times_in(@packed)
}

pub fn Expedition.pack(edit self, tool: Tool) {
  claim if not old @has_set_out and old @packed.size < old @picks() {
    self == Expedition { ..old self, packed: old @packed + [tool] }
  } else {
    identical(self, old self)
  }

  if not @has_set_out and @packed.size < @picks() { @packed.push(tool) }
}

pub fn Expedition.unpack(edit self, tool: Tool) {
  claim self == Expedition { ..old self, packed: @packed }
  claim if old @has_set_out or not old @packed.has(tool) {
    identical(self, old self)
  } else {
    every kind: Tool {
      kind.times_in(@packed) == kind.times_in(old @packed) - if kind == tool { 1 } else { 0 }
    }
  }

  if @has_set_out { return }
  _ = @packed.remove(@packed.find(tool) else return)
}

pub fn Expedition.set_out(edit self) {
  claim self == Expedition { ..old self, has_set_out: old @packed.size == old @picks() }

  if @packed.size == @picks() { @has_set_out = true }
}

pub fn Expedition.go_on(edit self, escape: Escape) {
  proved require @has_set_out and @escapes.size + 1 < site_count
  proved require escape.site == @site() and escape.seed == @site_seed() and escape.packed == @packed
  proved require every tool: Tool { tool.times_sent(escape.sent) <= @stock(tool) }

  claim self == Expedition {
    seed: old @seed,
    escapes: old @escapes + [escape],
    packed: [],
    has_set_out: false,
  }

  claim every tool: Tool {
    @stock(tool) == old @stock(tool) - tool.times_sent(escape.sent)
  }

  @escapes.push(escape)
  @packed = []
  @has_set_out = false
  prove every tool: Tool {
    carried(tool, @escapes)
      == carried(tool, old @escapes) + tool.times_in(escape.packed) - tool.times_sent(escape.sent)
  }
}
