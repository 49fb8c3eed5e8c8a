// How a wheel answers the power that it's given.

// A wheel at depth 0 is clear of the sand, and one at this depth can sink no further.
pub const bedrock = 8

pub type Depth = Int where 0 <= it <= bedrock
pub type Side = left | right

// `drag` is how much the ideal power exceeds the wheel's depth, and `slack` is how far from the
// ideal the power may be while the wheel still grips.
pub table Soil | drag: u8 | slack: u8 {
  sand         | 3        | 2
  gravel       | 3        | 1
  dust         | 2        | 1
  clay         | 4        | 1
}

// A wheel that `coasts` is already clear, and stays that way.
pub type Traction = idle | too_weak | grips | surges | spins | coasts

pub data Wheel { soil: Soil, depth: Depth }

pub fn Wheel.ideal_power(self) -> Int { @depth + Int(@soil.drag) }
pub fn Wheel.least_power(self) -> Int { @ideal_power() - Int(@soil.slack) }
pub fn Wheel.most_power(self) -> Int { @ideal_power() + Int(@soil.slack) }

// Each band lies a fixed way above its wheel's depth, with the ideal power in its exact middle.
pub proof fn bands_rise_with_depth(wheel: Wheel) {
  claim (wheel.least_power() - wheel.depth, wheel.most_power() - wheel.depth) == match wheel.soil {
    :sand => (1, 5)
    :gravel => (2, 4)
    :dust => (1, 3)
    :clay => (3, 5)
  }

  claim 2 * wheel.ideal_power() == wheel.least_power() + wheel.most_power()
}

pub fn Wheel.traction(self, power: Int) -> Traction {
  // Reports and charts go by this word, so it has to be true of the power.
  claim match result {
    :spins => power > @most_power()
    :coasts => @depth == 0 and power <= @most_power()
    :idle => @depth > 0 and power <= 0
    :too_weak => @depth > 0 and 0 < power < @least_power()
    :grips => @depth > 0 and @least_power() <= power <= @most_power() and power != @ideal_power()
    :surges => @depth > 0 and power == @ideal_power()
  }

  if power > @most_power() { return :spins }
  if @depth == 0 { return :coasts }
  if power <= 0 { return :idle }
  if power < @least_power() { return :too_weak }
  if power == @ideal_power() { :surges } else { :grips }
}

// The wheel as it is after a sol on this much power.
pub fn Wheel.driven(self, power: Int) -> Wheel {
  claim result.soil == @soil
  claim if power > @most_power() { result.depth == min(@depth + 1, bedrock) }
  claim if power < @least_power() { result.depth == @depth }
  claim if @least_power() <= power <= @most_power() {
    result.depth == max(@depth - (if power == @ideal_power() { 2 } else { 1 }), 0)
  }

  // A wheel that's left alone never moves, and a single pip never does any harm.
  claim if power == 0 { result == self }
  claim if power == 1 { result.depth <= @depth }

  depth = match @traction(power) {
    :idle | :too_weak | :coasts => @depth
    :grips => max(@depth - 1, 0)
    :surges => max(@depth - 2, 0)
    :spins => min(@depth + 1, bedrock)
  }

  Wheel { soil: @soil, depth }
}

pub data Wheels { left: Wheel, right: Wheel }

pub fn Wheels.on(self, side: Side) -> Wheel {
  if side == :left { @left } else { @right }
}

// The left wheel counts as the deeper when they're level.
pub fn Wheels.deeper_side(self) -> Side {
  claim @on(result).depth == max(@left.depth, @right.depth)
  claim if @left.depth == @right.depth { result == :left }

  if @right.depth > @left.depth { :right } else { :left }
}

pub fn Wheels.total_depth(self) -> Int { @left.depth + @right.depth }
