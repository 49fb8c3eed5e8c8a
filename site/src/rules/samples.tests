// Values that the tests of the rules share.
import ./cards { Card }
import ./rover { Charge, Rover }
import ./wheels { Depth, Wheel, Wheels }

pub const high_left = Card.send(:highest, :left)
pub const high_right = Card.send(:highest, :right)
pub const low_battery = Card.send(:lowest, :battery)

pub fn in_gravel(left: Depth, right: Depth, charge: Charge = 20, capacity: Charge = 20) -> Rover {
  wheels = Wheels {
    left: Wheel { soil: :gravel, depth: left },
    right: Wheel { soil: :gravel, depth: right },
  }

  Rover { wheels, charge, capacity }
}
