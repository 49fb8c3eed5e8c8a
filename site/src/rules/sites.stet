// The places where a rover can be stuck, from the easiest to the hardest.
import json { Json }
import ./rover { Charge, Rover }
import ./wheels { Soil, Wheel, Wheels }

pub table Site | title: Str | left: Soil | left_depth: u8 | right: Soil | right_depth: u8
    | battery: u8 {
  shoal   | "Pebble Shoal" | :gravel | 3 | :gravel | 4 | 24
  dunes   | "Amber Dunes"  | :sand   | 4 | :sand   | 3 | 24
  crater  | "Flour Crater" | :dust   | 5 | :gravel | 5 | 24
  lakebed | "Old Lakebed"  | :sand   | 4 | :clay   | 5 | 26
  night   | "Winter Pass"  | :clay   | 4 | :dust   | 5 | 20
}

pub Site is Json

pub fn Site.rover(self) -> Rover {
  wheels = Wheels {
    left: Wheel { soil: @left, depth: @left_depth },
    right: Wheel { soil: @right, depth: @right_depth },
  }

  Rover { wheels, charge: Charge(@battery), capacity: Charge(@battery) }
}
