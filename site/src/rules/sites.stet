// The places where a rover can be stuck, from the easiest to the hardest.
import json { Json }
import ./rover { Charge, Rover }
import ./wheels { Soil, Wheel, Wheels }

pub table Site | title: Str | left: Soil | left_depth: u8 | right: Soil | right_depth: u8
    | battery: u8 {
  dunes   | "Amber Dunes"  | :sand   | 5 | :sand   | 4 | 22
  shoal   | "Pebble Shoal" | :gravel | 3 | :gravel | 5 | 24
  crater  | "Flour Crater" | :dust   | 5 | :sand   | 6 | 24
  lakebed | "Old Lakebed"  | :gravel | 4 | :clay   | 5 | 24
  pass    | "Winter Pass"  | :clay   | 4 | :dust   | 5 | 20
}

pub Site is Json

pub fn Site.rover(self) -> Rover {
  claim result.fate() == :stuck

  wheels = Wheels {
    left: Wheel { soil: @left, depth: @left_depth },
    right: Wheel { soil: @right, depth: @right_depth },
  }

  Rover { wheels, charge: Charge(@battery), capacity: Charge(@battery) }
}

pub fn Site.next(self) -> Site? { Site.all.get(Int(self) + 1) }
