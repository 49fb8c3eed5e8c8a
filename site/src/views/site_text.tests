test place_in_expedition {
  :dunes => "Site 1 of 5"
  :pass  => "Site 5 of 5"
}

expect depth_in_soil(Wheel { soil: :sand, depth: 5 }) == "5 deep in sand"

test depth_label {
  Wheel { soil: :clay, depth: 0 } => "Clear"
  Wheel { soil: :clay, depth: 1 } => "Depth 1"
}
