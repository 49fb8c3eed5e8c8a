// Words for a site and its wheels, which several views share.
import ../rules/expedition { site_count }
import ../rules/sites { Site }
import ../rules/wheels { Wheel }

pub fn place_in_expedition(site: Site) -> Text { "Site {Int(site) + 1} of {site_count}" }

pub fn depth_in_soil(wheel: Wheel) -> Text { "{wheel.depth} deep in {wheel.soil.name}" }

pub fn depth_label(wheel: Wheel) -> Text {
  if wheel.depth == 0 { "Clear" } else { "Depth {wheel.depth}" }
}
