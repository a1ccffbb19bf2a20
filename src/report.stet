// What the command prints.
import unicode
import ./dip { Dip }
import ./geometry { Placement }
import ./measures { size_text, tenths }
import ./stack { Stack }

// Has a line for each dip.
pub fn summary(dips: [Dip]) -> Text {
  for_each_dip(dips, ": ", stack => folded_size(stack)).join("\n")
}

pub fn facet_tables(dips: [Dip]) -> Text {
  for_each_dip(dips, "\n", stack => facet_table(stack)).join("")
}

// Describes each dip's stack. If there are several, each has its number and `separator` before it.
fn for_each_dip(dips: [Dip], separator: Str, describe: fn(Stack) -> Text) -> List<Text> {
  List.filled_by(dips.size, at => {
    label = if dips.size > 1 { "dip {at + 1}{separator}" } else { "" }
    label + describe(dips[at].stack())
  })
}

fn folded_size(stack: Stack) -> Text {
  facets = stack.layers.size.with_noun("facet", "facets")
  "{size_text(stack.cloth)} of cloth folds to {size_text(stack.bounds().extent())}, in {facets}."
}

// Lists the facets from the front of the bundle to its back, each by the middle of its corners.
fn facet_table(stack: Stack) -> Text {
  corner = stack.bounds().low
  var rows = List<List<Text>>()
  rows.push(["layer", "on cloth", "in bundle", "face", "turn", "area"])
  for above, facet in stack.layers.reversed() {
    place = geometry.middle(facet.outline)
    spot = facet.placement.to_cloth(place)
    rows.push([
      "{above + 1}",
      "{tenths(spot.x)},{tenths(spot.y)}",
      "{tenths(place.x - corner.x)},{tenths(place.y - corner.y)}",
      if facet.placement.is_face_up() { "up" } else { "down" },
      "{turn(facet.placement)}",
      tenths(geometry.area(facet.outline)),
    ])
  }

  unicode.format_table(rows, [:right, :left, :left, :left, :right, :right])
}

// Returns how many degrees clockwise the cloth's top has turned from pointing up.
fn turn(placement: Placement) -> Int {
  degrees = (-placement.down.x).atan2(placement.down.y).to_degrees().round()
  (degrees.to_int() else panic("an angle is finite")).floor_mod(360)
}
