// The parts of the drawings in the folding diagram.
import markup
import ./clamp { Shape }
import ./geometry { Bounds, Point, point }
import ./measures { tenths }
import ./stack { Facet, Fold, Way }

// The width and height of a drawing, and the blank border inside that.
pub const side = 280.0
const border = 24.0

// Scales and centers some millimeters to fit a drawing.
pub type View { middle: Point, scale: F64 }

pub fn View.new(shown: Bounds) -> View {
  longest = max(shown.extent().x, shown.extent().y)
  View { middle: geometry.midpoint(shown.low, shown.high), scale: (side - 2.0 * border) / longest }
}

fn View.pair(self, place: Point) -> Text {
  at = (place - @middle) * @scale + point(side / 2.0, side / 2.0)
  "{tenths(at.x)},{tenths(at.y)}"
}

fn View.outline(self, corners: [Point]) -> Text {
  "M{corners.map(corner => @pair(corner)).join(" ")}Z"
}

// Draws a circle in quarters. A half would bulge if its radius were rounded up and its ends
// weren't.
fn View.disc(self, center: Point, radius: F64) -> Text {
  ends = [point(0, 1), point(1, 0), point(0, -1), point(-1, 0)].map(
    heading => @pair(center + heading * radius)
  )
  size = tenths(radius * @scale)
  arcs = ends.map(end => "A{size},{size} 0 0 0 {end}")
  "M{ends[3]}{arcs.join("")}Z"
}

pub fn View.facet(self, facet: Facet) -> Html { @facet_part(facet, facet.outline) }

pub fn View.facet_part(self, facet: Facet, part: [Point]) -> Html {
  face = if facet.placement.is_face_up() { "up" } else { "down" }
  "<path class='facet {face}' d='{@outline(part)}'/>\n"
}

// Draws a facet on the opened cloth, with `tint` from 0 for white to 1 for indigo.
pub fn View.opened_facet(self, facet: Facet, tint: F64) -> Html {
  outline = @outline(facet.outline_on_cloth())
  "<path class='opened' fill-opacity='{tint.to_fixed(2)}' d='{outline}'/>\n"
}

// Tints the parts of the layers that are about to move.
pub fn View.flap(self, parts: [List<Point>]) -> Html {
  paths: List<Html> = parts.map(part => @plain(part))
  "<g class='flap'>{paths}</g>\n"
}

fn View.plain(self, corners: [Point]) -> Html { "<path d='{@outline(corners)}'/>" }

// Draws a crease as far as it runs through these layers, or nothing if it only cuts a later flap.
pub fn View.crease(self, fold: Fold, layers: [List<Point>]) -> Html {
  line = fold.crease
  ends = layers
    .flat_map(outline => line.clip(outline))
    .filter(corner => line.offset(corner).abs() <= geometry.tolerance)
  from = ends.min_by(end => line.normal.cross(end)) else return ""
  to = ends.max_by(end => line.normal.cross(end)) else return ""
  "<path class='crease {fold.way.name}' d='M{@pair(from)} {@pair(to)}'/>\n"
}

// The arrow of a flap that goes under is dotted, as it's out of sight.
pub fn View.arrow(self, from: Point, to: Point, way: Way) -> Html {
  bend = geometry.midpoint(from, to) + point(to.y - from.y, from.x - to.x) * 0.25
  "<path class='arrow {way.name}' d='M{@pair(from)}Q{@pair(bend)} {@pair(to)}'/>\n"
}

pub fn View.block(self, shape: Shape) -> Html {
  outline = match shape {
    :circle(center, radius) => @disc(center, radius)
    :ring(center, inner, outer) => @disc(center, outer) + @disc(center, inner)
    :polygon(corners, _) => @outline(corners)
  }

  "<path class='block' d='{outline}'/>\n"
}

// Writes a remark in the border below a drawing.
pub fn caption(words: Str) -> Html {
  "<text class=\"note\" x=\"8\" y=\"{side - 8.0}\">{words}</text>\n"
}
