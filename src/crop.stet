// How much of a bundle a folding panel shows. Drawn whole, a long strip would be too thin to read.
import ./creases { Side }
import ./geometry { Bounds, Line, Point }

pub type Crop =
  | whole
  | end(side: Side, cut: Line)  // The last four widths of a long strip, which lie ahead of `cut`.

// `from` is the side that pleats or triangles start from. A single fold has none, and is shown
// whole.
pub fn Crop.of(bundle: Bounds, from: Side?) -> Crop {
  named = from else return :whole
  extent = bundle.extent()
  (length, width) = (max(extent.x, extent.y), min(extent.x, extent.y))
  if length <= 10.0 * width + geometry.tolerance { return :whole }

  ends = if extent.x > extent.y { [Side.left, :right] } else { [Side.top, :bottom] }
  side = if ends.has(named) { named } else { ends[0] }
  :end(side, creases.along_side(bundle, side, 4.0 * width / length))
}

pub fn Crop.clip(self, outline: [Point]) -> List<Point> {
  :end(_, cut) = self else return outline
  cut.clip(outline)
}

// Clips an outline, or returns none if that would leave it no area.
pub fn Crop.shown_part(self, outline: [Point]) -> List<Point>? {
  if self is :end(_, cut) and not cut.has_ahead(outline) { return none }
  @clip(outline)
}

// `window` is the bundle's box, clipped.
pub fn Crop.shows_crease(self, crease: Line, window: [Point]) -> Bool {
  self is :whole or crease.opposite().has_ahead(window)
}

// Returns a place as it is, or moved back to the cut if it's beyond that.
pub fn Crop.nearest_to(self, place: Point) -> Point {
  :end(_, cut) = self else return place
  place - cut.normal * min(cut.offset(place), 0.0)
}
