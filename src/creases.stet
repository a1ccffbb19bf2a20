// The folds that a dyer can ask for by name.
import ./geometry { Bounds, Line, Point, point }

pub type Side = left | right | top | bottom

fn Side.outward(self) -> Point {
  match self {
    :left => point(-1, 0)
    :right => point(1, 0)
    :top => point(0, -1)
    :bottom => point(0, 1)
  }
}

// Returns the crease that moves `share` of a bundle's width or height, on one side of it.
pub fn along_side(bundle: Bounds, side: Side, share: F64) -> Line {
  normal = side.outward()
  span = bundle.extent().dot(normal).abs()
  middle = geometry.midpoint(bundle.low, bundle.high)
  Line { origin: middle + normal * (span * (0.5 - share)), normal }
}

// Returns the crease through `a` and `b` that moves `moved`, or none if that doesn't settle one.
pub fn through(a: Point, b: Point, moved: Point) -> Line? {
  line = try Line.through(a, b)
  [line, line.opposite()].first_where(crease => crease.has_ahead([moved]))
}
