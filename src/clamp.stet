// The blocks that are pressed on the two faces of the bundle. Their places are on the table.
import ./geometry { Line, Point }
import ./rim

pub type Face = front | back

pub type Shape =
  | circle(center: Point, radius: F64)
  | ring(center: Point, inner: F64, outer: F64)
  | polygon(corners: List<Point>, sides: List<(Point, Point)>)  // As written, and its rim.

// Returns a polygon, or none if it covers nothing.
pub fn polygon(take corners: List<Point>) -> Shape? {
  sides = rim.around(corners)
  has_area = sides.any(((from, to)) => geometry.area([sides[0].0, from, to]) > geometry.tolerance)
  if has_area { :polygon(corners, sides) } else { none }
}

// Returns a stick with square ends, or none if they're at the same place.
pub fn bar(from: Point, to: Point, width: F64) -> Shape? {
  aside = (try Line.through(from, to)).normal * (width / 2.0)
  corners: List<Point> = [from + aside, to + aside, to - aside, from - aside]
  :polygon(corners, geometry.sides(corners))
}

// Returns how far a place is from the shape. Inside it, that's negative.
fn Shape.gap(self, place: Point) -> F64 {
  match self {
    :circle(center, radius) => (place - center).length() - radius
    :ring(center, inner, outer) => {
      distance = (place - center).length()
      max(distance - outer, inner - distance)
    }
    :polygon(_, sides) => polygon_gap(sides, place)
  }
}

// A place is inside if a ray from it crosses an odd number of sides.
fn polygon_gap(sides: [(Point, Point)], place: Point) -> F64 {
  var nearest = F64.infinity(), is_inside = false
  for (from, to) in sides {
    nearest = min(nearest, geometry.distance_to_segment(place, from, to))
    if (from.y > place.y) != (to.y > place.y) {
      crossing = from.x + (to.x - from.x) * (place.y - from.y) / (to.y - from.y)
      if place.x < crossing { is_inside = not is_inside }
    }
  }

  if is_inside { -nearest } else { nearest }
}

pub data Clamp { front: List<Shape> = [], back: List<Shape> = [] }

// Returns how far a place is from the nearest block on a face, or infinity if it has none.
pub fn Clamp.gap(self, face: Face, place: Point) -> F64 {
  blocks = match face {
    :front => @front[..]
    :back => @back[..]
  }

  var nearest = F64.infinity()
  for block in blocks { nearest = min(nearest, block.gap(place)) }
  nearest
}

// A block covers its own rim, so that one that's cut to fit the bundle leaves nothing out.
fn is_covered(gap: F64) -> Bool { gap <= 2.0 * geometry.tolerance }

pub fn Clamp.covers(self, face: Face, place: Point) -> Bool { is_covered(@gap(face, place)) }

// Cloth is pinched, or fully clamped, where a block covers it on each face. A gap is slow to
// measure from a polygon of many corners, so this asks for the back's only if it has to.
fn is_pinched(gap_on: fn(Face) -> F64) -> Bool {
  is_covered(gap_on(:front)) and is_covered(gap_on(:back))
}

pub fn Clamp.pinches(self, place: Point) -> Bool { is_pinched(face => @gap(face, place)) }

// How the blocks bear on the cloth at a place. `gap` is how far it is from having one on each face.
pub data Squeeze { is_pinched: Bool, gap: F64 }

// This measures each face's gap just once, for both answers.
pub fn Clamp.squeeze(self, place: Point) -> Squeeze {
  (front, back) = (@gap(:front, place), @gap(:back, place))
  Squeeze {
    is_pinched: is_pinched(face => if face == :front { front } else { back }),
    gap: max(front, back),
  }
}
