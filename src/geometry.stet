// Plane geometry, in millimeters. x runs to the right and y runs down.
import vectors

pub type Point = vectors.Vec2<F64>

// Places that are closer than this count as one, so that rounding doesn't cut slivers.
pub const tolerance = 0.001

pub fn point(x: F64, y: F64) -> Point { vectors.vec2(x, y) }

pub fn midpoint(a: Point, b: Point) -> Point { (a + b) * 0.5 }

// A straight line that faces one way. `normal` has length 1, and points ahead.
pub data Line { origin: Point, normal: Point }

// Returns the line through `a` and `b`, or none if they're the same place. It faces the left hand
// of someone who walks from `a` to `b`.
pub fn Line.through(a: Point, b: Point) -> Line? {
  along = try direction(a, b)
  Line { origin: a, normal: point(along.y, -along.x) }
}

// Returns the line that mirrors `from` onto `to` and faces `from`, or none if they're the same.
pub fn Line.between(from: Point, to: Point) -> Line? {
  Line { origin: midpoint(from, to), normal: try direction(to, from) }
}

fn direction(from: Point, to: Point) -> Point? {
  length = (to - from).length()
  if length > tolerance { (to - from) * (1.0 / length) } else { none }
}

// Returns how far ahead of the line a place is. Behind the line, that's negative.
pub fn Line.offset(self, place: Point) -> F64 { (place - @origin).dot(@normal) }

pub fn Line.is_ahead(self, place: Point) -> Bool { @offset(place) > 0.0 }

pub fn Line.opposite(self) -> Line { Line { origin: @origin, normal: @normal * -1.0 } }

pub fn Line.mirror(self, place: Point) -> Point { place - @normal * (2.0 * @offset(place)) }

fn Line.mirror_direction(self, heading: Point) -> Point {
  heading - @normal * (2.0 * heading.dot(@normal))
}

// Returns whether some of a polygon lies clearly ahead of the line.
pub fn Line.has_ahead(self, corners: [Point]) -> Bool {
  corners.any(corner => @offset(corner) > tolerance)
}

// Whether all of a box is ahead of the line, or else none of it, as `is_ahead` says.
pub fn Line.has_on_side(self, box: Bounds, is_ahead: Bool) -> Bool {
  // Not even rounding can put a place in the box on the other side.
  claim every place: Point {
    if result and box.has(place) { @is_ahead(place) == is_ahead }
  }

  box.corners().all(corner => @offset(corner).is_finite() and @is_ahead(corner) == is_ahead)
}

// Returns the part of a convex polygon that lies ahead of the line.
pub fn Line.clip(self, corners: [Point]) -> List<Point> {
  var kept = List<Point>()
  for (from, to) in sides(corners) {
    start = @offset(from)
    end = @offset(to)
    if start >= -tolerance { kept.push(from) }
    if min(start, end) < -tolerance and max(start, end) > tolerance {
      kept.push(from + (to - from) * (start / (start - end)))
    }
  }

  kept
}

pub fn distance_to_segment(place: Point, from: Point, to: Point) -> F64 {
  along = to - from
  progress = (place - from).dot(along)
  if progress <= 0.0 { return (place - from).length() }
  if progress >= along.length_squared() { return (place - to).length() }
  along.cross(place - from).abs() / along.length()
}

// Returns the two ends of each side of a polygon.
pub fn sides(corners: [Point]) -> List<(Point, Point)> {
  List.filled_by(corners.size, at => (corners[at], corners[(at + 1) % corners.size]))
}

// Returns the average of a polygon's corners, which is inside it if it's convex.
pub fn middle(corners: [Point]) -> Point {
  var total = point(0, 0)
  for corner in corners { total += corner }
  total * (1.0 / F64(corners.size))
}

pub fn area(corners: [Point]) -> F64 {
  var twice = 0.0
  for (from, to) in sides(corners) { twice += (from - corners[0]).cross(to - corners[0]) }
  twice.abs() / 2.0
}

// Where a piece of cloth lies on the table: where the cloth's top left corner would be, and which
// ways its x and y axes point.
pub data Placement { origin: Point, across: Point, down: Point }

pub const unmoved = Placement { origin: point(0, 0), across: point(1, 0), down: point(0, 1) }

pub fn Placement.to_table(self, spot: Point) -> Point {
  @origin + @across * spot.x + @down * spot.y
}

pub fn Placement.to_cloth(self, place: Point) -> Point { @heading_to_cloth(place - @origin) }

pub fn Placement.line_to_cloth(self, line: Line) -> Line {
  Line { origin: @to_cloth(line.origin), normal: @heading_to_cloth(line.normal) }
}

fn Placement.heading_to_cloth(self, heading: Point) -> Point {
  point(heading.dot(@across), heading.dot(@down))
}

pub fn Placement.mirrored(self, line: Line) -> Placement {
  Placement {
    origin: line.mirror(@origin),
    across: line.mirror_direction(@across),
    down: line.mirror_direction(@down),
  }
}

pub fn Placement.is_face_up(self) -> Bool { @across.cross(@down) > 0.0 }

// An upright rectangle.
pub data Bounds { low: Point, high: Point }

pub fn Bounds.around(places: [Point]) -> Bounds {
  require places.size > 0

  var low = places[0], high = places[0]
  for place in places {
    low = point(min(low.x, place.x), min(low.y, place.y))
    high = point(max(high.x, place.x), max(high.y, place.y))
  }

  Bounds { low, high }
}

// Returns the box around an outline, with room for that to be out by a few times `tolerance`.
pub fn Bounds.loosely_around(outline: [Point]) -> Bounds {
  (tight, room) = (Bounds.around(outline), point(4.0 * tolerance, 4.0 * tolerance))
  Bounds { low: tight.low - room, high: tight.high + room }
}

pub fn Bounds.extent(self) -> Point { @high - @low }

pub fn Bounds.has(self, place: Point) -> Bool {
  @low.x <= place.x <= @high.x and @low.y <= place.y <= @high.y
}

// The corners run clockwise from the top left.
pub fn Bounds.corners(self) -> List<Point> {
  [@low, point(@high.x, @low.y), @high, point(@low.x, @high.y)]
}
