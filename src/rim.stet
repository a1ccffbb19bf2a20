// Finds a polygon's rim, where what it covers meets what it doesn't. A stretch that its outline
// runs along an even number of times has the same on both sides, so it's no part of the rim.
import ./geometry { Point, tolerance }

// The outline between two corners, with no other corner on it. It's the same in both directions.
data Stretch { low: Int, high: Int }

fn Stretch.new(from: Int, to: Int) -> Stretch {
  Stretch { low: min(from, to), high: max(from, to) }
}

// Returns the two ends of each side of the rim. Those sides make closed loops.
pub fn around(outline: [Point]) -> List<(Point, Point)> {
  corners = Corners.new(outline)
  paths =
    geometry.sides(outline).map(((from, to)) => corners.path(corners.find(from), corners.find(to)))
  var passes = Map<Stretch, Int>()
  for path in paths {
    for at in 1..path.size { passes.increment(Stretch(path[at - 1], path[at])) }
  }

  if passes.all((_, count) => count == 1) { return geometry.sides(outline) }

  // Each stretch goes to the first side that runs along it, and a side is only broken at a gap.
  passes.retain((_, count) => count % 2 == 1)
  var rim = List<(Int, Int)>()
  for path in paths {
    var start = 0
    for end in 0..path.size {
      if end + 1 < path.size and passes.swap_remove(Stretch(path[end], path[end + 1])) is not none {
        continue
      }

      if start < end { rim.push((path[start], path[end])) }
      start = end + 1
    }
  }

  rim.map(((from, to)) => (corners.places[from], corners.places[to]))
}

// An outline's corners, numbered from left to right. Those that are at the same place count as one.
type Corners { places: List<Point> = [] }

fn Corners.new(outline: [Point]) -> Corners {
  var corners = Corners {}
  for place in outline.sorted_by(corner => (corner.x, corner.y)) {
    if corners.on_side(place, place).is_empty() { corners.places.push(place) }
  }

  corners
}

fn Corners.on_side(self, from: Point, to: Point) -> List<Int> {
  box = geometry.Bounds.loosely_around([from, to])
  var found = List<Int>()
  for at in @places.partition_point(place => place.x < box.low.x)..@places.size {
    place = @places[at]
    if place.x > box.high.x { break }
    if box.has(place) and geometry.distance_to_segment(place, from, to) <= tolerance {
      found.push(at)
    }
  }

  found
}

fn Corners.find(self, place: Point) -> Int {
  @on_side(place, place).first() else panic("each place in the outline has a corner")
}

// Returns the corners that a side passes, in order, with its two ends.
fn Corners.path(self, from: Int, to: Int) -> List<Int> {
  if from == to { return [] }
  (start, end) = (@places[from], @places[to])
  between = @on_side(start, end).filter(at => at != from and at != to)
  [from] + between.sorted_by(at => (@places[at] - start).dot(end - start)) + [to]
}
