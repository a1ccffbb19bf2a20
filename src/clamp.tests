import math { tau }
import ./geometry { point }

const notched = polygon([point(0, 0), point(10, 0), point(10, 10), point(5, 4), point(0, 10)])
  else panic("it has an area")

expect Shape.circle(point(1, 1), 2).gap(point(4, 5)) == 3.0
expect Shape.ring(point(0, 0), 4, 6).gap(point(0, 0)) == 4.0
expect Shape.ring(point(0, 0), 4, 6).gap(point(3, 4)) == -1.0
expect notched.gap(point(5, 1)) == -1.0
expect notched.gap(point(1, 4)) == -1.0  // The ray runs through a corner.
expect notched.gap(point(5, 9)) > 0.0
expect notched.gap(point(-3, -4)) == 5.0
expect polygon([point(0, 0), point(1, 1), point(5, 5)]) is none
expect polygon([point(0, 0), point(0, 0), point(5, 0), point(0, 5)]) is not none

test "a bar covers its rectangle, up to its rim" (x: i8, y: i8) {
  stick = bar(point(-20, 5), point(40, 5), 30) else panic("its ends differ")
  expect Clamp { front: [stick] }.covers(:front, point(F64(x), F64(y)))
    == (-20 <= x <= 40 and -10 <= y <= 20)
}

test "cloth is pinched only where there's a block on each face" {
  clamp = Clamp { front: [:circle(point(0, 0), 10)], back: [:circle(point(12, 0), 10)] }
  expect clamp.pinches(point(6, 0))
  expect not clamp.pinches(point(each(0.0, 12.0, 30.0), 0))
  expect not Clamp { front: clamp.front }.pinches(point(0, 0))
}

// An outline goes from peg to peg. With so few of them, its sides often run along each other.
type Row = Int where 0 <= it <= 3
data Peg { x: Int, y: Int }
type Trip = one_way | there_and_back | back_in_two_steps

fn Peg.place(self) -> Point { point(F64(@x), F64(@y)) }

fn tour(trips: [(Row, Row, Trip)]) -> List<Peg> {
  var pegs: List<Peg> = [Peg { x: 2, y: 2 }]
  for (x, y, trip) in trips.first_items(10) {
    (from, to) = (pegs[pegs.size - 1], Peg { x: 2 * x, y: 2 * y })
    pegs.push(to)
    if trip == :back_in_two_steps {
      pegs.push(Peg { x: (from.x + to.x) / 2, y: (from.y + to.y) / 2 })
    }

    if trip != :one_way { pegs.push(from) }
  }

  pegs
}

// Whether the outline goes around a place an odd number of times.
fn is_enclosed(pegs: [Peg], place: Point) -> Bool {
  var angle = 0.0
  for (from, to) in geometry.sides(pegs.map(peg => peg.place() - place)) {
    angle += from.cross(to).atan2(from.dot(to))
  }

  ((angle / tau).round().to_int() else panic("an angle is finite")) % 2 != 0
}

// Returns the short stretches of an outline that have something covered on just one side.
fn border(pegs: [Peg]) -> List<(Point, Point)> {
  var stretches = List<(Point, Point)>()
  for at, from in pegs {
    to = pegs[(at + 1) % pegs.size]
    count = (to.x - from.x).gcd(to.y - from.y)
    for part in 0..count {
      step = (to.place() - from.place()) * (1.0 / F64(count))
      start = from.place() + step * F64(part)
      (on, aside) = (start + step * 0.0123, point(step.y, -step.x) * 1e-6)
      if is_enclosed(pegs, on + aside) != is_enclosed(pegs, on - aside) {
        stretches.push((start, start + step))
      }
    }
  }

  stretches
}

fn slanted(place: Point, degrees: u8) -> Point {
  angle = F64(degrees).to_radians()
  point(angle.cos(), angle.sin()) * place.x + point(-angle.sin(), angle.cos()) * place.y
}

test "a polygon's gap depends only on what it covers, however its outline runs" (
  trips: List<(Row, Row, Trip)>,
  degrees: u8,
  is_rounded: Bool,
) {
  pegs = tour(trips)
  stretches = border(pegs)

  // A place that's written twice may be rounded in two ways.
  error = point(if is_rounded { 0.0004 } else { 0.0 }, 0)
  shape = polygon(List.filled_by(pegs.size, at => {
    slanted(pegs[at].place(), degrees) + slanted(error, u8.wrap(97 * at))
  }))

  expect (shape is none) == stretches.is_empty()
  block = shape else return
  for at in 0..81 {
    place = Peg { x: at % 9 - 1, y: at / 9 - 1 }.place()
    nearest = stretches.map(((from, to)) => geometry.distance_to_segment(place, from, to)).min()
      else panic("it has a border")
    wanted = if is_enclosed(pegs, place + point(1e-5, 1.23e-6)) { 0.0 } else { nearest }
    expect (max(block.gap(slanted(place, degrees)), 0.0) - wanted).abs() < 0.0005
  }
}

test "a frame whose outline runs in to its hole and back stays whole" {
  corners = [(0, 0), (9, 0), (9, 9), (0, 9), (0, 0), (3, 3), (3, 6), (6, 6), (6, 3), (3, 3)]
  frame = polygon(corners.map(((x, y)) => Peg { x, y }.place())) else panic("it has an area")
  (x, y) = (each(0..=9), each(0..=9))
  expect Clamp { front: [frame] }.covers(:front, Peg { x, y }.place())
    == not (3 < x < 6 and 3 < y < 6)
}
