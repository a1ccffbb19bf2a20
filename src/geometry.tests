const square = Bounds { low: point(0, 0), high: point(10, 10) }

fn is_near(a: Point, b: Point) -> Bool { (a - b).length() < 1e-9 }

fn spot(at: (i8, i8)) -> Point { point(F64(at.0), F64(at.1)) }

expect area(square.corners()) == 100.0
expect Bounds.around([point(3, 10), point(10, 0), point(0, 4)]) == square
expect Line.through(point(1, 1), point(1, 1)) is none

test "the line between two places mirrors one onto the other" (from: (i8, i8), to: (i8, i8)) {
  line = Line.between(spot(from), spot(to))
  expect (line is none) == (from == to)
  if line is some(crease) {
    expect crease.is_ahead(spot(from))
    expect is_near(crease.mirror(spot(from)), spot(to))
  }
}

test "a cut through two corners makes no new corner" {
  diagonal = Line.through(point(0, 0), point(10, 10)) else panic("the corners differ")
  expect diagonal.clip(square.corners()) == [point(0, 0), point(10, 0), point(10, 10)]
}

test "the two parts of a cut polygon add up to it" (a: (i8, i8), b: (i8, i8)) {
  line = Line.through(spot(a) * 0.1, spot(b) * 0.1) else return
  total = area(line.clip(square.corners())) + area(line.opposite().clip(square.corners()))
  expect (total - 100.0).abs() < 20.0 * tolerance
}

test "a placement follows its mirrors" (mirrors: List<((i8, i8), (i8, i8))>, start: (i8, i8)) {
  var placement = unmoved, place = spot(start), is_face_up = true
  for (a, b) in mirrors.first_items(12) {
    line = Line.through(spot(a), spot(b)) else continue
    placement = placement.mirrored(line)
    place = line.mirror(place)
    is_face_up = not is_face_up
  }

  expect is_near(placement.to_table(spot(start)), place)
  expect is_near(placement.to_cloth(place), spot(start))
  expect placement.is_face_up() == is_face_up
}
