import ./geometry { point }

const notched = Shape.polygon([point(0, 0), point(10, 0), point(10, 10), point(5, 4), point(0, 10)])

expect Shape.circle(point(1, 1), 2).gap(point(4, 5)) == 3.0
expect Shape.ring(point(0, 0), 4, 6).gap(point(0, 0)) == 4.0
expect Shape.ring(point(0, 0), 4, 6).gap(point(3, 4)) == -1.0
expect notched.gap(point(5, 1)) == -1.0
expect notched.gap(point(1, 4)) == -1.0  // The ray runs through a corner.
expect notched.gap(point(5, 9)) > 0.0
expect notched.gap(point(-3, -4)) == 5.0
expect polygon([point(0, 0), point(1, 1), point(5, 5)]) is none
expect polygon([point(0, 0), point(0, 0), point(5, 0), point(0, 5)]) is not none

test "a bar covers its rectangle, up to its rim" (x: i8, y: i8) {
  stick = bar(point(-20, 5), point(40, 5), 30) else panic("its ends differ")
  expect Clamp { front: [stick] }.covers(:front, point(F64(x), F64(y)))
    == (-20 <= x <= 40 and -10 <= y <= 20)
}

test "cloth is pinched only where there's a block on each face" {
  clamp = Clamp { front: [:circle(point(0, 0), 10)], back: [:circle(point(12, 0), 10)] }
  expect clamp.pinches(point(6, 0))
  expect not clamp.pinches(point(each(0.0, 12.0, 30.0), 0))
  expect not Clamp { front: clamp.front }.pinches(point(0, 0))
}
