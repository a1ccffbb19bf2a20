// The unevenness of linen. It depends only on where a spot is, so a recipe always comes out the
// same.
import shading
import ./geometry { Point }

// Returns smooth noise from -1 to 1, with bumps of this width and height. Each `kind` has its own.
fn bumps(at: Point, width: F64, height: F64, kind: F64) -> F64 {
  claim -1.0 <= result <= 1.0

  place = shading.vec2(F32(at.x / width + 37.3 * kind), F32(at.y / height + 17.7 * kind))
  bump = 2.0 * F64(shading.noise(place)) - 1.0

  // The noise is documented to be in this range, but has no claim that proofs could use.
  if bump.abs() <= 1.0 { bump } else if bump > 0.0 { 1.0 } else { -1.0 }
}

// How much the threads hold dye back, across and down, where 1 is usual. Some threads wick better
// than their neighbors, which frays the dye's edge along the weave.
pub fn drag(spot: Point) -> Point {
  claim 0.32 <= result.x <= 1.63 and 0.32 <= result.y <= 1.63

  blotch = 0.85 + 0.25 * bumps(spot, 23, 23, 1) + 0.1 * bumps(spot, 6, 6, 2)
  across = 1.0 + 0.35 * bumps(spot, 14, 0.9, 3)
  down = 1.0 + 0.35 * bumps(spot, 0.9, 14, 4)

  // With these ranges the proof is quick.
  prove 0.499 <= blotch <= 1.201 and 0.649 <= across <= 1.351 and 0.649 <= down <= 1.351
  geometry.point(across * blotch, down * blotch)
}

// Cloudy patches, from -1 to 1, where the cloth takes up more dye or less.
pub fn mottle(spot: Point) -> F64 {
  claim -1.001 <= result <= 1.001

  0.5 * bumps(spot, 41, 41, 5) + 0.3 * bumps(spot, 11, 11, 6) + 0.2 * bumps(spot, 3, 3, 7)
}

// Thick and thin threads, from -1 to 1.
pub fn slub(spot: Point) -> F64 {
  claim -1.0 <= result <= 1.0

  0.5 * (bumps(spot, 9, 0.6, 8) + bumps(spot, 0.6, 9, 9))
}

test "linen always holds dye back, anywhere on the largest cloth" (x: u32, y: u32) {
  spot = geometry.point(F64(x), F64(y)) * (1e6 / F64(u32.max_value()))
  expect drag(spot).x > 0.3 and drag(spot).y > 0.3
  expect mottle(spot).abs() <= 1.0 and slub(spot).abs() <= 1.0
}
