// A slow model of folding, for the other modules' tests. It knows only single spots and the folds.
import ./geometry { Point }
import ./stack { Fold }

// One spot, followed through the folds with no facets. Heights sort from the back to the front.
pub data Followed { place: Point, height: Int, is_face_up: Bool }

// Returns none if a crease passes within `doubt` of the spot, too close to say which side it's on.
pub fn follow(spot: Point, folds: [Fold], doubt: F64 = 0.01) -> Followed? {
  var place = spot, height = 0, is_face_up = true, room = 1
  for fold in folds {
    offset = (place - fold.crease.origin).dot(fold.crease.normal)
    if offset.abs() < doubt { return none }
    if offset > 0.0 {
      place -= fold.crease.normal * (2.0 * offset)
      height = room - 1 - height
      is_face_up = not is_face_up
    }

    if (offset > 0.0) == (fold.way == :over) { height += room }
    room *= 2
  }

  Followed { place, height, is_face_up }
}

// Returns the spots that a pin through `place` would pierce, from the back to the front.
pub fn pierced(cloth: Point, folds: [Fold], place: Point) -> List<Point> {
  last = folds.last() else {
    return if 0.0 <= place.x <= cloth.x and 0.0 <= place.y <= cloth.y { [place] } else { [] }
  }

  offset = (place - last.crease.origin).dot(last.crease.normal)
  if offset > 0.0 { return [] }

  earlier = folds[..folds.size - 1]
  stayed = pierced(cloth, earlier, place)
  flap = pierced(cloth, earlier, place - last.crease.normal * (2.0 * offset)).reversed()
  if last.way == :over { stayed + flap } else { flap + stayed }
}

// Returns how many layers lie between a spot and the nearer face, or none if it's on a crease.
pub fn depth(cloth: Point, folds: [Fold], spot: Point) -> Int? {
  spots = pierced(cloth, folds, (try follow(spot, folds)).place)
  behind =
    spots.find_where(other => (other - spot).length() < 1e-6) else panic("it's on its own pin")
  min(behind, spots.size - 1 - behind)
}
