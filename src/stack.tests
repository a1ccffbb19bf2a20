import ./geometry { point }
import ./model { follow }
import ./samples { Move, left_of }

// Names the quarters of a strip of 400 mm A to D, and lists them from the back to the front.
fn quarters(folds: [Fold]) -> Text {
  var stack = Stack.new(point(400, 100))
  for fold in folds { stack.fold(fold) }
  [("A", 50.0), ("B", 150.0), ("C", 250.0), ("D", 350.0)]
    .sorted_by(((_, x)) => stack.layer_of(point(x, 50)))
    .map(((name, _)) => name)
    .join("")
}

expect quarters([left_of(200, :over), left_of(300, :over)]) == "DABC"
expect quarters([left_of(200, :over), left_of(300, :under)]) == "BCDA"
expect quarters([left_of(100, :over), left_of(200, :under), left_of(300, :over)]) == "DCBA"

test "a crease that misses the bundle, or only runs along its edge, is refused" {
  var stack = Stack.new(point(400, 100))
  expect stack.fold(left_of(each(-5.0, 0.0, 400.0, 500.0), :over)) fails Missed {}
  expect stack.layers.size == 1
}

test "facets have the position, orientation and order of their spots" (
  moves: List<Move>,
  a: (u8, u8),
  b: (u8, u8),
) {
  (stack, folds) = samples.folded(moves)
  (spot, other) = (samples.spot_at(a), samples.spot_at(b))
  followed = follow(spot, folds) else return
  placement = stack.layers[stack.layer_of(spot)].placement
  expect (placement.to_table(spot) - followed.place).length() < 1e-6
  expect placement.is_face_up() == followed.is_face_up

  other_followed = follow(other, folds) else return
  expect (stack.layer_of(spot) - stack.layer_of(other)).sign()
    == (followed.height - other_followed.height).sign()
}

test "the outlines tile the cloth, each around its own spots" (moves: List<Move>) {
  (stack, _) = samples.folded(moves)
  var total = 0.0
  for layer, facet in stack.layers {
    corners = facet.outline_on_cloth()
    total += geometry.area(corners)
    inside = geometry.midpoint(geometry.midpoint(corners[0], corners[1]), corners[2])
    expect stack.is_on_cloth(inside)
    expect stack.layer_of(inside) == layer
  }

  expect (total - 120.0 * 80.0).abs() < 0.5
}
