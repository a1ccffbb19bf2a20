type Count = Int where 2 <= it <= 9

// A strip that's 30 mm wide, and runs away from `side`.
fn strip(side: Side, length: F64) -> Stack {
  Stack.new(if side is :left | :right { point(length, 30) } else { point(30, length) })
}

// Expects each layer to come from nearer to `side` than the one behind it, or each from farther.
fn expect_accordion(stack: Stack, side: Side) {
  nearness =
    stack.layers.map(facet => geometry.middle(facet.outline_on_cloth()).dot(side.outward()))
  expect nearness.is_sorted() or nearness.reversed().is_sorted()
}

test "pleats are equal, and lie in order" (side: Side, count: Count) {
  var stack = strip(side, 100)
  lines = pleats(stack.bounds(), side, count)
  expect accordion(edit stack, lines).size == lines.size
  expect stack.layers.size == count
  expect (span(stack.bounds(), side.outward()) - 100.0 / F64(count)).abs() < 1e-6
  expect_accordion(stack, side)
}

test "a strip of any length folds into one triangle" (side: Side, triangle: Triangle, extra: u8) {
  var stack = strip(side, 60.0 + F64(extra))
  lines = triangles(stack.bounds(), side, triangle)
  expect accordion(edit stack, lines).size == lines.size
  expect_accordion(stack, side)

  largest = stack.layers.max_by(facet => geometry.area(facet.outline)) else panic("it has layers")
  whole = if triangle == :right_angled { 450.0 } else { 900.0 / 3.0.sqrt() }

  // An end that's too short to fold adds a sliver.
  expect whole - 1e-6 <= geometry.area(largest.outline) <= whole + 30.0 * narrowest + 1e-6
  expect span(stack.bounds(), side.outward()) <= 2.0 * whole / 30.0 + narrowest + 1e-6
}
