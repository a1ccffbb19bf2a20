import ./geometry { point }
import ./samples { Move, bundle_of }

// Which of these spots of the cloth are on an open face.
fn open_faces(bundle: Bundle, xs: [F64]) -> List<F64> {
  xs.filter(x => {
    layer = bundle.stack.layer_of(point(x, 5))
    bundle.is_open(layer, bundle.stack.layers[layer].placement.to_table(point(x, 5)))
  })
}

// Where dye gets in through edges, along the middle of a strip that's 10 mm high.
fn open_edges(folds: Str) -> List<F64> {
  bundle = bundle_of("cloth 400 10\n{folds}")
  var xs = Set<Int>()
  for layer in 0..bundle.stack.layers.size {
    for inlet in bundle.inlets(layer, 10) {
      if (inlet.spot.y - 5.0).abs() < 1.0 { xs.add(inlet.spot.x.round().to_int_clamped(0, 400)) }
    }
  }

  xs.keys().sorted().map(x => F64(x))
}

const quarters = [50.0, 150.0, 250.0, 350.0]

test "the outer layers' faces are open, whichever part of the cloth they are" {
  expect open_faces(bundle_of("cloth 400 10\npleat 4 from left"), quarters) == [50, 350]
  expect open_faces(bundle_of("cloth 400 10\nfold over left\nfold over left"), quarters)
    == [250, 350]
  expect open_faces(bundle_of("cloth 400 10\nfold over left\nfold under left"), quarters)
    == [50, 150]
}

test "a block seals only the face that it's on" {
  pleated = "cloth 400 10\npleat 4 from left\n"
  expect open_faces(bundle_of(pleated + "block front circle 50,5 9"), quarters) == [350]
  expect open_faces(bundle_of(pleated + "block back circle 50,5 9"), quarters) == [50]
  expect open_faces(bundle_of(pleated + "block both circle 50,5 9"), quarters).is_empty()
}

test "every fold of an accordion is open" {
  expect open_edges("pleat 4 from left") == [0, 100, 200, 300, 400]
}

test "a fold inside another fold is closed" {
  expect open_edges("fold over left\nfold over left") == [0, 200, 300, 400]
}

test "a raw edge that's tucked into a fold, or buried between layers, is closed" {
  expect open_edges("fold over 0,0 onto 200,0") == [0, 100, 400]
  expect open_edges("fold over 0,0 onto 200,0\nfold over 0,0 onto 200,0") == [100, 200, 400]
  expect open_edges("fold over 0,0 onto 40,0\nfold over right") == [20, 210, 400]
}

test "a pinched edge is closed" {
  expect open_edges("pleat 4 from left\nblock both rectangle 0,0 10,100%") == [0, 200, 400]
}

test "depth and open faces agree with a count of the spots at a place" (
  moves: List<Move>,
  at: (u8, u8),
) {
  (stack, _) = samples.folded(moves)
  layer = stack.layer_of(samples.spot_at(at))
  place = stack.layers[layer].placement.to_table(samples.spot_at(at))

  // This goes by which facet owns each spot, and not by the outlines.
  var behind = 0, in_front = 0
  for other, facet in stack.layers {
    for (from, to) in geometry.sides(facet.outline) {
      if geometry.distance_to_segment(place, from, to) < 0.02 { return }  // Too close to call.
    }

    spot = facet.placement.to_cloth(place)
    if stack.is_on_cloth(spot) and facet.owns(spot) {
      if other < layer { behind += 1 }
      if other > layer { in_front += 1 }
    }
  }

  bundle = Bundle.new(stack, Clamp {})
  expect bundle.depth(layer, place) == min(behind, in_front)
  expect bundle.is_open_from(layer, :front, place) == (in_front == 0)
  expect bundle.is_open_from(layer, :back, place) == (behind == 0)
}

test "a tip that's barely folded over shields nothing beyond itself" {
  // Two folds make a sharp corner at 0,0, and the third turns 0.002 mm of it.
  bundle = bundle_of("""
    cloth 100 100
    fold over 100,0 across 0,0 100,100
    fold over 100,100 across 0,0 20,100
    fold over 0,0 onto 0,0.004
    """)
  expect bundle.stack.layers.any(facet => geometry.area(facet.outline) < 0.001)
  for layer, facet in bundle.stack.layers {
    if geometry.area(facet.outline) < 0.001 { expect not bundle.has_cloth(layer, point(3, -50)) }
  }
}
