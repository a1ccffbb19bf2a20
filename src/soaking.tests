import ./geometry { point }
import ./model
import ./samples { Move, bundle_of }
import ./clamp

// A cloth's patches, at about 2 mm to a pixel.
data Soaked { grid: Grid, patches: List<Patch> }

fn soaked(text: Str) -> Soaked {
  bundle = bundle_of(text)
  grid = Grid.new(bundle.stack.cloth, bundle.stack.cloth.x.to_int_clamped(2, 400) / 2)
  Soaked { grid, patches: patches(bundle, grid) }
}

fn Soaked.distance(self, x: F64, y: F64) -> F64? { @patches[@grid.pixel(point(x, y))].distance }

test "flat cloth is all at the surface" {
  expect soaked("cloth 20 20").patches.all(patch => patch.distance == 0.0)
}

test "far from the edges, dye has one more layer to cross for each that's in the way" {
  cloth = soaked("cloth 400 80\npleat 5 from left")
  expect [41.0, 121.0, 201.0, 281.0, 361.0].map(x => cloth.distance(x, 41))
    == [0.0, 2.5, 5.0, 2.5, 0.0]
}

test "each layer of a thick bundle adds 2.5 mm, and an edge can only shorten the way" {
  (lines, deepest) = each(
    ("cloth 1500 1500\npleat 5 from left\npleat 5 from top", 12),
    ("cloth 2400 2400\npleat 4 from top\ntriangles 45 from left", 15),
    ("cloth 2400 1560\npleat 3 from top\ntriangles 60 from left", 10),
    (
      "cloth 2400 1200\nfold over left\nfold over top\nfold under left\nfold over top\nfold over left",
      15,
    ),
  )
  dip = samples.dip_of(lines)
  (stack, folds) = (dip.stack(), dip.folds)
  grid = Grid.new(stack.cloth, 200)
  bundle = dip.bundle()
  sides = stack.layers.flat_map(facet => geometry.sides(facet.outline))
  areas = stack.layers.map(facet => geometry.area(facet.outline))
  is_flush = areas.all(area => (area - areas[0]).abs() < 1.0)
  var deepest_seen = 0
  for pixel, patch in patches(bundle, grid) {
    spot = grid.spot(pixel)
    depth = model.depth(stack.cloth, folds, spot) else continue
    distance = patch.distance else panic("nothing is clamped")
    place = locate(bundle, spot).place
    clearance = sides.map(((from, to)) => geometry.distance_to_segment(place, from, to)).min()
      else panic("a facet has sides")

    // A pixel is at most 12 mm. Where a layer ends inside the bundle, dye may be rounded across
    // that edge, to where the bundle is thicker.
    if is_flush or clearance > 12.0 { expect distance <= 2.5 * F64(depth) }

    // Even the loosest linen counts 9 mm as more than a layer.
    if clearance > 9.0 * F64(depth) + 12.0 {
      expect distance == 2.5 * F64(depth)
      deepest_seen = max(deepest_seen, depth)
    }
  }

  expect deepest_seen == deepest
}

test "a block on one face sends the dye round by the other" {
  cloth = soaked("cloth 240 80\npleat 3 from left\nblock back circle 50%,50% 36")

  // The left pleat goes over and then under, which leaves it at the back.
  expect [41.0, 121.0, 201.0].map(x => cloth.distance(x, 41)) == [5.0, 2.5, 0.0]
}

test "an open edge is quicker than the layers above it" {
  cloth = soaked("cloth 400 80\npleat 5 from left")
  expect cloth.distance(161, 41) is some(distance) and distance < 2.0
}

test "cloth inside a pinched ring gets dye only through the faces" {
  ring = "cloth 240 80\npleat 3 from left\nblock both ring 50%,50% 10 16\n"
  expect soaked(ring).distance(121, 41) == 2.5
  expect soaked(ring + "block front circle 50%,50% 16").distance(121, 41) == 2.5
}

test "a ring that's as wide as a pixel's diagonal keeps out the dye from the edges" {
  pleated = "cloth 200 200\npleat 5 from left\npleat 5 from top\n"
  (loose, ringed) = (soaked(pleated), soaked(pleated + "block both ring 50%,50% 14 16.9"))

  // The middle of the cloth has twelve layers on each side of it, and open edges 20 mm away.
  for pixel, patch in ringed.patches {
    if (ringed.grid.spot(pixel) - point(100, 100)).length() < 14.0 {
      expect patch.distance == 30.0
      expect loose.patches[pixel].distance is some(distance) and distance < 30.0
    }
  }
}

test "cloth beside a pinch takes less dye, over a margin that widens on the inner layers" {
  pleated = "cloth 400 60\npleat 25 from left\n"
  (loose, pinched) = (soaked(pleated), soaked(pleated + "block both rectangle 0,0 100%,20"))

  // Each pleat is 16 mm wide, and the pinch ends 20 mm down it.
  var squeezed = List.filled(25, 0)
  for pixel, patch in pinched.patches {
    spot = pinched.grid.spot(pixel)
    is_squeezed = patch.uptake < loose.patches[pixel].uptake
    if spot.y == 21.0 { expect is_squeezed }
    if spot.y > 20.0 and is_squeezed { squeezed[pixel % pinched.grid.columns / 8] += 1 }
  }

  expect squeezed[0] < squeezed[3] < squeezed[12]
  expect squeezed[24] < squeezed[21] < squeezed[12]
}

test "blocks that cover the bundle keep all dye out, and without them it gets everywhere" (
  moves: List<Move>,
) {
  (stack, _) = samples.folded(moves)
  grid = Grid.new(stack.cloth, 12)
  board = clamp.polygon(stack.bounds().corners()) else panic("it has an area")
  clamped = Bundle.new(stack, clamp.Clamp { front: [board], back: [board] })
  expect patches(clamped, grid).all(patch => patch.distance is none)
  expect patches(Bundle.new(stack, clamp.Clamp {}), grid).all(patch => patch.distance is not none)
}
