import ./geometry { point }
import ./samples { Move, bundle_of }
import ./clamp

// A cloth's patches, at about 2 mm to a pixel.
data Soaked { grid: Grid, patches: List<Patch> }

fn soaked(text: Str) -> Soaked {
  bundle = bundle_of(text)
  grid = Grid.new(bundle.stack.cloth, bundle.stack.cloth.x.to_int_clamped(2, 400) / 2)
  Soaked { grid, patches: patches(bundle, grid) }
}

fn Soaked.distance(self, x: F64, y: F64) -> F64? { @patches[@grid.pixel(point(x, y))].distance }

test "flat cloth is all at the surface" {
  expect soaked("cloth 20 20").patches.all(patch => patch.distance == 0.0)
}

test "far from the edges, dye has one more layer to cross for each that's in the way" {
  cloth = soaked("cloth 400 80\npleat 5 from left")
  expect [41.0, 121.0, 201.0, 281.0, 361.0].map(x => cloth.distance(x, 41))
    == [0.0, 2.5, 5.0, 2.5, 0.0]
}

test "a block on one face sends the dye round by the other" {
  cloth = soaked("cloth 240 80\npleat 3 from left\nblock back circle 50%,50% 36")

  // The left pleat goes over and then under, which leaves it at the back.
  expect [41.0, 121.0, 201.0].map(x => cloth.distance(x, 41)) == [5.0, 2.5, 0.0]
}

test "an open edge is quicker than the layers above it" {
  cloth = soaked("cloth 400 80\npleat 5 from left")
  expect cloth.distance(161, 41) is some(distance) and distance < 2.0
}

test "cloth inside a pinched ring gets dye only through the faces" {
  ring = "cloth 240 80\npleat 3 from left\nblock both ring 50%,50% 10 16\n"
  expect soaked(ring).distance(121, 41) == 2.5
  expect soaked(ring + "block front circle 50%,50% 16").distance(121, 41) == 2.5
}

test "blocks that cover the bundle keep all dye out, and without them it gets everywhere" (
  moves: List<Move>,
) {
  (stack, _) = samples.folded(moves)
  grid = Grid.new(stack.cloth, 12)
  board = clamp.Shape.polygon(stack.bounds().corners())
  clamped = Bundle.new(stack, clamp.Clamp { front: [board], back: [board] })
  expect patches(clamped, grid).all(patch => patch.distance is none)
  expect patches(Bundle.new(stack, clamp.Clamp {}), grid).all(patch => patch.distance is not none)
}
