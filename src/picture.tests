import ./clamp
import ./geometry { point }
import ./model
import ./recipe
import ./samples { Move, dip_of }
import ./shade { DipTime }

fn Dip.lasting(self, time: DipTime) -> Dip { Dip { ..self, time } }

// Returns the average red of each layer, from the back to the front. More red is paler.
fn paleness(dip: Dip, bleed: bleeding.Bleed) -> List<Int> {
  (stack, grid) = (dip.stack(), Grid.new(dip.cloth, 160))
  bytes = dyed([dip], grid, Spread.new(bleed, grid))
  var reds = List.filled(stack.layers.size, List<Int>())
  for pixel in 0..grid.count() {
    reds[stack.layer_of(grid.spot(pixel))].push(Int(bytes[3 * pixel]))
  }

  reds.map(layer => layer.sum() / layer.size)
}

test "layers get paler from each face toward the middle" {
  folds = each(
    "pleat 8 from left",
    "fold over left\nfold under top\nfold over right",
    "pleat 2 from top\ntriangles 45 from left",
    "pleat 4 from top\npleat 2 from left\nblock both circle 50%,50% 20",
  )
  layers = paleness(dip_of("cloth 480 480\n{folds}").lasting(5m), each(0.0, 20.0))
  expect layers.size == 8
  expect every depth in 0..3 { layers[depth] < layers[depth + 1] }
  expect every depth in 0..3 { layers[7 - depth] < layers[6 - depth] }
}

const lattice: Str = embed "../examples/lattice.txt"
const snowflake: Str = embed "../examples/snowflake.txt"
const windows: Str = embed "../examples/windows.txt"
const halved: Text = "cloth 600 600\n" + "fold over left\nfold over top\n".repeat(3) + "dip 15m"

// Returns the pixels that aren't pinched, by how many layers lie between them and the nearer face.
fn loose_pixels_by_depth(dip: Dip, grid: Grid) -> List<List<Int>> {
  folds = dip.folds
  var pixels = List<List<Int>>()
  for pixel in 0..grid.count() {
    followed = model.follow(grid.spot(pixel), folds) else continue
    if dip.clamp.pinches(followed.place) { continue }
    depth = model.depth(grid.cloth, folds, grid.spot(pixel)) else continue
    pixels.grow_to(depth + 1, [])
    pixels[depth].push(pixel)
  }

  pixels
}

test "in a thick bundle, each of the four outer depths is darker than every one inside it" {
  set_time_limit(120s)
  dip = recipe.read(each(lattice, snowflake, windows, halved[..])).dips()[0]
  grid = Grid.new(dip.cloth, 240)
  depths = loose_pixels_by_depth(dip, grid)
  expect depths.size >= 13

  for time in [1m, 5m, dip.time, 1h, 4h] {
    bytes = dyed([dip.lasting(time)], grid)
    reds = depths.map(pixels => F64(pixels.sum(pixel => Int(bytes[3 * pixel]))) / F64(pixels.size))
    expect every outer in 0..4 { reds[outer + 1..].all(inner => reds[outer] < inner) }
  }
}

test "a clamped circle opens as one bare circle in each layer, and the rest is dyed" {
  dip = dip_of("cloth 200 200\nfold over left\nfold over top\nblock both circle 30,40 20")
  grid = Grid.new(dip.cloth, 50)
  (before, after) = (dyed([dip.lasting(0s)], grid), dyed([dip.lasting(1h)], grid))
  expect before.all(byte => byte > 200)

  centers = [point(70, 60), point(130, 60), point(70, 140), point(130, 140)]
  for pixel in 0..grid.count() {
    gap = centers.map(center => (center - grid.spot(pixel)).length() - 20.0).min()
      else panic("four")
    if gap <= 0.0 {
      expect after[3 * pixel..3 * pixel + 3] == before[3 * pixel..3 * pixel + 3]
    }

    if gap > 3.0 { expect after[3 * pixel] < 60 }
  }
}

test "a block that's cut to fit a triangle leaves no dye along the folds" {
  dip = dip_of("""
    cloth 80 80
    pleat 2 from top
    triangles 45 from left
    block both polygon 100%,100% 100%,0 0,100%
    """)
  grid = Grid.new(dip.cloth, each(20, 21))
  expect dyed([dip.lasting(24h)], grid) == dyed([dip.lasting(0s)], grid)
}

test "on an open face, two dips match one that's four times as long" (micros: u32) {
  flat = dip_of("cloth 90 60")
  (grid, time) = (Grid.new(flat.cloth, 12), each(10m, 1us * Int(micros)))
  spread = Spread.new(each(0.0, 20.0), grid)
  twice = dyed([flat.lasting(time), flat.lasting(time)], grid, spread)
  once = dyed([flat.lasting(time * 4)], grid, spread)
  expect every at, byte in twice { (Int(byte) - Int(once[at])).abs() <= 1 }
}

test "repeated dips darken the cloth that one reaches, and creep no farther" {
  dip = dip_of("cloth 400 80\npleat 5 from left").lasting(16s)
  grid = Grid.new(dip.cloth, 100)
  (bare, once, often) = (dyed([], grid), dyed([dip], grid), dyed(List.filled(20, dip), grid))

  // The dye goes 4 mm, and the second and third pleats are 2.5 and 5 mm in.
  (second, third) = (3 * Int(grid.pixel(point(121, 41))), 3 * Int(grid.pixel(point(201, 41))))
  expect often[second] < once[second] < bare[second]
  expect often[third] == bare[third]
  expect dyed([dip.lasting(64s)], grid)[third] < bare[third]
}

// A dip of the sample cloth, with a circle pinched at a place in the bundle.
data Sample { moves: List<Move>, circle: (samples.Tenth, samples.Tenth), seconds: u8 }

fn Sample.dip(self) -> Dip {
  (stack, folds) = samples.folded(@moves.first_items(3))
  block = clamp.Shape.circle(samples.place_in(stack, @circle), 25)
  Dip {
    cloth: stack.cloth,
    folds,
    clamp: clamp.Clamp { front: [block], back: [block] },
    time: 1s * Int(@seconds),
  }
}

test "a dip never pales the cloth, and leaves what it pinches just as it was" (
  earlier: [Sample; 2],
  last: Sample,
) {
  (dips, dip) = (earlier.map(sample => sample.dip()), last.dip())
  grid = Grid.new(dip.cloth, 12)
  spread = Spread.new(each(0.0, 20.0), grid)
  (before, after) = (dyed(dips, grid, spread), dyed(dips + [dip], grid, spread))
  for at, byte in after {
    expect byte <= before[at]
    followed = model.follow(grid.spot(at / 3), dip.folds) else continue
    if dip.clamp.pinches(followed.place) { expect byte == before[at] }
  }
}

test "neither the order of the dips nor a dip of 0s changes the cloth" (three: [Sample; 3]) {
  (a, b, c) = (three[0].dip(), three[1].dip(), three[2].dip())
  grid = Grid.new(a.cloth, 12)
  spread = Spread.new(each(0.0, 20.0), grid)
  expect dyed([a, b, c], grid, spread) == dyed([c, a, b.lasting(0s), b], grid, spread)
}

test "a small opening in a block still takes dye, though the widest bleed pales it" {
  dip = dip_of("cloth 100 100\nblock both ring 50,50 6 80").lasting(1s)
  grid = Grid.new(dip.cloth, each(5, 15, 101))
  red = 3 * Int(grid.pixel(point(50, 50)))
  bled = dyed([dip], grid, Spread.new(20.0, grid))
  expect dyed([dip], grid)[red] < bled[red] < dyed([], grid)[red]
}

const moons: Str = embed "../examples/moons.txt"

test "the moons come out white, in middle blue diamonds on a dark ground" {
  grid = Grid.new(point(600, 400), 60)
  bytes = dyed(recipe.read(moons).dips(), grid)
  center = point(each(100.0, 300.0, 500.0), each(100.0, 300.0))
  expect [point(0, 0), point(60, 0), point(75, 75)].map(
    offset => bytes[3 * grid.pixel(center + offset)]
  ) is [226..=243, 60..=130, 0..=25]
}
