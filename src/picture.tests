import ./bath { Bath }
import ./geometry { point }
import ./model
import ./recipe
import ./samples { bundle_of }

// Returns the average red of each layer, from the back to the front. More red is paler.
fn paleness(bundle: Bundle, dip: Dip) -> List<Int> {
  grid = Grid.new(bundle.stack.cloth, 160)
  bytes = dyed(bundle, grid, dip)
  var reds = List.filled(bundle.stack.layers.size, List<Int>())
  for pixel in 0..grid.count() {
    reds[bundle.stack.layer_of(grid.spot(pixel))].push(Int(bytes[3 * pixel]))
  }

  reds.map(layer => layer.sum() / layer.size)
}

test "layers get paler from each face toward the middle" {
  folds = each(
    "pleat 8 from left",
    "fold over left\nfold under top\nfold over right",
    "pleat 2 from top\ntriangles 45 from left",
    "pleat 4 from top\npleat 2 from left\nblock both circle 50%,50% 20",
  )
  layers = paleness(bundle_of("cloth 480 480\n{folds}"), 5m)
  expect layers.size == 8
  expect every depth in 0..3 { layers[depth] < layers[depth + 1] }
  expect every depth in 0..3 { layers[7 - depth] < layers[6 - depth] }
}

const lattice: Str = embed "../examples/lattice.txt"
const snowflake: Str = embed "../examples/snowflake.txt"
const windows: Str = embed "../examples/windows.txt"
const halved: Text = "cloth 600 600\n" + "fold over left\nfold over top\n".repeat(3) + "dip 15m"

// Returns the pixels that aren't pinched, by how many layers lie between them and the nearer face.
fn loose_pixels_by_depth(bath: Bath, grid: Grid) -> List<List<Int>> {
  folds = bath.folds
  var pixels = List<List<Int>>()
  for pixel in 0..grid.count() {
    followed = model.follow(grid.spot(pixel), folds) else continue
    if bath.clamp.pinches(followed.place) { continue }
    depth = model.depth(grid.cloth, folds, grid.spot(pixel)) else continue
    pixels.grow_to(depth + 1, [])
    pixels[depth].push(pixel)
  }

  pixels
}

test "in a thick bundle, each of the four outer depths is darker than every one inside it" {
  set_time_limit(120s)
  bath = recipe.read(each(lattice, snowflake, windows, halved[..])).baths()[0]
  grid = Grid.new(bath.cloth, 240)
  bundle = bath.bundle()
  depths = loose_pixels_by_depth(bath, grid)
  expect depths.size >= 13

  for dip in [1m, 5m, bath.time, 1h, 4h] {
    bytes = dyed(bundle, grid, dip)
    reds = depths.map(pixels => F64(pixels.sum(pixel => Int(bytes[3 * pixel]))) / F64(pixels.size))
    expect every outer in 0..4 { reds[outer + 1..].all(inner => reds[outer] < inner) }
  }
}

test "a clamped circle opens as one bare circle in each layer, and the rest is dyed" {
  bundle = bundle_of("cloth 200 200\nfold over left\nfold over top\nblock both circle 30,40 20")
  grid = Grid.new(bundle.stack.cloth, 50)
  (before, after) = (dyed(bundle, grid, 0s), dyed(bundle, grid, 1h))
  expect before.all(byte => byte > 200)

  centers = [point(70, 60), point(130, 60), point(70, 140), point(130, 140)]
  for pixel in 0..grid.count() {
    gap = centers.map(center => (center - grid.spot(pixel)).length() - 20.0).min()
      else panic("four")
    if gap <= 0.0 {
      expect after[3 * pixel..3 * pixel + 3] == before[3 * pixel..3 * pixel + 3]
    }

    if gap > 3.0 { expect after[3 * pixel] < 60 }
  }
}

test "a block that's cut to fit a triangle leaves no dye along the folds" {
  bundle = bundle_of("""
    cloth 80 80
    pleat 2 from top
    triangles 45 from left
    block both polygon 100%,100% 100%,0 0,100%
    """)
  grid = Grid.new(bundle.stack.cloth, each(20, 21))
  expect dyed(bundle, grid, 24h) == dyed(bundle, grid, 0s)
}
