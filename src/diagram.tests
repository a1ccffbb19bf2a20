import ./clamp { Clamp }
import ./dip { Dip }
import ./model
import ./samples { Move }
import ./stack { Fold, Way }
import ./svg_reader {
  attributes, drawn_bundle, loops, panel, strokes, tinted_middles, title_widths, titles,
}

fn svg(plan: Recipe) -> Text {
  var bytes = List<u8>()
  write(plan, piece => bytes.extend(piece))
  bytes.into_text() else panic("an SVG is text")
}

fn sheet(lines: Str) -> Text { svg(recipe.read("cloth 200 100\n{lines}\ndip 10m")) }

test "each line of folds has a panel, before those for the blocks and the opened cloth" {
  text = sheet("fold over left # twice\npleat 4 from top\nblock front circle 50%,50% 9")
  expect titles(text) == [
    "1. fold over left",
    "2. pleat 4 from top",
    "3. blocks on the front",
    "4. no blocks on the back, seen through",
    "5. dip for 10m, and open",
  ]
  expect text.count("class='crease over'") == 3 and text.count("class='crease under'") == 1
  expect text.count("class='block'") == 1
  expect text.count("class='opened'") == 8
}

test "each dip shows all the blocks that are on, unless it's straight after another" {
  text = sheet(
    "dip 1m\nfold over left\nblock both circle 0,0 9\ndip 2m\n# Again.\ndip 3m\nblock back circle 9,9 9"
  )
  expect titles(text) == [
    "1. no blocks on the front",
    "2. no blocks on the back, seen through",
    "3. dip 1 of 4, for 1m",
    "4. fold over left",
    "5. blocks on the front",
    "6. blocks on the back, seen through",
    "7. dip 2 of 4, for 2m",
    "8. dip 3 of 4, for 3m",
    "9. blocks on the front",
    "10. blocks on the back, seen through",
    "11. dip 4 of 4, for 10m",
  ]
  expect [1, 2, 5, 6, 9, 10].map(number => panel(text, ">{number}. ").count("class='block'"))
    == [0, 0, 1, 1, 1, 2]
  expect [3, 7, 8, 11].map(number => panel(text, ">{number}. ").count("class='opened'"))
    == [1, 2, 2, 2]
}

test "unclamp and open each show the cloth as it then lies, and the next dip shows its blocks" {
  text =
    sheet("fold over left\nblock both circle 0,0 9\ndip 1m\nunclamp\ndip 2m\nopen\nfold over top")
  expect titles(text)[3..] == [
    "4. dip 1 of 3, for 1m",
    "5. unclamp",
    "6. no blocks on the front",
    "7. no blocks on the back, seen through",
    "8. dip 2 of 3, for 2m",
    "9. open",
    "10. fold over top",
    "11. no blocks on the front",
    "12. no blocks on the back, seen through",
    "13. dip 3 of 3, for 10m",
  ]

  (unclamped, opened) = (panel(text, "5. unclamp"), panel(text, "9. open"))
  expect unclamped.contains(">100 x 100 mm, 2 facets<")
    and opened.contains(">200 x 100 mm, 1 facet<")
  expect attributes(unclamped, "", "class") == ["facet up", "facet down"]
  expect attributes(opened, "", "class") == ["facet up"]
  expect panel(text, "13. dip").count("class='opened'") == 2
}

test "the sheet is just tall enough for its panels" {
  lines = each(
    "",
    "dip 1m",
    "dip 1m\nunclamp\nopen",
    "dip 1m\nopen\nfold over left\nblock both circle 0,0 9",
  )
  text = sheet("dip 1m\n".repeat(each(0..3)) + lines)
  expect text.contains("viewBox=\"0 0 920 {70 + 340 * titles(text).size.ceil_div(3)}\"")
  expect text.ends_with("</g>\n</svg>\n") and text.count("<svg ") == text.count("</svg>")
}

test "a long line's title stops short of the next panel" {
  widths = title_widths(sheet("fold over 100%,100% across 33.33%,0 66.67%,100%"))
  expect widths.size == 4 and widths.all(width => width < 300.0)
}

test "every title fits its panel, and fills most of it if it had to shrink" (
  digits: u8,
  seconds: u32,
) {
  line = "fold over 0,0 onto 33.3{"3".repeat(digits)}%,0"
  text = svg(recipe.read("cloth 200 100\n{line}\ndip {seconds}s"))
  widths = title_widths(text)
  expect text.contains(">1. {line}<") and widths.all(width => width < 300.0)
  expect widths[0] > min(0.6 * 12.5 * F64(line.size), 270.0)
}

test "a crease is drawn across the cloth, with an arrow from its flap to where that lands" {
  text = sheet("fold under right")
  expect text.contains("<path class='crease under' d='M140,82 140,198'/>")
  expect text.contains("<path class='arrow under' d='M198,140Q140,169 82,140'/>")
}

test "a bolt's pleats and triangles are shown on one end, enlarged" {
  text = svg(recipe.read("cloth 12000 360\npleat 4 from top\ntriangles 60 from left\ndip 2m"))
  (title, note, count) =
    each(("1. pleat", "12000 x 360 mm, 1 facet", 3), ("2. triangles", "12000 x 90 mm, 4 facets", 7))
  drawing = panel(text, title)
  expect drawn_bundle(drawing).extent() == point(232, 58)
  expect drawing.contains(">{note}<") and drawing.contains(">only the left end is shown<")
  expect drawing.count("class='crease") == count and text.count(" end is shown") == 2
}

type Pleats = Int where 2 <= it <= 30
type Pattern = pleats(Pleats) | right_angled | equilateral

test "any long strip shows four widths of one end, with the creases there and an arrow" (
  extra: u8,
  is_upright: Bool,
  pattern: Pattern,
  side: Side,
) {
  length = 301.0 + 13.0 * F64(extra)
  (cloth, window) = if is_upright {
    (point(30, length), point(30, 120))
  } else {
    (point(length, 30), point(120, 30))
  }

  line = match pattern {
    :pleats(count) => "pleat {count}"
    :right_angled => "triangles 45"
    :equilateral => "triangles 60"
  }

  (end, corner) = match (side, is_upright) {
    (:right, false) | (:bottom, true) => (side, cloth - window)
    (_, false) => (Side.left, point(0, 0))
    (_, true) => (Side.top, point(0, 0))
  }

  plan = recipe.read("cloth {cloth.x} {cloth.y}\n{line} from {side.name}\ndip 1m")
  drawing = panel(svg(plan), "1. {line}")
  expect drawing.contains(">{cloth.x} x {cloth.y} mm, 1 facet<")
  expect drawing.contains(">only the {end.name} end is shown<")

  (drawn, scale) = (drawn_bundle(drawing), 232.0 / 120.0)
  expect (drawn.extent() - window * scale).length() < 0.2

  folds = plan.dips()[0].folds
  shown = Bounds { low: corner, high: corner + window }.corners()
  crossing =
    folds.filter(fold => fold.crease.has_ahead(shown) and fold.crease.opposite().has_ahead(shown))
  expect attributes(drawing, "crease", "class") == crossing.map(fold => "crease {fold.way.name}")
  for at, tips in strokes(drawing, "crease") {
    for tip in tips {
      place = corner + (tip - drawn.low) * (1.0 / scale)
      expect crossing[at].crease.offset(place).abs() < 0.1
      expect geometry.sides(shown)
        .any(((from, to)) => geometry.distance_to_segment(place, from, to) < 0.1)
    }
  }

  // The arrow goes the way of the first flap, and is in the frame even if that lands out of sight.
  [[tail, bend, head]] = strokes(drawing, "arrow over") else panic("there's one arrow")
  expect [tail, bend, head].all(at => Bounds { low: point(0, 0), high: point(280, 280) }.has(at))
  expect (tail - head).dot(folds[0].crease.normal) > 0.99 * (tail - head).length()
}

test "a strip that's just ten widths long is shown whole, and so is any for a single fold" {
  lines = each(
    "cloth 300 30\npleat 3 from top",
    "cloth 100 70\npleat 7 from top\ntriangles 60 from left",
    "cloth 3000 30\nfold over top\nfold over left",
  )
  expect not svg(recipe.read("{lines}\ndip 1m")).contains("is shown")
}

test "a tapered end has an arrow, even if the first pleat doesn't reach it" {
  text =
    svg(recipe.read("cloth 3000 30\nfold over 0,0 across 0,15 1000,0\npleat 4 from top\ndip 1m"))
  drawing = panel(text, "2. pleat")
  expect drawn_bundle(drawing).extent().y < 40.0
  expect strokes(drawing, "crease").size == 2 and strokes(drawing, "arrow over").size == 1
}

// This leaves 100 by 50 mm, away from the cloth's own corner.
const quartered = "fold over left\nfold over top\n"

// Measures the blocks on a quartered cloth as a dyer would, against the bundle that's drawn under
// them. It returns the loops of each, in millimeters from the bundle's top left corner.
fn measured_blocks(blocks: Str, face: Str) -> List<List<List<Point>>> {
  drawing = panel(sheet(quartered + blocks), "blocks on the {face}")
  bundle = drawn_bundle(drawing)
  expect bundle == Bounds { low: point(24, 82), high: point(256, 198) }
  attributes(drawing, "block", "d").map(path => {
    loops(path).map(points => points.map(at => (at - bundle.low) * (100.0 / bundle.extent().x)))
  })
}

// A drawing is rounded to tenths of its own units, which are 0.04 mm here.
const rounding = 0.06

fn is_circle(points: [Point], center: Point, radius: F64) -> Bool {
  extent = Bounds.around(points).extent()
  points.all(at => ((at - center).length() - radius).abs() < rounding)
    and min(extent.x, extent.y) > 2.0 * (radius - rounding)
}

test "circles and rings are drawn round, at their place and size" (
  x: u8,
  y: i8,
  size: u8,
  width: u8,
) {
  (center, inner) = (point(F64(x), F64(y)), F64(size) + 1.0)
  outer = inner + F64(width) + 1.0
  lines = "block front circle {x},{y} {inner}\nblock back ring {x},{y} {inner} {outer}"
  expect measured_blocks(lines, "front") is [[rim]] and is_circle(rim, center, inner)
  expect measured_blocks(lines, "back") is [[outside, hole]]
    and is_circle(outside, center, outer)
    and is_circle(hole, center, inner)
}

test "a circle is round, even where its radius is rounded up and its width down" {
  expect measured_blocks("block front circle 41,25 18", "front") is [[rim]]
    and is_circle(rim, point(41, 25), 18)
}

test "straight-sided blocks are drawn corner for corner, on the faces that they name" {
  (shape, corners) = each(
    ("rectangle 90%,10 20,50%", "20,10 90,10 90,25 20,25"),
    ("bar 10,10 50,40 10", "13,6 53,36 47,44 7,14"),
    ("polygon -5,0 70,20 30,100% 25,20", "-5,0 70,20 30,50 25,20"),
  )
  (named, face) = (each("front", "back", "both"), each("front", "back"))
  blocks = measured_blocks("block {named} {shape}", face)
  expect blocks.size == if named == face or named == "both" { 1 } else { 0 }

  wanted = loops(corners)[0]
  for block in blocks {
    expect block.size == 1 and block[0].size == wanted.size
    expect every at, corner in block[0] { (corner - wanted[at]).length() < rounding }
  }
}

test "the blocks are drawn over the layer that they touch" {
  text = sheet("fold over 0,0 onto 60,60\nblock both circle 30,30 9")
  (face, lowest, highest) = each(("front", "up", "down"), ("back", "down", "up"))
  expect attributes(panel(text, "blocks on the {face}"), "", "class")
    == ["facet {lowest}", "facet {highest}", "block"]
}

test "a ring's hole is left unfilled" {
  expect sheet("")
    .lines()
    .any(line => line.starts_with(".block ") and line.contains("fill-rule: evenodd"))
}

// Returns the tint of each facet of the opened cloth, in the order that they're read.
fn tints(lines: Str) -> List<F64> {
  tinted_middles(sheet(lines))
    .sorted_by(((middle, _)) => (middle.y.round(), middle.x))
    .map(((_, tint)) => tint)
}

test "the opened cloth is darkest where it lay outside, and palest where it lay in the middle" {
  expect tints("") == [0.9]
  expect tints("pleat 5 from left") == [0.9, 0.56, 0.22, 0.56, 0.9]
  expect tints("fold over left\nfold over left") == [0.48, 0.48, 0.9, 0.9]
  expect tints("fold over top\nfold under left") == [0.9, 0.9, 0.48, 0.48]
}

test "flaps that lie side by side on a face are all dark" {
  expect tints("fold over 0,0 onto 90,0\nfold over 100%,0 onto 60,0") == [0.9, 0.9, 0.9]
}

test "flaps that meet over a facet's middle count as one layer" {
  // The corners go to the middle, and then the new corners go behind. The bundle is four layers
  // thick everywhere, so no cloth has more than one between it and a face.
  text = svg(recipe.read("""
    cloth 400 400
    fold over 0,0 onto 200,200
    fold over 400,0 onto 200,200
    fold over 400,400 onto 200,200
    fold over 0,400 onto 200,200
    fold under 200,0 onto 200,200
    fold under 0,100 onto 200,100
    fold under 300,100 onto 100,100
    fold under 100,300 onto 100,100
    dip 1m
    """))
  expect attributes(text, "opened", "fill-opacity").sorted()
    == List<Text>.filled(5, "0.80") + List<Text>.filled(12, "0.90")
}

test "a thick bundle pales all the way to where its layers stop being counted" {
  shades = tints("pleat 100 from left")
  expect shades == shades.reversed()
  expect every depth in 0..32 { shades[depth] > shades[depth + 1] }
  expect shades[32..50].all(tint => tint == 0.06)
}

// Returns a recipe that makes these folds, and dips.
fn dipped(cloth: Point, folds: [Fold]) -> Recipe {
  steps = folds.map(fold => Step.fold("fold", [fold], none))
  Recipe { cloth, steps: steps + [:dip(Dip { cloth, folds, clamp: Clamp {}, time: 1m })] }
}

test "each facet is drawn in its place, and tinted by the layers over its middle" (
  moves: List<Move>,
) {
  (stack, folds) = samples.folded(moves)
  drawn = tinted_middles(svg(dipped(stack.cloth, folds)))
  expect drawn.size == stack.layers.size

  sides = stack.layers.flat_map(facet => geometry.sides(facet.outline))
  for layer, (middle, tint) in drawn {
    spot = geometry.middle(stack.layers[layer].outline_on_cloth())
    expect (middle - point(140, 140) - (spot - point(60, 40)) * (232.0 / 120.0)).length() < 0.1

    place = geometry.middle(stack.layers[layer].outline)
    if sides.any(((from, to)) => geometry.distance_to_segment(place, from, to) < 0.02) {
      continue  // Too close to call.
    }

    depth = model.depth(stack.cloth, folds, spot) else continue
    expect (tint - 0.9 + 1.7 * F64(depth) / F64(drawn.size)).abs() < 0.006
  }
}

// Returns the two folds that bring a bundle's opposite sides to meet in its middle.
fn meeting_folds(bundle: Bounds, sides: [Side], way: Way) -> List<Fold> {
  sides.map(side => Fold { crease: creases.along_side(bundle, side, 0.25), way })
}

// Returns the depths of a facet's cloth, on a ring of pins 0.01 mm around its middle.
fn depths_around_middle(cloth: Point, folds: [Fold], facet: Facet) -> List<Int> {
  pins = List.filled_by(72, at => {
    angle = (5.0 * F64(at) + 0.37).to_radians()
    geometry.middle(facet.outline) + point(angle.cos(), angle.sin()) * 0.01
  })

  pins.filter_map(pin => {
    spots = model.pierced(cloth, folds, pin)
    behind = try spots.find_where(spot => (spot - facet.placement.to_cloth(pin)).length() < 1e-6)
    min(behind, spots.size - 1 - behind)
  })
}

test "where other layers end at a facet's middle, it's tinted like some of its cloth there" (
  moves: List<Move>,
  ways: (Way, Way),
) {
  var (stack, folds) = samples.folded(moves.first_items(2))
  for (sides, way) in [([Side.left, :right], ways.0), ([Side.top, :bottom], ways.1)] {
    for fold in meeting_folds(stack.bounds(), sides, way) {
      stack.fold(fold)
      folds.push(fold)
    }
  }

  drawn = tinted_middles(svg(dipped(stack.cloth, folds)))
  for layer, (_, tint) in drawn {
    depths = depths_around_middle(stack.cloth, folds, stack.layers[layer])
    if depths.size < 72 { continue }  // It's a sliver.
    expect depths.any(depth => (tint - 0.9 + 1.7 * F64(depth) / F64(drawn.size)).abs() < 0.006)
  }
}

expect [0s, 500ms, 90s, 10m, 2h, 2h + 5s].map(dip_time => time_text(dip_time))
  == ["0s", "500ms", "1m30s", "10m", "2h", "2h5s"]
