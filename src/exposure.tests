import ./geometry { Bounds, point }
import ./model
import ./samples { Move, Tenth, bundle_of }
import ./stack { Fold, Way }

// Which of these spots of the cloth are on an open face.
fn open_faces(bundle: Bundle, xs: [F64]) -> List<F64> {
  xs.filter(x => {
    layer = bundle.stack.layer_of(point(x, 5))
    bundle.is_open(layer, bundle.stack.layers[layer].placement.to_table(point(x, 5)))
  })
}

// Where dye gets in through edges, along the middle of a strip that's 10 mm high.
fn open_edges(folds: Str) -> List<F64> {
  bundle = bundle_of("cloth 400 10\n{folds}")
  var xs = Set<Int>()
  for layer in 0..bundle.stack.layers.size {
    for inlet in bundle.inlets(layer, 10) {
      if (inlet.spot.y - 5.0).abs() < 1.0 { xs.add(inlet.spot.x.round().to_int_clamped(0, 400)) }
    }
  }

  xs.keys().sorted().map(x => F64(x))
}

const quarters = [50.0, 150.0, 250.0, 350.0]

test "the outer layers' faces are open, whichever part of the cloth they are" {
  expect open_faces(bundle_of("cloth 400 10\npleat 4 from left"), quarters) == [50, 350]
  expect open_faces(bundle_of("cloth 400 10\nfold over left\nfold over left"), quarters)
    == [250, 350]
  expect open_faces(bundle_of("cloth 400 10\nfold over left\nfold under left"), quarters)
    == [50, 150]
}

test "a block seals only the face that it's on" {
  pleated = "cloth 400 10\npleat 4 from left\n"
  expect open_faces(bundle_of(pleated + "block front circle 50,5 9"), quarters) == [350]
  expect open_faces(bundle_of(pleated + "block back circle 50,5 9"), quarters) == [50]
  expect open_faces(bundle_of(pleated + "block both circle 50,5 9"), quarters).is_empty()
}

test "every fold of an accordion is open" {
  expect open_edges("pleat 4 from left") == [0, 100, 200, 300, 400]
}

test "a fold inside another fold is closed" {
  expect open_edges("fold over left\nfold over left") == [0, 200, 300, 400]
}

test "a raw edge that's tucked into a fold, or buried between layers, is closed" {
  expect open_edges("fold over 0,0 onto 200,0") == [0, 100, 400]
  expect open_edges("fold over 0,0 onto 200,0\nfold over 0,0 onto 200,0") == [100, 200, 400]
  expect open_edges("fold over 0,0 onto 40,0\nfold over right") == [20, 210, 400]
}

test "flaps that meet edge to edge are both open, whichever is folded first" {
  folds = each(
    "fold over 0,0 onto 200,0\nfold over 100%,0 onto 100,0",
    "fold over 100%,0 onto 200,0\nfold over 0,0 onto 200,0",
  )
  expect open_edges(folds) == [0, 100, 300, 400]
}

test "a pinched edge is closed" {
  expect open_edges("pleat 4 from left\nblock both rectangle 0,0 10,100%") == [0, 200, 400]
}

// Draws the opened cloth, with a mark for each 10 mm. An edge is `o` where it's open, and `x` where
// it's closed. Corners are `+`.
fn edge_map(text: Str) -> List<Text> {
  bundle = bundle_of(text)
  sides = bundle.stack.layers.flat_map(facet => geometry.sides(facet.outline_on_cloth()))
  inlets = List
    .filled_by(bundle.stack.layers.size, layer => bundle.inlets(layer, 1))
    .flat_map(found => found)

  var rows = List<Text>(), spot = point(0, 0)
  while bundle.stack.is_on_cloth(spot) {
    var marks = List<Text>()
    while bundle.stack.is_on_cloth(spot) {
      marks.push(edge_mark(sides, inlets, spot))
      spot.x += 10.0
    }

    rows.push(marks.join(" "))
    spot = point(0, spot.y + 10.0)
  }

  rows
}

fn edge_mark(sides: [(Point, Point)], inlets: [Inlet], spot: Point) -> Text {
  if sides.any(((corner, _)) => (corner - spot).length() < 1.0) { return "+" }
  if inlets.any(inlet => (inlet.spot - spot).length() < 1.0) { return "o" }
  if sides.any(((from, to)) => geometry.distance_to_segment(spot, from, to) < 1.0) { return "x" }
  " "
}

test "where folds cross, the second is open only on the layer that goes around the others" {
  expect edge_map("cloth 40 40\nfold over left\nfold over top") == [
    "+ o + o +",  // The left half lies in front, so folding over shuts it in.
    "o   o   o",
    "+ x + o +",
    "o   o   o",
    "+ o + o +",
  ]
  expect edge_map("cloth 40 40\nfold over left\nfold under top")[2] == "+ o + x +"
  expect edge_map("cloth 60 60\npleat 3 from left\npleat 3 from top") == [
    "+ o + o + o +",
    "o   o   o   o",
    "+ o + x + x +",
    "o   o   o   o",
    "+ x + x + o +",
    "o   o   o   o",
    "+ o + o + o +",
  ]
}

test "the folds of triangles are all open in one layer, and open by turns in two" {
  expect edge_map("cloth 60 20\ntriangles 45 from left") == [
    "+ o + o + o +",  // Each square has a slanting fold through its middle.
    "o o o o o o o",
    "+ o + o + o +",
  ]

  // The top half lies in front. Slanting folds go over, and upright ones go under.
  expect edge_map("cloth 60 40\nfold over top\ntriangles 45 from left") == [
    "+ o + o + o +",
    "o x o x o x o",
    "+ o + o + o +",
    "o o x o x o o",
    "+ o + o + o +",
  ]
}

// Whether dye gets in at `place`, on the edge of a facet that ends there going `outward`. This asks
// the model, and knows nothing of the other facets.
fn is_open_in_model(
  bundle: Bundle,
  folds: [Fold],
  facet: Facet,
  place: Point,
  outward: Point,
) -> Bool {
  if bundle.clamp.covers(:front, place) and bundle.clamp.covers(:back, place) { return false }

  // There are several pins, since a flap may be a sliver, and an outline may be out by 0.001 mm.
  verdicts = [1e-5, 1e-4, 3e-4, 0.001, 0.002].filter_map(inset => {
    is_wrapped(bundle.stack.cloth, folds, facet, place - outward * inset)
  })

  expect not verdicts.is_empty()
  if verdicts.has(true) { return false }

  outside = place + outward * 0.25
  level = height_of(geometry.middle(facet.outline_on_cloth()), folds)

  // Only a layer that lies across the edge can bury it. Each facet has a height of its own.
  on_edge = heights_at(bundle.stack.cloth, folds, place - outward * 0.002)
  heights = heights_at(bundle.stack.cloth, folds, outside).filter(height => on_edge.has(height))
  is_roofed = bundle.clamp.covers(:front, outside) or heights.any(height => height > level)
  is_floored = bundle.clamp.covers(:back, outside) or heights.any(height => height < level)
  not (is_roofed and is_floored)
}

// Whether a fold goes around a facet right beside `pin`, or none if that pin misses the facet. Two
// spots that are on one pin, and side by side on the cloth, have a fold between them.
fn is_wrapped(cloth: Point, folds: [Fold], facet: Facet, pin: Point) -> Bool? {
  spots = model.pierced(cloth, folds, pin)
  at = try spots.find_where(spot => (spot - facet.placement.to_cloth(pin)).length() < 1e-6)
  spots[..at].any(back => spots[at + 1..].any(front => (front - back).length() < 0.008))
}

fn height_of(spot: Point, folds: [Fold]) -> Int {
  followed = model.follow(spot, folds, doubt: 0.0) else panic("it has no doubts")
  followed.height
}

fn heights_at(cloth: Point, folds: [Fold], pin: Point) -> List<Int> {
  model.pierced(cloth, folds, pin).map(spot => height_of(spot, folds))
}

// Whether some side comes near a place on an edge, without running along that edge.
fn is_too_close_to_call(sides: [(Point, Point)], place: Point, along: Point) -> Bool {
  sides.any(((from, to)) => {
    geometry.distance_to_segment(place, from, to) < 0.3
      and [place - along * 0.3, place + along * 0.3].any(
        near => geometry.distance_to_segment(near, from, to) > 0.002
      )
  })
}

// Compares every edge with the model, each 20 mm. Returns how many places were open and closed.
fn compare_edges(bundle: Bundle, folds: [Fold]) -> (Int, Int) {
  sides = bundle.stack.layers.flat_map(facet => geometry.sides(facet.outline))
  var open = 0, closed = 0
  for layer, facet in bundle.stack.layers {
    inlets = bundle.inlets(layer, 20).map(inlet => facet.placement.to_table(inlet.spot))
    for (from, to) in geometry.sides(facet.outline) {
      along = (to - from).normalize() else continue
      inward = geometry.middle(facet.outline) - from
      outward = (along * inward.dot(along) - inward).normalize() else panic("a facet has an area")
      count = ((to - from).length() / 20.0).ceil().to_int() else panic("a side is finite")
      for at in 0..count {
        place = from + (to - from) * ((F64(at) + 0.5) / F64(count))
        if is_too_close_to_call(sides, place, along) { continue }

        is_open = is_open_in_model(bundle, folds, facet, place, outward)
        just_inside = place - outward * tolerance  // A sliver's other side may be nearly here too.
        expect inlets.any(inlet => (inlet - just_inside).length() < 1e-6) == is_open
        if is_open { open += 1 } else { closed += 1 }
      }
    }
  }

  (open, closed)
}

test "open edges agree with the model, for any folds and blocks" (
  moves: List<Move>,
  front: (Tenth, Tenth)?,
  back: (Tenth, Tenth)?,
) {
  (stack, folds) = samples.folded(moves)
  var clamp = Clamp {}
  if front is some(at) { clamp.front.push(:circle(samples.place_in(stack, at), 23)) }
  if back is some(at) { clamp.back.push(:circle(samples.place_in(stack, at), 31)) }
  _ = compare_edges(Bundle.new(stack, clamp), folds)
}

fn over(from: (Tenth, Tenth), onto: (Tenth, Tenth)) -> Move { Move { from, onto, way: :over } }
fn under(from: (Tenth, Tenth), onto: (Tenth, Tenth)) -> Move { Move { from, onto, way: :under } }

test "open edges agree with the model, where creases cut slivers or graze corners" {
  (first, later) = (under((6, 2), (0, 1)), under((6, 2), (1, 3)))
  sliver: List<Move> = [first, first, over((7, 7), (7, 6)), later, later, over((1, 3), (0, 5))]
  grazed: List<Move> = [
    over((8, 3), (3, 9)),
    over((10, 10), (0, 6)),
    over((6, 1), (10, 10)),
    over((6, 1), (1, 1)),
    over((4, 3), (10, 10)),
  ]
  (stack, folds) = samples.folded(each(sliver, grazed, List.filled(5, under((2, 0), (4, 10)))))
  (open, closed) = compare_edges(Bundle.new(stack, Clamp {}), folds)
  expect open > 0 and closed > 0
}

test "open edges agree with the model, on thick bundles of crossed folds and triangles" {
  lines = each(
    "pleat 5 from left\npleat 5 from top",
    "pleat 4 from top\ntriangles 45 from left\nblock both bar 0,0 100%,100% 18",
    "pleat 6 from top\ntriangles 60 from left\nblock front circle 0,100% 40",
    "pleat 3 from right\ntriangles 60 from bottom\nblock back circle 50%,50% 90",
    "pleat 8 from top\nfold over 0,0 onto 300,0\nfold over 100%,0 onto 150,0",
    "fold over left\nfold over top\nfold under right\nfold over bottom\nfold over 0,0 onto 90,70",
  )
  dip = samples.dip_of("cloth 693 600\n{lines}")
  (open, closed) = compare_edges(dip.bundle(), dip.folds)
  expect open > 100 and closed > 100
}

// Returns all of a bundle's inlets after two more folds. No side is a multiple of their spacing, so
// rounding can't change how many it has.
fn inlets_after(take stack: Stack, first: Fold, second: Fold) -> List<Inlet> {
  var folded = stack
  folded.fold(first)
  folded.fold(second)
  bundle = Bundle.new(folded, Clamp {})
  List
    .filled_by(folded.layers.size, layer => bundle.inlets(layer, 7.1234567))
    .flat_map(found => found)
}

fn missing_from(inlets: [Inlet], wanted: [Inlet]) -> List<Inlet> {
  wanted.filter(one => {
    not inlets.any(other => other.depth == one.depth and (other.spot - one.spot).length() < 1e-6)
  })
}

type InnerTenth = Int where 1 <= it <= 9

test "flaps that don't overlap let in the same dye, whichever is folded first" (
  moves: List<Move>,
  meeting: InnerTenth,
  ways: (Way, Way),
) {
  (stack, _) = samples.folded(moves.first_items(3))
  Bounds { low, high } = stack.bounds()
  seam = samples.place_in(stack, (meeting, 0)).x
  gap = each(0.0, 0.1, 0.3)
  left = samples.left_of((low.x + seam - gap) / 2.0, ways.0)
  right = Fold {
    crease: Line { origin: point((seam + high.x) / 2.0, 0), normal: point(1, 0) },
    way: ways.1,
  }

  (one, other) = (inlets_after(stack, left, right), inlets_after(stack, right, left))
  expect missing_from(one, other) == [] and missing_from(other, one) == []
}

test "an edge is buried once what's around it reaches more than 0.25 mm past it" {
  // The flap's edge falls short of the layer behind it, and has a block in front.
  block = "block front circle 100%,5 20"
  expect open_edges("fold over 0,0 onto 399.8,0\n{block}") == [0, 200, 400]
  expect open_edges("fold over 0,0 onto 399.7,0\n{block}") == [200, 400]
}

test "depth and open faces agree with a count of the spots at a place" (
  moves: List<Move>,
  at: (u8, u8),
) {
  (stack, _) = samples.folded(moves)
  layer = stack.layer_of(samples.spot_at(at))
  place = stack.layers[layer].placement.to_table(samples.spot_at(at))

  // This goes by which facet owns each spot, and not by the outlines.
  var behind = 0, in_front = 0
  for other, facet in stack.layers {
    for (from, to) in geometry.sides(facet.outline) {
      if geometry.distance_to_segment(place, from, to) < 0.02 { return }  // Too close to call.
    }

    spot = facet.placement.to_cloth(place)
    if stack.is_on_cloth(spot) and facet.owns(spot) {
      if other < layer { behind += 1 }
      if other > layer { in_front += 1 }
    }
  }

  bundle = Bundle.new(stack, Clamp {})
  expect bundle.depth(layer, place) == min(behind, in_front)
  expect bundle.is_open_from(layer, :front, place) == (in_front == 0)
  expect bundle.is_open_from(layer, :back, place) == (behind == 0)
}

test "a tip that's barely folded over shields nothing beyond itself" {
  // Two folds make a sharp corner at 0,0, and the third turns 0.002 mm of it.
  bundle = bundle_of("""
    cloth 100 100
    fold over 100,0 across 0,0 100,100
    fold over 100,100 across 0,0 20,100
    fold over 0,0 onto 0,0.004
    """)
  expect bundle.stack.layers.any(facet => geometry.area(facet.outline) < 0.001)
  for layer, facet in bundle.stack.layers {
    if geometry.area(facet.outline) < 0.001 { expect not bundle.has_cloth(layer, point(3, -50)) }
  }
}
