// Folded cloths for the other modules' tests.
import ./dip { Dip }
import ./exposure { Bundle }
import ./geometry { Line, Point, point }
import ./recipe
import ./stack { Fold, Stack, Way }

pub type Tenth = Int where 0 <= it <= 10

// A fold that brings one place onto another, each in tenths of the box around the bundle. So few
// places make creases run through corners and along earlier edges, as a dyer's do.
pub data Move { from: (Tenth, Tenth), onto: (Tenth, Tenth), way: Way }

// Folds a cloth of 120 by 80 mm by the first six moves, and returns those folds that crossed it.
pub fn folded(moves: [Move]) -> (Stack, List<Fold>) {
  var stack = Stack.new(point(120, 80)), folds = List<Fold>()
  for move in moves.first_items(6) {
    crease = Line.between(place_in(stack, move.from), place_in(stack, move.onto)) else continue
    fold = Fold { crease, way: move.way }
    stack.fold(fold) catch _ { continue }
    folds.push(fold)
  }

  (stack, folds)
}

pub fn place_in(stack: Stack, tenths: (Tenth, Tenth)) -> Point {
  bounds = stack.bounds()
  bounds.low + point(bounds.extent().x * F64(tenths.0), bounds.extent().y * F64(tenths.1)) * 0.1
}

// Returns a spot inside the cloth of `folded`.
pub fn spot_at(at: (u8, u8)) -> Point {
  point(0.313 + F64(at.0) * 0.467, 0.171 + F64(at.1) * 0.311)
}

// Returns the fold that moves whatever is left of `x`.
pub fn left_of(x: F64, way: Way) -> Fold {
  Fold { crease: Line { origin: point(x, 0), normal: point(-1, 0) }, way }
}

// Takes a recipe without its dip.
pub fn dip_of(text: Str) -> Dip {
  plan = recipe.read("{text}\ndip 1m") catch mistake {
    panic("the sample is wrong: {mistake.message}")
  }

  plan.dips()[0]
}

pub fn bundle_of(text: Str) -> Bundle { dip_of(text).bundle() }
