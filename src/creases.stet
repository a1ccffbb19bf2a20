// The folds that a dyer can ask for by name.
import ./geometry { Bounds, Line, Point, point }
import ./stack { Fold, Missed, Stack, Way }

// Cloth can't be pleated any finer than this many millimeters.
const narrowest = 1.0

pub type TooNarrow {}

pub type Side = left | right | top | bottom

fn Side.outward(self) -> Point {
  match self {
    :left => point(-1, 0)
    :right => point(1, 0)
    :top => point(0, -1)
    :bottom => point(0, 1)
  }
}

fn span(bundle: Bounds, axis: Point) -> F64 { bundle.extent().dot(axis).abs() }

// Returns the crease that moves `share` of a bundle's width or height, on one side of it.
pub fn along_side(bundle: Bounds, side: Side, share: F64) -> Line {
  normal = side.outward()
  middle = geometry.midpoint(bundle.low, bundle.high)
  Line { origin: middle + normal * (span(bundle, normal) * (0.5 - share)), normal }
}

// Returns the crease through `a` and `b` that moves `moved`, or none if that doesn't settle one.
pub fn through(a: Point, b: Point, moved: Point) -> Line? {
  line = try Line.through(a, b)
  [line, line.opposite()].first_where(crease => crease.has_ahead([moved]))
}

// Returns the creases that make `count` equal pleats, starting from one side.
pub fn pleats(bundle: Bounds, side: Side, count: Int) -> List<Line> {
  require count >= 2

  if span(bundle, side.outward()) / F64(count) < narrowest { fail TooNarrow {} }
  List.filled_by(count - 1, at => along_side(bundle, side, F64(at + 1) / F64(count)))
}

pub type Triangle = right_angled | equilateral

// Returns the creases that take a strip back and forth into triangles, starting from one end.
pub fn triangles(bundle: Bounds, side: Side, triangle: Triangle) -> List<Line> {
  back = side.outward()
  across = point(back.y.abs(), back.x.abs())
  (length, width) = (span(bundle, back), span(bundle, across))
  if min(length, width) <= narrowest { fail TooNarrow {} }

  // Each slanting crease crosses the strip, and goes this far along it.
  stride = match triangle {
    :right_angled => width
    :equilateral => width / 3.0.sqrt()
  }

  middle = geometry.midpoint(bundle.low, bundle.high)
  var from = middle + back * (length / 2.0) - across * (width / 2.0)
  var crossing = across * width, left = length, lines = List<Line>()
  while left > narrowest {
    if triangle == :right_angled and not lines.is_empty() {
      lines.push(Line { origin: from, normal: back })
    }

    to = from + crossing - back * stride
    lines.push(through(from, to, from + back) else panic("the crease crosses the strip"))
    from = to
    crossing = crossing * -1.0
    left -= stride
  }

  lines
}

// Folds along those lines that cross the bundle when their turn comes, and returns the folds. Going
// over and under by turns keeps the layers in the order that they have along the cloth.
pub fn accordion(edit stack: Stack, lines: [Line], first: Way = :over) -> List<Fold> {
  var folds = List<Fold>(), way = first
  for crease in lines {
    fold = Fold { crease, way }
    stack.fold(fold) catch Missed(_) { continue }
    folds.push(fold)
    way = if way == :over { :under } else { :over }
  }

  if folds.is_empty() { fail Missed {} }
  folds
}
