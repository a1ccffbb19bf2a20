// The folded cloth: a stack of flat facets. A *spot* is a point of the opened cloth, and a *place*
// is a point on the table.
import ./geometry { Bounds, Line, Placement, Point }

// Whether a flap swings over the front of the bundle, or under its back.
pub type Way = over | under

// Whatever lies ahead of the crease moves.
pub data Fold { crease: Line, way: Way }

// The crease has the whole bundle on one side of it.
pub data Missed {}

// A crease on the opened cloth, and the side of it that a facet is on. The two sides of a crease
// keep the same line, so that they can't disagree about a spot through rounding.
data Cut { line: Line, is_ahead: Bool }

pub type Facet {
  cuts: List<Cut>,
  pub readonly placement: Placement,
  pub readonly outline: List<Point>,  // A convex polygon, on the table.
}

pub fn Facet.owns(self, spot: Point) -> Bool {
  @cuts.all(cut => cut.line.is_ahead(spot) == cut.is_ahead)
}

// A box on the opened cloth, and just those of a facet's cuts that don't leave the whole box to it.
pub type Plot { box: Bounds, cuts: List<Cut> }

pub fn Plot.has(self, spot: Point) -> Bool {
  @box.has(spot) and @cuts.all(cut => cut.line.is_ahead(spot) == cut.is_ahead)
}

// Returns a quicker test of a facet's spots, which may miss some at its rim.
pub fn Facet.plot(self) -> Plot {
  claim every spot: Point {
    if result.has(spot) { @owns(spot) }
  }

  box = Bounds.loosely_around(@outline_on_cloth())
  Plot { box, cuts: @cuts.filter(cut => not cut.line.has_on_side(box, cut.is_ahead)) }
}

pub fn Facet.outline_on_cloth(self) -> List<Point> {
  @outline.map(place => @placement.to_cloth(place))
}

// Whether a crease moves one of a facet's spots. A facet that it only grazes goes as a whole.
spec fn Facet.sends(self, crease: Line, spot: Point) -> Bool {
  crease.has_ahead(@outline)
    and (not crease.opposite().has_ahead(@outline)
      or @placement.line_to_cloth(crease).is_ahead(spot))
}

// Returns the part of a facet that a crease leaves where it is, and the part that it moves.
fn Facet.split(take self, crease: Line) -> (Facet?, Facet?) {
  claim every spot: Point {
    (result.0 is some(part) and part.owns(spot)) == (@owns(spot) and not @sends(crease, spot))
  }

  claim every spot: Point {
    (result.1 is some(part) and part.owns(spot)) == (@owns(spot) and @sends(crease, spot))
  }

  if not crease.has_ahead(@outline) { return (self, none) }
  if not crease.opposite().has_ahead(@outline) { return (none, @turned(crease)) }

  line = @placement.line_to_cloth(crease)
  behind = @part(Cut { line, is_ahead: false }, crease.opposite().clip(@outline))
  ahead = @part(Cut { line, is_ahead: true }, crease.clip(@outline))
  (behind, ahead.turned(crease))
}

fn Facet.part(self, cut: Cut, take outline: List<Point>) -> Facet {
  Facet { cuts: @cuts + [cut], placement: @placement, outline }
}

fn Facet.turned(take self, crease: Line) -> Facet {
  var outline = take @outline
  for edit place in outline { place = crease.mirror(place) }
  Facet { cuts: @cuts, placement: @placement.mirrored(crease), outline }
}

pub type Stack {
  pub readonly cloth: Point,         // The width and height of the opened cloth.
  pub readonly layers: List<Facet>,  // From the back of the bundle to its front.
}
  // Every spot belongs to exactly one facet.
  claim every spot: Point { @layers.count(facet => facet.owns(spot)) == 1 }

pub fn Stack.new(cloth: Point) -> Stack {
  outline = Bounds { low: geometry.point(0, 0), high: cloth }.corners()
  Stack { cloth, layers: [Facet { cuts: [], placement: geometry.unmoved, outline }] }
}

pub fn Stack.bounds(self) -> Bounds { Bounds.around(@layers.flat_map(facet => facet.outline)) }

pub fn Stack.is_on_cloth(self, spot: Point) -> Bool {
  0.0 <= spot.x <= @cloth.x and 0.0 <= spot.y <= @cloth.y
}

// Returns the position in `layers` of the facet that a spot belongs to.
pub fn Stack.layer_of(self, spot: Point) -> Size {
  claim never panics
  claim result < @layers.size
  claim every layer, facet in @layers { facet.owns(spot) == (layer == result) }

  @layers.find_where(facet => facet.owns(spot)) else panic("every spot has a facet")
}

spec fn Stack.is_moved(self, crease: Line, spot: Point) -> Bool {
  @layers[@layer_of(spot)].sends(crease, spot)
}

// Returns the parts that a crease leaves and those that it moves, both in their present order.
fn Stack.split(take self, crease: Line) -> (List<Facet>, List<Facet>) {
  claim every spot: Point { owners(result.0, spot) + owners(result.1, spot) == 1 }
  claim every part in result.0 {
    every spot: Point {
      if part.owns(spot) { not @is_moved(crease, spot) }
    }
  }

  claim every part in result.1 {
    every spot: Point {
      if part.owns(spot) { @is_moved(crease, spot) }
    }
  }

  claim @has_order_of(result.0) and @has_order_of(result.1)

  spec before = self
  var staying = List<Facet>(), moving = List<Facet>()
  for layer, facet in take @layers {
    invariant every spot: Point {
      owners(staying, spot) + owners(moving, spot) == owners(before.layers[..layer], spot)
    }

    invariant every part in staying {
      every spot: Point {
        if part.owns(spot) {
          before.layer_of(spot) < layer and not before.is_moved(crease, spot)
        }
      }
    }

    invariant every part in moving {
      every spot: Point {
        if part.owns(spot) {
          before.layer_of(spot) < layer and before.is_moved(crease, spot)
        }
      }
    }

    (stays, moves) = facet.split(crease)
    if stays is some(part) { staying.push(part) }
    if moves is some(part) { moving.push(part) }
  }

  (staying, moving)
}

spec fn owners(facets: [Facet], spot: Point) -> Int { facets.count(facet => facet.owns(spot)) }

// Whether these parts come in the order that their spots have in this stack.
spec fn Stack.has_order_of(self, parts: [Facet]) -> Bool {
  every i, one in parts {
    every j, other in parts {
      every a: Point, b: Point {
        if one.owns(a) and other.owns(b) { (i < j) == (@layer_of(a) < @layer_of(b)) }
      }
    }
  }
}

pub fn Stack.fold(edit self, fold: Fold) {
  spec before = old self
  claim if fails { identical(self, before) }

  // The spots that move end up in the reverse order, and the others keep theirs. Those that move
  // land in front of the rest if the flap goes over, and behind them if it goes under.
  claim if succeeds {
    every a: Point, b: Point {
      (@layer_of(a) < @layer_of(b))
        == match (before.is_moved(fold.crease, a), before.is_moved(fold.crease, b)) {
          (true, true) => before.layer_of(a) > before.layer_of(b)
          (false, false) => before.layer_of(a) < before.layer_of(b)
          (false, true) => fold.way == :over
          (true, false) => fold.way == :under
        }
    }
  }

  if not @is_crossed_by(fold.crease) { fail Missed {} }

  // The facets are moved and not copied, since each of a bolt's has hundreds of cuts.
  var (staying, moving) = replace(edit self, Stack.new(@cloth)).split(fold.crease)
  moving.reverse()
  var (back, front) = match fold.way {
    :over => (staying, moving)
    :under => (moving, staying)
  }

  back.append(front)
  @layers = back
}

// Whether a crease would move some of the cloth, and leave some where it is.
fn Stack.is_crossed_by(self, crease: Line) -> Bool {
  @layers.any(facet => crease.has_ahead(facet.outline)) and @layers.any(facet => {
    not crease.has_ahead(facet.outline) or crease.opposite().has_ahead(facet.outline)
  })
}

// Makes folds that a stack like this one has taken before.
pub fn Stack.refold(edit self, folds: [Fold]) {
  for fold in folds {
    @fold(fold) catch _ { panic("the crease crossed the bundle before") }
  }
}
