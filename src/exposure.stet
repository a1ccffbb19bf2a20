// Decides from the folded, clamped bundle where the cloth is open to the vat.
part proofs/exposure

import ./atlas { Atlas }
import ./clamp { Clamp, Face }
import ./geometry { Line, Point, tolerance }
import ./stack { Facet, Stack }

// Edges that are within this many millimeters, about the thickness of linen, count as flush.
const flush = 0.25

// This far from a side, a place is clear of the rim of any layer that ends there.
const clear_of_rim = 4.0 * tolerance

// How many layers lie between a spot and the nearer face of the bundle. Cloth is packed no tighter
// below `deepest`, so counting stops there.
pub const deepest = 32
pub type Depth = Int where 0 <= it <= deepest

// A side of a facet, on the table. Its line faces away from the facet.
data Edge { from: Point, to: Point, line: Line }

// Returns the place that's `share` of the way along.
fn Edge.at(self, share: F64) -> Point { @from + (@to - @from) * share }

// Returns the place that's just inside the facet, from one on the edge.
fn Edge.inside(self, place: Point) -> Point { place - @line.normal * clear_of_rim }

// An edge where the cloth turns from one layer into another, around those between them.
data Hinge { edge: Edge, back: Size, front: Size }

pub type Bundle {
  pub readonly stack: Stack,
  pub readonly clamp: Clamp,
  atlas: Atlas,
  edges: List<List<Edge>>,  // For each layer.
  hinges: List<Hinge>,
}
  claim @edges.size == @stack.layers.size
  claim @atlas.is_of(@stack)

pub fn Bundle.new(take stack: Stack, take clamp: Clamp) -> Bundle {
  atlas = Atlas.new(stack)
  edges = stack.layers.map(facet => edges_of(facet))
  var hinges = List<Hinge>()
  for layer in 0..stack.layers.size {
    for edge in edges[layer] {
      partner = layer_beyond(stack, atlas, layer, edge) else continue
      if partner > layer + 1 { hinges.push(Hinge { edge, back: layer, front: partner }) }
    }
  }

  Bundle { stack, clamp, atlas, edges, hinges }
}

pub fn Bundle.layer_of(self, spot: Point) -> Size { @atlas.layer_of(@stack, spot) }

// Returns the layer that the cloth turns into at an edge, or none if the cloth ends there. It looks
// close by first, so as not to step over a sliver, but an outline may be out by `tolerance`.
fn layer_beyond(stack: Stack, atlas: Atlas, layer: Size, edge: Edge) -> Size? {
  proved require atlas.is_of(stack)

  for step in [tolerance / 100.0, 2.0 * tolerance] {
    beyond = geometry.midpoint(edge.from, edge.to) + edge.line.normal * step
    spot = stack.layers[layer].placement.to_cloth(beyond)
    if not stack.is_on_cloth(spot) { return none }
    partner = atlas.layer_of(stack, spot)
    if partner != layer { return partner }
  }

  none
}

// An outline runs clockwise on the cloth, so it does on the table if the facet is face up. Even
// a side that's shorter than `tolerance` counts, or a tiny facet would be left open on that side.
fn edges_of(facet: Facet) -> List<Edge> {
  geometry.sides(facet.outline).filter_map(((from, to)) => {
    along = try (to - from).normalize()
    line = Line { origin: from, normal: geometry.point(along.y, -along.x) }
    Edge { from, to, line: if facet.placement.is_face_up() { line } else { line.opposite() } }
  })
}

// Whether a layer with these edges has cloth at a place. Its rim counts, so that flush layers
// shield each other.
fn is_within_rim(edges: [Edge], place: Point) -> Bool {
  edges.all(edge => edge.line.offset(place) <= 2.0 * tolerance)
}

fn Bundle.has_cloth(self, layer: Int, place: Point) -> Bool { is_within_rim(@edges[layer], place) }

// Returns the layer that touches `layer` at a place, on the side toward `face`.
pub fn Bundle.touching(self, layer: Size, face: Face, place: Point) -> Size? {
  require layer < @edges.size

  // It has cloth there, and no layer between the two does.
  claim if result is some(other) {
    other < @edges.size
      and (if face == :front { other > layer } else { other < layer })
      and @has_cloth(other, place)
      and every between in min(layer, other) + 1..max(layer, other) {
        not @has_cloth(between, place)
      }
  }

  match face {
    :front => for other in layer + 1..@edges.size {
      if @has_cloth(other, place) { return other }
    }
    :back => for other in reverse 0..layer {
      if @has_cloth(other, place) { return other }
    }
  }

  none
}

// Whether the vat reaches a layer's level at a place, from the side of `face`.
pub fn Bundle.is_open_from(self, layer: Size, face: Face, place: Point) -> Bool {
  // It does just when neither a block nor another layer is in the way.
  claim result
    == (not @clamp.covers(face, place) and every other in 0..@edges.size {
      if (if face == :front { other > layer } else { other < layer }) {
        not @has_cloth(other, place)
      }
    })

  @touching(layer, face, place) is none and not @clamp.covers(face, place)
}

pub fn Bundle.is_open(self, layer: Size, place: Point) -> Bool {
  @is_open_from(layer, :front, place) or @is_open_from(layer, :back, place)
}

// Returns the depth that the dye goes by.
pub fn Bundle.depth(self, layer: Size, place: Point) -> Depth {
  claim if @is_open(layer, place) returns true { result == 0 }

  depth_among(@edges, layer, edges => is_within_rim(edges, place))
}

// Returns the depth at the middle of each layer. This is only for the SVG's tints, and no dye
// depends on it. Flaps often meet just there, and `Bundle.depth` would count both their rims as if
// one lay on the other. So this leaves out rims, and takes the greatest depth right beside the
// middle.
pub fn depths_for_tints(stack: Stack) -> List<Depth> {
  layers = stack.layers.map(facet => edges_of(facet))
  List.filled_by(layers.size, layer => {
    depth_beside(layers, layer, geometry.middle(stack.layers[layer].outline))
  })
}

fn depth_beside(layers: [List<Edge>], layer: Size, place: Point) -> Depth {
  var greatest = 0
  for degrees in [57.3, 147.3, 237.3, 327.3] {  // No usual crease runs at these angles.
    angle = degrees.to_radians()
    beside = place + geometry.point(angle.cos(), angle.sin()) * clear_of_rim
    depth = depth_among(layers, layer, edges => edges.all(edge => edge.line.offset(beside) < 0.0))
    greatest = max(greatest, depth)
  }

  greatest
}

// Counts the layers that are in the way, toward both faces by turns, until one side has no more.
fn depth_among(layers: [List<Edge>], layer: Size, is_in_way: fn(List<Edge>) -> Bool) -> Depth {
  var front = layer, back = layer
  for depth in 0..deepest {
    skipped = layers[front + 1..].find_where(is_in_way) else return depth
    front += skipped + 1
    back = layers[..back].find_last_where(is_in_way) else return depth
  }

  deepest
}

// A spot of the cloth where dye gets in through an edge.
pub data Inlet { spot: Point, depth: Depth }

// Whether a block or a layer reaches past an edge at a place, on the side toward `face`. A layer
// has to lie across the edge: a flap that only meets it is beside it, whichever is higher in the
// stack.
fn Bundle.overhangs(self, layer: Size, face: Face, edge: Edge, place: Point) -> Bool {
  claim if not result {
    not @clamp.covers(face, place + edge.line.normal * 0.25) and every other in 0..@edges.size {
      if (if face == :front { other > layer } else { other < layer }) {
        not (@has_cloth(other, edge.inside(place))
          and @has_cloth(other, place + edge.line.normal * 0.25))
      }
    }
  }

  (inside, outside) = (edge.inside(place), place + edge.line.normal * flush)
  (first, end) = if face == :front { (layer + 1, @edges.size) } else { (0, layer) }
  for other in first..end {
    if @has_cloth(other, outside) and @has_cloth(other, inside) { return true }
  }

  @clamp.covers(face, outside)
}

// An edge is closed where it's pinched, buried between layers or blocks that reach past it, or
// tucked inside another fold.
spec fn Bundle.is_edge_open(self, layer: Size, edge: Edge, place: Point) -> Bool {
  not @clamp.pinches(place)
    and not (@overhangs(layer, :front, edge, place) and @overhangs(layer, :back, edge, place))
    and every hinge in @hinges {
      if hinge.back < layer < hinge.front {
        not geometry.distance_to_segment(place, hinge.edge.from, hinge.edge.to) <= 0.25
      }
    }
}

// Whether a spot is just inside one of a layer's edges, where that's open.
pub spec fn Bundle.is_at_open_edge(self, layer: Size, spot: Point) -> Bool {
  opaque
  layer < @edges.size and any edge in @edges[layer] {
    any share: F64 {
      place = edge.at(share)
      inside = place - edge.line.normal * tolerance
      0.0 <= share <= 1.0
        and @is_edge_open(layer, edge, place)
        and identical(spot, @stack.layers[layer].placement.to_cloth(inside))
    }
  }
}

// Returns spots along a layer's open edges, at most `spacing` apart.
pub fn Bundle.inlets(self, layer: Size, spacing: F64) -> List<Inlet> {
  claim every inlet in result { @is_at_open_edge(layer, inlet.spot) }

  wrappers = @hinges.filter(hinge => hinge.back < layer < hinge.front).map(hinge => hinge.edge)
  placement = @stack.layers[layer].placement

  // The nearer face is tried first, as it has fewer layers to look through.
  (near, far) = if 2 * layer < @edges.size {
    (Face.back, Face.front)
  } else {
    (Face.front, Face.back)
  }

  var inlets = List<Inlet>()
  for edge in @edges[layer] {
    length = (edge.to - edge.from).length()
    count = (length / spacing).ceil().to_int(0, 1 << 48) else panic("an edge has a finite length")
    for at in 0..count {
      share = middle_of_part(at, count)
      place = edge.at(share)
      if @clamp.pinches(place) { continue }
      if wrappers.any(fold => geometry.distance_to_segment(place, fold.from, fold.to) <= flush) {
        continue
      }

      if not (@overhangs(layer, near, edge, place) and @overhangs(layer, far, edge, place)) {
        spot = placement.to_cloth(place - edge.line.normal * tolerance)
        proof open_edge_found(self, layer, edge, share, spot)
        inlets.push(Inlet { spot, depth: @depth(layer, edge.inside(place)) })
      }
    }
  }

  inlets
}

// Returns how far along a whole the middle of one of its equal parts is.
fn middle_of_part(part: Size, count: Size) -> F64 {
  require part < count <= 1 << 48

  claim 0.0 <= result <= 1.0

  (F64(part) + 0.5) / F64(count)
}
