// Decides from the folded, clamped bundle where the cloth is open to the vat.
import ./clamp { Clamp, Face }
import ./geometry { Line, Point, tolerance }
import ./stack { Facet, Stack }

// Edges that are within this many millimeters, about the thickness of linen, count as flush.
const flush = 0.25

// How many layers lie between a spot and the nearer face of the bundle. Cloth is packed no tighter
// below `deepest`, so counting stops there.
pub const deepest = 32
pub type Depth = Int where 0 <= it <= deepest

// A side of a facet, on the table. Its line faces away from the facet.
data Edge { from: Point, to: Point, line: Line }

// An edge where the cloth turns from one layer into another, around those between them.
data Hinge { edge: Edge, back: Size, front: Size }

pub type Bundle {
  pub readonly stack: Stack,
  pub readonly clamp: Clamp,
  edges: List<List<Edge>>,  // For each layer.
  hinges: List<Hinge>,
}
  claim @edges.size == @stack.layers.size

pub fn Bundle.new(take stack: Stack, take clamp: Clamp) -> Bundle {
  edges = stack.layers.map(facet => edges_of(facet))
  var hinges = List<Hinge>()
  for layer, facet in stack.layers {
    for edge in edges[layer] {
      beyond = geometry.midpoint(edge.from, edge.to) + edge.line.normal * (2.0 * tolerance)
      spot = facet.placement.to_cloth(beyond)
      if not stack.is_on_cloth(spot) { continue }
      partner = stack.layer_of(spot)
      if partner > layer + 1 { hinges.push(Hinge { edge, back: layer, front: partner }) }
    }
  }

  Bundle { stack, clamp, edges, hinges }
}

// An outline runs clockwise on the cloth, so it does on the table if the facet is face up. Even
// a side that's shorter than `tolerance` counts, or a tiny facet would be left open on that side.
fn edges_of(facet: Facet) -> List<Edge> {
  geometry.sides(facet.outline).filter_map(((from, to)) => {
    along = try (to - from).normalize()
    line = Line { origin: from, normal: geometry.point(along.y, -along.x) }
    Edge { from, to, line: if facet.placement.is_face_up() { line } else { line.opposite() } }
  })
}

// Whether a layer has cloth at a place. Its rim counts, so that flush layers shield each other.
fn Bundle.has_cloth(self, layer: Int, place: Point) -> Bool {
  @edges[layer].all(edge => edge.line.offset(place) <= 2.0 * tolerance)
}

// Returns the layer that touches `layer` at a place, on the side toward `face`.
pub fn Bundle.touching(self, layer: Size, face: Face, place: Point) -> Size? {
  require layer < @edges.size

  match face {
    :front => for other in layer + 1..@edges.size {
      if @has_cloth(other, place) { return other }
    }
    :back => for other in reverse 0..layer {
      if @has_cloth(other, place) { return other }
    }
  }

  none
}

// Whether the vat reaches a layer's level at a place, from the side of `face`.
pub fn Bundle.is_open_from(self, layer: Size, face: Face, place: Point) -> Bool {
  // It does just when neither a block nor another layer is in the way.
  claim result
    == (not @clamp.covers(face, place) and every other in 0..@edges.size {
      if (if face == :front { other > layer } else { other < layer }) {
        not @has_cloth(other, place)
      }
    })

  @touching(layer, face, place) is none and not @clamp.covers(face, place)
}

pub fn Bundle.is_open(self, layer: Size, place: Point) -> Bool {
  @is_open_from(layer, :front, place) or @is_open_from(layer, :back, place)
}

pub fn Bundle.depth(self, layer: Size, place: Point) -> Depth {
  var front = layer, back = layer
  for depth in 0..deepest {
    front = @touching(front, :front, place) else return depth
    back = @touching(back, :back, place) else return depth
  }

  deepest
}

// A spot of the cloth where dye gets in through an edge.
pub data Inlet { spot: Point, depth: Depth }

// Returns spots along a layer's open edges, at most `spacing` apart. An edge is closed where it's
// pinched, buried between layers or blocks that reach past it, or tucked inside another fold.
pub fn Bundle.inlets(self, layer: Size, spacing: F64) -> List<Inlet> {
  wrappers = @hinges.filter(hinge => hinge.back < layer < hinge.front).map(hinge => hinge.edge)
  placement = @stack.layers[layer].placement
  var inlets = List<Inlet>()
  for edge in @edges[layer] {
    along = edge.to - edge.from
    count = (along.length() / spacing).ceil().to_int() else panic("an edge has a finite length")
    for at in 0..count {
      place = edge.from + along * ((F64(at) + 0.5) / F64(count))
      if @clamp.pinches(place) { continue }
      if wrappers.any(fold => geometry.distance_to_segment(place, fold.from, fold.to) <= flush) {
        continue
      }

      if @is_open(layer, place + edge.line.normal * flush) {
        spot = placement.to_cloth(place - edge.line.normal * tolerance)
        inlets.push(Inlet { spot, depth: @depth(layer, place) })
      }
    }
  }

  inlets
}
