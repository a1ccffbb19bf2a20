// Works out how each pixel of the cloth takes dye. Nothing here knows how long the dip is.
part proofs/soaking

import parallel
import ./clamp { Face }
import ./creep { Arrival, Site }
import ./exposure { Bundle, Depth }
import ./geometry { Point }
import ./grid { Grid }
import ./linen

// In the middle of a thick bundle, dye has this many millimeters more to go to get in at an edge,
// and then creeps more slowly by this share.
const tight_entry = 4.0
const tight_drag = 0.25

// Beside a pinch the cloth is squeezed, and takes less dye. The squeezed margin is sharp on the
// outer layers and blurs inside. These are its widths in millimeters.
const outer_margin = 3.5
const inner_margin = 13.0

// What a pixel's dye from one dip depends on, apart from the dipping time.
pub data Patch {
  distance: F64?,    // How far dye has to creep to get here, or none if it can't.
  uptake: F32,       // How much of the dye that gets here it holds, where 1 is usual.
  is_pinched: Bool,  // If so, dye can't even bleed here.
}

pub spec fn Patch.is_at_surface(self) -> Bool { @distance is some(distance) and distance <= 0.0 }

// The uptake of a spot that isn't squeezed.
pub spec fn full_uptake(spot: Point) -> F32 {
  claim 0.64 <= result <= 1.36

  F32(1.0 + 0.35 * linen.mottle(spot))
}

// Where a spot of the cloth lies in the bundle.
data Position { layer: Size, place: Point }

fn locate(bundle: Bundle, spot: Point) -> Position {
  layer = bundle.layer_of(spot)
  Position { layer, place: bundle.stack.layers[layer].placement.to_table(spot) }
}

// Whether a spot ends up with a block in front of it and a block behind it.
pub spec fn is_fully_clamped(bundle: Bundle, spot: Point) -> Bool {
  any facet in bundle.stack.layers {
    facet.owns(spot)
      and bundle.clamp.covers(:front, facet.placement.to_table(spot))
      and bundle.clamp.covers(:back, facet.placement.to_table(spot))
  }
}

// Whether a spot ends up with neither a block nor a layer over it, on one side or the other.
pub spec fn is_on_open_face(bundle: Bundle, spot: Point) -> Bool {
  layer = bundle.stack.layer_of(spot)
  place = bundle.stack.layers[layer].placement.to_table(spot)
  bundle.is_open_from(layer, :front, place) or bundle.is_open_from(layer, :back, place)
}

// Whether a spot is on an open face, and the blocks on one face or the other are 6 mm away or more.
pub spec fn is_open_and_loose(bundle: Bundle, spot: Point) -> Bool {
  place = bundle.stack.layers[bundle.stack.layer_of(spot)].placement.to_table(spot)
  is_on_open_face(bundle, spot)
    and max(bundle.clamp.gap(:front, place), bundle.clamp.gap(:back, place)) >= 6.0
}

// Whether dye comes straight from the vat, to a pixel that's on an open face or has an open edge.
spec fn is_from_vat(bundle: Bundle, grid: Grid, source: Arrival) -> Bool {
  source.distance >= 0.0
    and (is_on_open_face(bundle, grid.spot(source.pixel)) or any layer: Size, spot: Point {
      bundle.is_at_open_edge(layer, spot) and grid.pixel(spot) == source.pixel
    })
}

// Whether a site is pinched just if its spot is, leads through to the layers that touch that spot,
// and counts a step as at least 0.3 of its length.
spec fn is_true_to(bundle: Bundle, grid: Grid, spot: Point, site: Site) -> Bool {
  Position { layer, place } = locate(bundle, spot)
  site.is_pinched == is_fully_clamped(bundle, spot)
    and site.in_front == touching_pixel(bundle, grid, layer, :front, place)
    and site.behind == touching_pixel(bundle, grid, layer, :back, place)
    and if grid.has_real_cloth() {
      F64(site.across) >= 0.3 * grid.pitch().x and F64(site.down) >= 0.3 * grid.pitch().y
    }
}

// Whether an unpinched way of this length leads from an open face or edge to a pixel.
pub spec fn has_way_from_vat(bundle: Bundle, grid: Grid, pixel: u32, distance: F64) -> Bool {
  opaque
  any sites: List<Site>, sources: List<Arrival> {
    sites.size == grid.count()
      and (every at, site in sites { is_true_to(bundle, grid, grid.spot(at), site) })
      and (every source in sources { is_from_vat(bundle, grid, source) })
      and creep.has_way(grid, sites, sources, Arrival { pixel, distance })
  }
}

pub fn patches(bundle: Bundle, grid: Grid) -> List<Patch> {
  // No dye gets to fully clamped cloth.
  claim result.size == grid.count()
  claim every pixel, patch in result {
    if is_fully_clamped(bundle, grid.spot(pixel)) { patch.distance is none }
  }

  claim every pixel, patch in result {
    patch.is_pinched == is_fully_clamped(bundle, grid.spot(pixel))
  }

  // Dye gets in only where the bundle is open.
  claim every pixel, patch in result {
    if patch.distance is some(distance) { has_way_from_vat(bundle, grid, u32(pixel), distance) }
  }

  // An open face that's clear of any pinch takes all the dye that its linen can.
  claim every pixel, patch in result {
    if is_open_and_loose(bundle, grid.spot(pixel)) {
      patch.is_at_surface() and patch.uptake == full_uptake(grid.spot(pixel))
    }
  }

  claim every pixel, patch in result { not patch.uptake > full_uptake(grid.spot(pixel)) }

  surveys = parallel.filled_by(grid.count(), pixel => survey(bundle, grid, grid.spot(pixel)))
  sites = surveys.map(found => found.site)
  var sources = edge_sources(bundle, grid)
  for pixel, found in surveys {
    // Only open faces join the edges as sources, and every one of them does.
    invariant every source in sources { is_from_vat(bundle, grid, source) }
    invariant every done in 0..pixel {
      if surveys[done].is_open {
        any source in sources { source.pixel == done and source.distance == 0.0 }
      }
    }

    if found.is_open { sources.push(Arrival { pixel: u32(pixel), distance: 0 }) }
  }

  distances = creep.distances(grid, sites, sources)
  proof ways_are_from_vat(bundle, grid, sites, sources)
  parallel.filled_by(grid.count(), pixel => Patch {
    distance: distances[pixel],
    uptake: surveys[pixel].uptake,
    is_pinched: surveys[pixel].site.is_pinched,
  })
}

data Survey { site: Site, is_open: Bool, uptake: F32 }

fn survey(bundle: Bundle, grid: Grid, spot: Point) -> Survey {
  claim is_true_to(bundle, grid, spot, result.site)
  claim result.is_open == is_on_open_face(bundle, spot)
  claim not result.uptake > full_uptake(spot)
  claim if is_open_and_loose(bundle, spot) {
    result.is_open and not result.site.is_pinched and result.uptake == full_uptake(spot)
  }

  Position { layer, place } = locate(bundle, spot)
  tight = tightness(bundle.depth(layer, place))
  drag = drag_at(spot, tight)
  squeeze = bundle.clamp.squeeze(place)
  site = Site {
    is_pinched: squeeze.is_pinched,
    across: step_length(grid.pitch().x, drag.x),
    down: step_length(grid.pitch().y, drag.y),
    in_front: touching_pixel(bundle, grid, layer, :front, place),
    behind: touching_pixel(bundle, grid, layer, :back, place),
  }

  uptake = uptake_at(spot, squeeze.gap, margin_of(tight, drag))
  Survey { site, is_open: bundle.is_open(layer, place), uptake }
}

// How far from a pinch the cloth is still squeezed.
fn margin_of(tight: F64, drag: Point) -> F64 {
  claim if tight == 0.0 and 0.0 <= drag.x <= 1.64 and 0.0 <= drag.y <= 1.64 { result <= 6.0 }

  (outer_margin + (inner_margin - outer_margin) * tight) * (drag.x + drag.y) / 2.0
}

// `gap` is how far the spot is from having a block on each face.
fn uptake_at(spot: Point, gap: F64, margin: F64) -> F32 {
  claim if gap >= margin { result == full_uptake(spot) }
  claim not result > full_uptake(spot)

  full = 1.0 + 0.35 * linen.mottle(spot)
  if gap >= margin { return F32(full) }
  looseness = max(gap / margin, 0.0)

  // Not even rounding may make squeezed cloth take more.
  min(F32(looseness * looseness * (3.0 - 2.0 * looseness) * full), F32(full))
}

// How much the cloth holds dye back, across and down, where it's packed this tightly.
inline fn drag_at(spot: Point, tight: F64) -> Point {
  proved require 0.0 <= tight <= 1.0

  claim 0.31 <= result.x <= 2.04 and 0.31 <= result.y <= 2.04
  claim if tight == 0.0 { result.x <= 1.64 and result.y <= 1.64 }

  linen.drag(spot) * (1.0 + tight_drag * tight)
}

fn step_length(pitch: F64, drag: F64) -> F32 {
  claim if 1e-5 <= pitch <= 2e6 and 0.31 <= drag <= 2.04 { F64(result) >= 0.3 * pitch }

  F32(pitch * drag)
}

// Returns the pixel that touches a layer at a place, on the side toward `face`.
fn touching_pixel(bundle: Bundle, grid: Grid, layer: Size, face: Face, place: Point) -> u32? {
  other = try bundle.touching(layer, face, place)
  grid.pixel(bundle.stack.layers[other].placement.to_cloth(place))
}

// This is 0 on the faces of the bundle, and rises toward 1 inside it.
fn tightness(depth: Depth) -> F64 {
  claim 0.0 <= result <= 1.0
  claim if depth == 0 { result == 0.0 }

  F64(depth) / (F64(depth) + 8.0)
}

fn edge_sources(bundle: Bundle, grid: Grid) -> List<Arrival> {
  claim every source in result { is_from_vat(bundle, grid, source) }

  // Half a pixel apart, inlets leave no gaps along an edge.
  spacing = max(grid.pitch().x, grid.pitch().y) / 2.0
  parallel
    .filled_by(bundle.stack.layers.size, layer => bundle.inlets(layer, spacing))
    .flat_map(inlets => inlets.map(inlet => Arrival {
      pixel: grid.pixel(inlet.spot),
      distance: tight_entry * tightness(inlet.depth),
    }))
}
