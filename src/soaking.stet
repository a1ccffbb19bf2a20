// Works out how each pixel of the cloth takes dye. Nothing here knows how long the dip is.
import parallel
import ./creep { Arrival, Site }
import ./exposure { Bundle, Depth }
import ./geometry { Point }
import ./grid { Grid }
import ./linen

// In the middle of a thick bundle, dye has this many millimeters more to go to get in at an edge,
// and then creeps more slowly by this share.
const tight_entry = 4.0
const tight_drag = 0.25

// Beside a pinch the cloth is squeezed, and takes less dye. The squeezed margin is sharp on the
// outer layers and blurs inside. These are its widths in millimeters.
const outer_margin = 3.5
const inner_margin = 13.0

// What a pixel's color depends on, apart from the dipping time.
pub data Patch {
  distance: F64?,  // How far dye has to creep to get here, or none if it can't.
  uptake: F32,     // How much of the dye that gets here it holds, where 1 is usual.
  slub: F32,       // How thick its threads are, from -1 to 1.
}

// Where a spot of the cloth lies in the bundle.
data Position { layer: Size, place: Point }

fn locate(bundle: Bundle, spot: Point) -> Position {
  layer = bundle.stack.layer_of(spot)
  Position { layer, place: bundle.stack.layers[layer].placement.to_table(spot) }
}

// Whether a spot ends up with a block in front of it and a block behind it.
pub spec fn is_fully_clamped(bundle: Bundle, spot: Point) -> Bool {
  any facet in bundle.stack.layers {
    facet.owns(spot)
      and bundle.clamp.covers(:front, facet.placement.to_table(spot))
      and bundle.clamp.covers(:back, facet.placement.to_table(spot))
  }
}

pub fn patches(bundle: Bundle, grid: Grid) -> List<Patch> {
  // No dye gets to fully clamped cloth.
  claim result.size == grid.count()
  claim every pixel, patch in result {
    if is_fully_clamped(bundle, grid.spot(pixel)) { patch.distance is none }
  }

  claim every pixel, patch in result { identical(patch.slub, F32(linen.slub(grid.spot(pixel)))) }

  surveys = parallel.filled_by(grid.count(), pixel => survey(bundle, grid, grid.spot(pixel)))
  sites = surveys.map(found => found.site)
  var sources = edge_sources(bundle, grid)
  for pixel, found in surveys {
    if found.is_open { sources.push(Arrival { pixel: u32(pixel), distance: 0 }) }
  }

  distances = creep.distances(grid, sites, sources)
  parallel.filled_by(grid.count(), pixel => Patch {
    distance: distances[pixel],
    uptake: surveys[pixel].uptake,
    slub: F32(linen.slub(grid.spot(pixel))),
  })
}

data Survey { site: Site, is_open: Bool, uptake: F32 }

fn survey(bundle: Bundle, grid: Grid, spot: Point) -> Survey {
  claim result.site.is_pinched == is_fully_clamped(bundle, spot)

  Position { layer, place } = locate(bundle, spot)
  tight = tightness(bundle.depth(layer, place))
  drag = linen.drag(spot) * (1.0 + tight_drag * tight)
  site = Site {
    is_pinched: bundle.clamp.pinches(place),
    across: F32(grid.pitch().x * drag.x),
    down: F32(grid.pitch().y * drag.y),
    in_front: bundle.touching(layer, :front, place)
      .map(other => pixel_at(bundle, grid, other, place)),
    behind: bundle.touching(layer, :back, place).map(other => pixel_at(bundle, grid, other, place)),
  }

  gap = max(bundle.clamp.gap(:front, place), bundle.clamp.gap(:back, place))
  margin = (outer_margin + (inner_margin - outer_margin) * tight) * (drag.x + drag.y) / 2.0
  looseness = (gap / margin).clamp(0, 1)
  uptake = looseness * looseness * (3.0 - 2.0 * looseness) * (1.0 + 0.35 * linen.mottle(spot))
  Survey { site, is_open: bundle.is_open(layer, place), uptake: F32(uptake) }
}

fn pixel_at(bundle: Bundle, grid: Grid, layer: Size, place: Point) -> u32 {
  grid.pixel(bundle.stack.layers[layer].placement.to_cloth(place))
}

// This is 0 on the faces of the bundle, and rises toward 1 inside it.
fn tightness(depth: Depth) -> F64 { F64(depth) / (F64(depth) + 8.0) }

fn edge_sources(bundle: Bundle, grid: Grid) -> List<Arrival> {
  // Half a pixel apart, inlets leave no gaps along an edge.
  spacing = max(grid.pitch().x, grid.pitch().y) / 2.0
  parallel
    .filled_by(bundle.stack.layers.size, layer => bundle.inlets(layer, spacing))
    .flat_map(inlets => inlets.map(inlet => Arrival {
      pixel: grid.pixel(inlet.spot),
      distance: tight_entry * tightness(inlet.depth),
    }))
}
