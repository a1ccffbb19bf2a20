// Finds how far dye has to creep to reach each pixel, by the easiest way: along the cloth, around
// its folds, and through the layers that touch. Distances are in millimeters of loose cloth.
import ./grid { Grid }

// Soaking through one layer takes as long as creeping this far along it.
const through_layer = 2.5

pub data Site {
  is_pinched: Bool,
  across: F32,     // How far a step into this pixel from the left or the right counts.
  down: F32,       // The same, from above or below.
  in_front: u32?,  // The pixels that touch this one in the bundle.
  behind: u32?,
}

// Dye is at a pixel, after going some distance.
pub data Arrival { pixel: u32, distance: F64 }

// The distances that are known so far, and the arrivals that the dye has yet to go on from.
type Search { distances: List<F64?>, waiting: Heap<Arrival> }

fn is_sooner(a: Arrival, b: Arrival) -> Bool { a.distance < b.distance }

// Returns each pixel's distance from the sources, or none if the dye never gets there.
pub fn distances(grid: Grid, sites: [Site], sources: [Arrival]) -> List<F64?> {
  require sites.size == grid.count()

  // Dye never enters pinched cloth.
  claim result.size == sites.size
  claim every pixel, site in sites {
    if site.is_pinched { result[pixel] is none }
  }

  var search = Search { distances: List.filled(sites.size, none), waiting: Heap() }
  for source in sources { search.offer(sites, source.pixel, source.distance) }
  while search.waiting.pop(is_sooner) is some(arrival) {
    if search.distances[arrival.pixel] == arrival.distance { search.go_on(grid, sites, arrival) }
  }

  search.distances
}

fn Search.go_on(edit self, grid: Grid, sites: [Site], from: Arrival) {
  (column, row) = (Int(from.pixel) % grid.columns, Int(from.pixel) / grid.columns)
  for y in max(row - 1, 0)..min(row + 2, grid.rows) {
    for x in max(column - 1, 0)..min(column + 2, grid.columns) {
      pixel = y * grid.columns + x
      across = F64(sites[pixel].across) * F64(x - column)
      down = F64(sites[pixel].down) * F64(y - row)
      @offer(sites, pixel, from.distance + (across * across + down * down).sqrt())
    }
  }

  site = sites[from.pixel]
  if site.in_front is some(pixel) { @offer(sites, pixel, from.distance + through_layer) }
  if site.behind is some(pixel) { @offer(sites, pixel, from.distance + through_layer) }
}

fn Search.offer(edit self, sites: [Site], pixel: Int, distance: F64) {
  if sites[pixel].is_pinched { return }
  if @distances[pixel] is some(known) and known <= distance { return }
  @distances[pixel] = distance
  @waiting.push(Arrival { pixel: u32(pixel), distance }, is_sooner)
}
