// Finds how far dye has to creep to reach each pixel, by the easiest way: along the cloth, around
// its folds, and through the layers that touch. Distances are in millimeters of loose cloth.
part proofs/creep

import ./bands { Bands }
import ./grid { Grid }

// Soaking through one layer takes as long as creeping this far along it.
const through_layer = 2.5

pub data Site {
  is_pinched: Bool,
  across: F32,     // How far a step into this pixel from the left or the right counts.
  down: F32,       // The same, from above or below.
  in_front: u32?,  // The pixels that touch this one in the bundle.
  behind: u32?,
}

// Dye is at a pixel, after going some distance.
pub data Arrival { pixel: u32, distance: F64 }

// How far a step into this pixel counts, if it goes so many pixels right and down.
pub fn Site.stride(self, right: Int, down: Int) -> F64 {
  (x, y) = (F64(@across) * F64(right), F64(@down) * F64(down))
  (x * x + y * y).sqrt()
}

fn Site.names(self, pixel: u32) -> Bool { @in_front == pixel or @behind == pixel }

// Whether dye gets from one arrival to the next by a step along the cloth, or through to a layer
// that it touches.
pub spec fn is_step(grid: Grid, sites: [Site], from: Arrival, to: Arrival) -> Bool {
  (start, end) = (Int(from.pixel), Int(to.pixel))
  if start >= sites.size or end >= sites.size { return false }

  right = end % grid.columns - start % grid.columns
  down = end / grid.columns - start / grid.columns
  is_along = right.abs() <= 1
    and down.abs() <= 1
    and identical(to.distance, from.distance + sites[end].stride(right, down))
  is_through = (sites[start].names(to.pixel) or sites[end].names(from.pixel))
    and identical(to.distance, from.distance + 2.5)
  is_along or is_through
}

// Whether dye can make this arrival in at most so many steps from a source, with no pinched cloth
// on its way.
spec fn has_way_in(grid: Grid, sites: [Site], sources: [Arrival], to: Arrival, steps: Int) -> Bool {
  if to.pixel >= sites.size or sites[to.pixel].is_pinched { return false }
  if any source in sources { identical(source, to) } { return true }
  steps > 0 and any from: Arrival {
    is_step(grid, sites, from, to) and has_way_in(grid, sites, sources, from, steps - 1)
  }
}

spec data Steps { count: Int }

// The same, in any number of steps.
pub spec fn has_way(grid: Grid, sites: [Site], sources: [Arrival], to: Arrival) -> Bool {
  opaque
  any steps: Steps {
    steps.count >= 0 and has_way_in(grid, sites, sources, to, steps.count)
  }
}

// Two pixels touch if either names the other. Across a slanting fold they don't line up, so `to`
// may name `from` without being named by it, or by any pixel of that layer.
data Link { from: u32, to: u32 }

// Returns all such pairs, in the order of `from`.
fn unnamed_links(sites: [Site]) -> List<Link> {
  claim are_true_links(result, sites)

  var links = List<Link>()
  for pixel, site in sites {
    to = u32(pixel)
    if site.in_front is some(from) and not sites[from].names(to) { links.push(Link { from, to }) }
    if site.behind is some(from) and not sites[from].names(to) { links.push(Link { from, to }) }
  }

  links.sort_by_int(link => link.from)
  links
}

spec fn are_true_links(links: [Link], sites: [Site]) -> Bool {
  every link in links { link.to < sites.size and sites[link.to].names(link.from) }
}

type Search {
  distances: List<F64?>,  // Those that are known so far.
  waiting: Bands,         // The arrivals that the dye has yet to go on from.
  links: List<Link>,
  has_links: List<Bool>,  // For each pixel. Few have any, so this saves looking.
}

fn Search.new(grid: Grid, sites: [Site]) -> Search {
  links = unnamed_links(sites)
  var has_links = List.filled(sites.size, false)
  for link in links { has_links[link.from] = true }

  // Any order gives the same distances. With bands no wider than a step, few are found twice.
  waiting = Bands.new(min(min(grid.pitch().x, grid.pitch().y) / 3.0, through_layer))
  Search { distances: List.filled(sites.size, none), waiting, links, has_links }
}

spec fn Search.is_sound(self, grid: Grid, sites: [Site], sources: [Arrival]) -> Bool {
  @distances.size == sites.size
    and sites.size == grid.count()
    and are_true_links(@links, sites)
    and (every arrival: Arrival {
      if @waiting.has(arrival) { has_way(grid, sites, sources, arrival) }
    })
    and every pixel, known in @distances {
      if known is some(distance) {
        has_way(grid, sites, sources, Arrival { pixel: u32(pixel), distance })
      }
    }
}

// Whether each of these sources is pinched, or has dye by its own distance at the latest.
pub spec fn has_reached(distances: [F64?], sites: [Site], sources: [Arrival]) -> Bool {
  every source in sources {
    if sites.get(source.pixel) is some(site) and not site.is_pinched {
      source.pixel < distances.size
        and distances[source.pixel] is some(distance)
        and distance <= source.distance
    }
  }
}

// Returns each pixel's distance from the sources, or none if the dye never gets there.
pub fn distances(grid: Grid, sites: [Site], sources: [Arrival]) -> List<F64?> {
  require sites.size == grid.count()
  proved require every source in sources { source.distance >= 0.0 }

  // Dye never enters pinched cloth.
  claim result.size == sites.size
  claim every pixel, site in sites {
    if site.is_pinched { result[pixel] is none }
  }

  // Each distance is the length of an unpinched way from a source.
  claim every pixel, known in result {
    if known is some(distance) {
      has_way(grid, sites, sources, Arrival { pixel: u32(pixel), distance })
    }
  }

  // Dye does get in at every source that isn't pinched.
  claim has_reached(result, sites, sources)

  var search = Search.new(grid, sites)
  for at, source in sources {
    invariant has_reached(search.distances, sites, sources[..at])

    proof way_starts(grid, sites, sources, source)
    search.offer(sites, source.pixel, source.distance)
  }

  while search.waiting.take_nearest() is some(band) {
    // Every distance that's known or waiting has a way from a source.
    invariant search.is_sound(grid, sites, sources)

    for arrival in band {
      if search.distances[arrival.pixel] == arrival.distance {
        search.go_on(grid, sites, proof_only(sources), arrival)
      }
    }
  }

  search.distances
}

fn Search.go_on(
  edit self,
  grid: Grid,
  sites: [Site],
  sources: ProofOnly<List<Arrival>>,
  from: Arrival,
) {
  proved require @is_sound(grid, sites, sources), has_way(grid, sites, sources, from)
  proved require has_reached(@distances, sites, sources)

  claim @is_sound(grid, sites, sources) and has_reached(@distances, sites, sources)

  (column, row) = (Int(from.pixel) % grid.columns, Int(from.pixel) / grid.columns)
  for y in max(row - 1, 0)..min(row + 2, grid.rows) {
    invariant @is_sound(grid, sites, sources) and has_reached(@distances, sites, sources)

    for x in max(column - 1, 0)..min(column + 2, grid.columns) {
      pixel = y * grid.columns + x
      distance = from.distance + sites[pixel].stride(x - column, y - row)
      proof way_goes_on(grid, sites, sources, from, Arrival { pixel: u32(pixel), distance })
      @offer(sites, pixel, distance)
    }
  }

  site = sites[from.pixel]
  distance = from.distance + through_layer
  if site.in_front is some(pixel) {
    proof way_goes_on(grid, sites, sources, from, Arrival { pixel, distance })
    @offer(sites, pixel, distance)
  }

  if site.behind is some(pixel) {
    proof way_goes_on(grid, sites, sources, from, Arrival { pixel, distance })
    @offer(sites, pixel, distance)
  }

  if not @has_links[from.pixel] { return }
  for at in @links.partition_point(link => link.from < from.pixel)..@links.size {
    link = @links[at]
    if link.from != from.pixel { break }
    proof way_goes_on(grid, sites, sources, from, Arrival { pixel: link.to, distance })
    @offer(sites, link.to, distance)
  }
}

fn Search.offer(edit self, sites: [Site], pixel: Int, distance: F64) {
  if sites[pixel].is_pinched { return }

  // Unlike `known <= distance`, this can't let a NaN replace a distance.
  if @distances[pixel] is some(known) and not distance < known { return }
  @distances[pixel] = distance
  @waiting.add(Arrival { pixel: u32(pixel), distance })
}
