// The lemmas that build up a way for the dye, a step at a time.
part of creep

proof fn way_starts(grid: Grid, sites: [Site], sources: [Arrival], to: Arrival) {
  require any source in sources { identical(source, to) }

  claim if to.pixel < sites.size and not sites[to.pixel].is_pinched {
    has_way(grid, sites, sources, to)
  }
}

proof fn way_goes_on(grid: Grid, sites: [Site], sources: [Arrival], from: Arrival, to: Arrival) {
  require has_way(grid, sites, sources, from)

  claim if is_step(grid, sites, from, to) and not sites[to.pixel].is_pinched {
    has_way(grid, sites, sources, to)
  }

  if is_step(grid, sites, from, to) and not sites[to.pixel].is_pinched {
    prove every steps: Steps {
      if steps.count >= 0 and has_way_in(grid, sites, sources, from, steps.count) {
        has_way(grid, sites, sources, to)
      }
    } by {
      way_found(grid, sites, sources, to, Steps { count: steps.count + 1 })
    }
  }
}

proof fn way_found(grid: Grid, sites: [Site], sources: [Arrival], to: Arrival, steps: Steps) {
  require steps.count >= 0, has_way_in(grid, sites, sources, to, steps.count)

  claim has_way(grid, sites, sources, to)
}
