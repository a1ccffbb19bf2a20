// The lemma that shows the dye's ways to start at the vat.
part of soaking

proof fn ways_are_from_vat(bundle: Bundle, grid: Grid, sites: List<Site>, sources: List<Arrival>) {
  require sites.size == grid.count(), sources.size <= 1 << 48
  require every at, site in sites { is_true_to(bundle, grid, grid.spot(at), site) }
  require every source in sources { is_from_vat(bundle, grid, source) }

  claim every to: Arrival {
    if creep.has_way(grid, sites, sources, to) {
      has_way_from_vat(bundle, grid, to.pixel, to.distance)
    }
  }
}
