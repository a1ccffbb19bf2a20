// The lemma that shows an inlet to be at an open edge.
part of exposure

proof fn open_edge_found(bundle: Bundle, layer: Size, edge: Edge, share: F64, spot: Point) {
  require layer < bundle.edges.size, any own in bundle.edges[layer] { identical(own, edge) }
  require 0.0 <= share <= 1.0, bundle.is_edge_open(layer, edge, edge.at(share))
  require identical(
    spot,
    bundle.stack.layers[layer].placement.to_cloth(edge.at(share) - edge.line.normal * tolerance),
  )

  claim bundle.is_at_open_edge(layer, spot)
}
