// Finds the facet that a spot belongs to, without asking each of a bolt's thousands.
import ./geometry { Bounds, Line, Point, point }
import ./grid { Grid }
import ./stack { Plot, Stack }

// With about this many, most cells have only one or two facets in them.
const cells_per_facet = 16

// Divides the opened cloth into cells, and lists the layers that reach into each.
pub type Atlas { cells: Grid, layers: List<List<Size>>, plots: List<Plot> }

pub spec fn Atlas.is_of(self, stack: Stack) -> Bool {
  @plots.size == stack.layers.size and every layer, plot in @plots {
    every spot: Point {
      if plot.has(spot) { stack.layers[layer].owns(spot) }
    }
  }
}

pub fn Atlas.new(stack: Stack) -> Atlas {
  claim result.is_of(stack)

  shape = max(stack.cloth.x, stack.cloth.y) / min(stack.cloth.x, stack.cloth.y)
  along = (F64(cells_per_facet * stack.layers.size) * shape).sqrt()
  cells = Grid.new(stack.cloth, along.to_int_clamped(1, 65_535))
  var layers = List.filled(cells.count(), List<Size>())
  for layer, facet in stack.layers {
    for cell in cells_under(cells, facet.outline_on_cloth()) { layers[cell].push(layer) }
  }

  Atlas { cells, layers, plots: stack.layers.map(facet => facet.plot()) }
}

// This goes row by row, since the box around a long, slanting facet takes in most of the cloth.
fn cells_under(cells: Grid, outline: [Point]) -> List<Int> {
  box = Bounds.loosely_around(outline)
  var under = List<Int>()
  for row in cells.row(box.low)..=cells.row(box.high) {
    below = Line { origin: point(0, F64(row) * cells.pitch().y), normal: point(0, 1) }
    above = Line { origin: point(0, F64(row + 1) * cells.pitch().y), normal: point(0, -1) }
    part = above.clip(below.clip(outline))
    if part.is_empty() { continue }

    Bounds { low, high } = Bounds.loosely_around(part)
    for column in cells.column(low)..=cells.column(high) {
      under.push(row * cells.columns + column)
    }
  }

  under
}

// An outline may be out by `tolerance`, so a spot at a facet's rim may need the full search.
pub fn Atlas.layer_of(self, stack: Stack, spot: Point) -> Size {
  proved require @is_of(stack)

  claim result == stack.layer_of(spot)

  for layer in @layers[@cells.pixel(spot)] {
    if @plots[layer].has(spot) { return layer }
  }

  stack.layer_of(spot)
}
