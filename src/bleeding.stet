// Evens out one dip's wet dye, by averaging it over a square of the opened cloth around each pixel.
import parallel
import ./grid { Grid, Span }
import ./shade { Dose }

// How far wet dye spreads, across and down, in millimeters.
pub type Bleed = F64 where 0.0 <= it <= 20.0, "has to be from 0 to 20 millimeters"

// Decimals aren't exact as floats. Without this, a bleed of just so many pixels could lose the
// last.
const rounding_room = 1.0 + 4.0 * F64.epsilon()

// How many pixels a bleed goes each way, along a side of the cloth that has `count` of them.
fn pixels_within(bleed: Bleed, side: F64, count: Span) -> Size {
  (bleed * F64(count) / side * rounding_room).floor().to_int_clamped(0, count - 1)
}

// A bleed, in whole pixels.
pub data Spread { across: Size, down: Size }

pub const no_spread = Spread { across: 0, down: 0 }

pub fn Spread.new(bleed: Bleed, grid: Grid) -> Spread {
  Spread {
    across: pixels_within(bleed, grid.cloth.x, grid.columns),
    down: pixels_within(bleed, grid.cloth.y, grid.rows),
  }
}

// Returns the average dose in each pixel's square, rounded up so that no dyed pixel is left bare.
// A square's sum comes from its four corners, so a wide one takes no longer than a narrow one.
pub fn averages(doses: [Dose], grid: Grid, spread: Spread) -> List<Dose> {
  require doses.size == grid.count()

  sums = corner_sums(doses, grid)
  parallel.filled_by(grid.count(), pixel => {
    (left, right) = around(pixel % grid.columns, spread.across, grid.columns)
    (top, bottom) = around(pixel / grid.columns, spread.down, grid.rows)
    sum = (sums[bottom][right] - sums[bottom][left]) - (sums[top][right] - sums[top][left])
    sum.ceil_div((right - left) * (bottom - top))
  })
}

// Returns where a square starts and ends, along a side that has `count` pixels.
fn around(middle: Size, spread: Size, count: Span) -> (Size, Size) {
  (max(middle - spread, 0), min(middle + spread + 1, count))
}

// Returns the sum of the doses above and to the left of each corner of a pixel, by row and column.
fn corner_sums(doses: [Dose], grid: Grid) -> List<List<Int>> {
  require doses.size == grid.count()

  var sums: List<List<Int>> = [List.filled(grid.columns + 1, 0)]
  for row in 0..grid.rows {
    sums.push(sums_below(sums[row], doses[row * grid.columns..(row + 1) * grid.columns]))
  }

  sums
}

// Returns the corner sums along the bottom of a row, from those along its top.
fn sums_below(above: [Int], row: [Dose]) -> List<Int> {
  require above.size == row.size + 1

  var below = copy above, so_far = 0
  for column, dose in row {
    so_far += dose
    below[column + 1] += so_far
  }

  below
}
