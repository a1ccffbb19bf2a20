// Evens out one dip's wet dye, by averaging it over a square of the opened cloth around each pixel.
part proofs/bleeding

import parallel
import ./grid { Grid, Span }
import ./shade { Dose }

// How far wet dye spreads, across and down, in millimeters.
pub type Bleed = F64 where 0.0 <= it <= 20.0, "has to be from 0 to 20 millimeters"

// Decimals aren't exact as floats. Without this, a bleed of just so many pixels could lose the
// last.
const rounding_room = 1.0 + 4.0 * F64.epsilon()

// Whether a bleed goes this many pixels, give or take a millionth of one, and not one more.
pub spec fn is_last_within(pixels: Size, bleed: Bleed, side: F64, count: Span) -> Bool {
  exact = bleed * F64(count) / side
  (if bleed == 0.0 { pixels == 0 })
    and F64(pixels) <= exact + 1e-6
    and (exact < F64(pixels + 1) or pixels == count - 1)
}

// How many pixels a bleed goes each way, along a side of the cloth that has `count` of them.
fn pixels_within(bleed: Bleed, side: F64, count: Span) -> Size {
  claim if 1.0 <= side <= 1e6 { is_last_within(result, bleed, side, count) }

  (bleed * F64(count) / side * rounding_room).floor().to_int_clamped(0, count - 1)
}

// A bleed, in whole pixels.
pub data Spread { across: Size, down: Size }

pub const no_spread = Spread { across: 0, down: 0 }

pub fn Spread.new(bleed: Bleed, grid: Grid) -> Spread {
  claim if grid.has_real_cloth() {
    is_last_within(result.across, bleed, grid.cloth.x, grid.columns)
      and is_last_within(result.down, bleed, grid.cloth.y, grid.rows)
  }

  Spread {
    across: pixels_within(bleed, grid.cloth.x, grid.columns),
    down: pixels_within(bleed, grid.cloth.y, grid.rows),
  }
}

// Whether `other` is in the square around a pixel.
pub spec fn is_in_square(grid: Grid, spread: Spread, pixel: Int, other: Int) -> Bool {
  (other % grid.columns - pixel % grid.columns).abs() <= spread.across
    and (other / grid.columns - pixel / grid.columns).abs() <= spread.down
}

// The sum of a row's doses, from column `left` up to `right`.
spec fn row_sum(doses: [Int], grid: Grid, row: Int, left: Int, right: Int) -> Int {
  decreases right - left

  if right <= left { return 0 }
  row_sum(doses, grid, row, left, right - 1) + (doses.get(row * grid.columns + right - 1) else 0)
}

// The same, for the rows from `top` up to `bottom`.
spec fn area_sum(doses: [Int], grid: Grid, top: Int, bottom: Int, left: Int, right: Int) -> Int {
  decreases bottom - top

  if bottom <= top { return 0 }
  area_sum(doses, grid, top, bottom - 1, left, right)
    + row_sum(doses, grid, bottom - 1, left, right)
}

// The average dose in the part of a pixel's square that's on the cloth, rounded up.
pub spec fn average(doses: [Int], grid: Grid, spread: Spread, pixel: Int) -> Int {
  opaque

  if not 0 <= pixel < grid.count() { return 0 }
  (column, row) = (pixel % grid.columns, pixel / grid.columns)
  (left, right) = (max(column - spread.across, 0), min(column + spread.across + 1, grid.columns))
  (top, bottom) = (max(row - spread.down, 0), min(row + spread.down + 1, grid.rows))
  area_sum(doses, grid, top, bottom, left, right).ceil_div((right - left) * (bottom - top))
}

// Returns the average dose in each pixel's square, rounded up so that no dyed pixel is left bare.
// A square's sum comes from its four corners, so a wide one takes no longer than a narrow one.
pub fn averages(doses: [Dose], grid: Grid, spread: Spread) -> List<Dose> {
  require doses.size == grid.count()

  claim result.size == grid.count()
  claim every pixel, dose in result { dose == average(doses, grid, spread, pixel) }

  sums = corner_sums(doses, grid)
  parallel.filled_by(grid.count(), pixel => average_at(sums, doses, grid, spread, pixel))
}

fn average_at(
  sums: [List<Int>],
  doses: [Dose],  // Only the proof reads these.
  grid: Grid,
  spread: Spread,
  pixel: Size,
) -> Dose {
  proved require pixel < grid.count(),
    every row, line in sums { are_corner_sums(line, doses, grid, row) }

  claim result == average(doses, grid, spread, pixel)

  (left, right) = around(pixel % grid.columns, spread.across, grid.columns)
  (top, bottom) = around(pixel / grid.columns, spread.down, grid.rows)
  proof corners_give_area(doses, grid, top, bottom, left, right)
  sum = (sums[bottom][right] - sums[bottom][left]) - (sums[top][right] - sums[top][left])
  prove sum == area_sum(doses, grid, top, bottom, left, right)
  sum.ceil_div((right - left) * (bottom - top))
}

// Returns where a square starts and ends, along a side that has `count` pixels.
fn around(middle: Size, spread: Size, count: Span) -> (Size, Size) {
  (max(middle - spread, 0), min(middle + spread + 1, count))
}

// Returns the sum of the doses above and to the left of each corner of a pixel, by row and column.
fn corner_sums(doses: [Dose], grid: Grid) -> List<List<Int>> {
  require doses.size == grid.count()

  claim result.size == grid.rows + 1
  claim every row, line in result { are_corner_sums(line, doses, grid, row) }

  var sums: List<List<Int>> = [List.filled(grid.columns + 1, 0)]
  for row in 0..grid.rows { sums.push(sums_below(sums[row], doses, grid, row)) }

  sums
}

spec fn are_corner_sums(line: [Int], doses: [Int], grid: Grid, row: Int) -> Bool {
  line.size == grid.columns + 1
    and every column, sum in line { sum == area_sum(doses, grid, 0, row, 0, column) }
}

// Returns the corner sums along the bottom of a row, from those along its top.
fn sums_below(above: [Int], doses: [Dose], grid: Grid, row: Size) -> List<Int> {
  proved require are_corner_sums(above, doses, grid, row)

  claim are_corner_sums(result, doses, grid, row + 1)

  var below = copy above, so_far = 0
  for column in 0..grid.columns {
    so_far += doses[row * grid.columns + column]
    below[column + 1] += so_far
  }

  below
}

// Without a bleed, a pixel's square is just that pixel.
pub proof fn alone_in_square(grid: Grid, pixel: Size) {
  claim every other in 0..grid.count() {
    is_in_square(grid, no_spread, pixel, other) == (other == pixel)
  }
}

// More dye in a pixel's square never gives it less.
pub proof fn more_gives_more(less: [Int], more: [Int], grid: Grid, spread: Spread, pixel: Size) {
  require pixel < grid.count(), less.size == grid.count(), more.size == grid.count()
  require every other in 0..grid.count() {
    if is_in_square(grid, spread, pixel, other) { less[other] <= more[other] }
  }

  claim average(less, grid, spread, pixel) <= average(more, grid, spread, pixel)

  (left, right) = around(pixel % grid.columns, spread.across, grid.columns)
  (top, bottom) = around(pixel / grid.columns, spread.down, grid.rows)
  prove every row in top..bottom {
    row_sum(less, grid, row, left, right) <= row_sum(more, grid, row, left, right)
  }

  quotient_grows(
    area_sum(less, grid, top, bottom, left, right),
    area_sum(more, grid, top, bottom, left, right),
    (right - left) * (bottom - top),
  )
}

// Even dye stays even, right up to the hems.
pub proof fn even_stays_even(doses: [Int], level: Int, grid: Grid, spread: Spread, pixel: Size) {
  require pixel < grid.count(), doses.size == grid.count(), every dose in doses { dose == level }

  claim average(doses, grid, spread, pixel) == level

  (left, right) = around(pixel % grid.columns, spread.across, grid.columns)
  (top, bottom) = around(pixel / grid.columns, spread.down, grid.rows)
  even_area(doses, level, grid, top, bottom, left, right)
}

// A pixel gets no more than the most that its square had, and no less than the least.
pub proof fn stays_within_square(doses: [Int], grid: Grid, spread: Spread, pixel: Size) {
  require pixel < grid.count(), doses.size == grid.count()

  claim any other in 0..grid.count() {
    is_in_square(grid, spread, pixel, other) and average(doses, grid, spread, pixel) <= doses[other]
  }

  claim any other in 0..grid.count() {
    is_in_square(grid, spread, pixel, other) and average(doses, grid, spread, pixel) >= doses[other]
  }

  // Otherwise, even dye that's one unit short of the average would still give as much as it.
  level = average(doses, grid, spread, pixel)
  (lower, higher) = (doses.map(_ => level - 1), doses.map(_ => level + 1))
  even_stays_even(lower, level - 1, grid, spread, pixel)
  even_stays_even(higher, level + 1, grid, spread, pixel)
  if every other in 0..grid.count() {
    if is_in_square(grid, spread, pixel, other) { doses[other] < level }
  } {
    more_gives_more(doses, lower, grid, spread, pixel)
  }

  if every other in 0..grid.count() {
    if is_in_square(grid, spread, pixel, other) { doses[other] > level }
  } {
    more_gives_more(higher, doses, grid, spread, pixel)
  }
}

// A dyed pixel keeps some of its dye.
pub proof fn some_dye_stays(doses: [Int], grid: Grid, spread: Spread, pixel: Size) {
  require pixel < grid.count(), doses.size == grid.count(), every dose in doses { dose >= 0 }

  claim average(doses, grid, spread, pixel) >= min(doses[pixel], 1)

  (left, right) = around(pixel % grid.columns, spread.across, grid.columns)
  (top, bottom) = around(pixel / grid.columns, spread.down, grid.rows)
  area_has_pixel(doses, grid, top, bottom, left, right, pixel)
}
