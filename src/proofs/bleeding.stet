// The facts about sums that bleeding's rules rest on.
part of bleeding

proof fn quotient_grows(less: Int, more: Int, count: Int) {
  require less <= more, count > 0

  claim less.ceil_div(count) <= more.ceil_div(count)
}

proof fn corners_give_area(doses: [Int], grid: Grid, top: Int, bottom: Int, left: Int, right: Int) {
  require 0 <= top <= bottom, 0 <= left <= right
  decreases bottom

  claim area_sum(doses, grid, top, bottom, left, right)
    == area_sum(doses, grid, 0, bottom, 0, right)
      - area_sum(doses, grid, 0, bottom, 0, left)
      - area_sum(doses, grid, 0, top, 0, right)
      + area_sum(doses, grid, 0, top, 0, left)

  if top < bottom {
    corners_give_area(doses, grid, top, bottom - 1, left, right)
    row_splits(doses, grid, bottom - 1, left, right)
  }
}

proof fn row_splits(doses: [Int], grid: Grid, row: Int, left: Int, right: Int) {
  require 0 <= left <= right

  claim row_sum(doses, grid, row, left, right)
    == row_sum(doses, grid, row, 0, right) - row_sum(doses, grid, row, 0, left)
}

proof fn even_row(doses: [Int], level: Int, grid: Grid, row: Int, left: Int, right: Int) {
  require doses.size == grid.count(), every dose in doses { dose == level }
  require 0 <= row < grid.rows, 0 <= left <= right <= grid.columns

  claim row_sum(doses, grid, row, left, right) == level * (right - left)
}

proof fn even_area(
  doses: [Int],
  level: Int,
  grid: Grid,
  top: Int,
  bottom: Int,
  left: Int,
  right: Int,
) {
  require doses.size == grid.count(), every dose in doses { dose == level }
  require 0 <= top <= bottom <= grid.rows, 0 <= left <= right <= grid.columns
  decreases bottom

  claim area_sum(doses, grid, top, bottom, left, right) == level * (right - left) * (bottom - top)

  if top < bottom {
    even_area(doses, level, grid, top, bottom - 1, left, right)
    even_row(doses, level, grid, bottom - 1, left, right)
  }
}

proof fn area_has_pixel(
  doses: [Int],
  grid: Grid,
  top: Int,
  bottom: Int,
  left: Int,
  right: Int,
  pixel: Size,
) {
  require pixel < doses.size,
    every dose in doses { dose >= 0 },
    left <= pixel % grid.columns < right
  decreases bottom - top

  claim area_sum(doses, grid, top, bottom, left, right)
    >= if top <= pixel / grid.columns < bottom { doses[pixel] } else { 0 }

  if top < bottom {
    area_has_pixel(doses, grid, top, bottom - 1, left, right, pixel)
  }
}
