// The terms that the picture's claims and promises are written in. A pixel's *dose* is what one dip
// gives it, its *amount* is what it has once that dip has bled, and its *total* is over all the
// dips.
part of picture

// The dye that one dip gives a pixel of fresh cloth, before it bleeds.
spec fn dose_from(dip: Dip, grid: Grid, pixel: Int) -> Int {
  opaque

  claim result >= 0

  if not (patches_in(dip, grid) returns _) { return 0 }
  patch = patches_in(dip, grid).get(pixel) else return 0
  shade.dose(patch, dip.time)
}

spec fn doses_from(dip: Dip, grid: Grid) -> [Int] {
  opaque

  claim result.size == grid.count()
  claim every pixel, dose in result { dose == dose_from(dip, grid, pixel) }

  range_list(0, grid.count()).map(pixel => dose_from(dip, grid, pixel))
}

spec fn pinches(dip: Dip, grid: Grid, pixel: Int) -> Bool {
  patches_in(dip, grid) returns _
    and patches_in(dip, grid).get(pixel) is some(patch)
    and patch.is_pinched
}

// What a pixel has from one dip once that has bled. None of it bleeds into pinched cloth.
spec fn amount_from(dip: Dip, grid: Grid, spread: Spread, pixel: Int) -> Int {
  opaque

  claim result >= 0

  if not 0 <= pixel < grid.count() or pinches(dip, grid, pixel) { return 0 }
  proof bleeding.some_dye_stays(doses_from(dip, grid), grid, spread, pixel)
  bleeding.average(doses_from(dip, grid), grid, spread, pixel)
}

spec fn total_from(dips: [Dip], grid: Grid, spread: Spread, pixel: Int) -> Int {
  dips.sum(dip => amount_from(dip, grid, spread, pixel))
}

spec fn is_color_of(byte: Int, total: Int, grid: Grid, at: Size) -> Bool {
  0 <= total <= 1 << 62 and byte == shade.color_byte(at, total, light_at(grid, at / 3))
}

spec fn header(grid: Grid) -> [u8] {
  "P6\n" + signed_decimal(grid.columns) + " " + signed_decimal(grid.rows) + "\n255\n"
}

// Reads a file as a viewer would. Sample `at` is the red, green or blue of pixel `at / 3`.
spec fn sample(file: [u8], grid: Grid, at: Int) -> Int {
  require 0 <= at < file.size - header(grid).size

  file[header(grid).size + at]
}

// What a sample is on linen that's never been dipped: off-white, and dimmer where threads are thin.
spec fn bare_linen(grid: Grid, at: Size) -> Int {
  claim [226, 222, 212][at % 3] <= result <= [243, 239, 228][at % 3]

  [243, 239, 228][at % 3] * light_at(grid, at / 3) / 1024
}

// Whether a dip takes no time, or has a pixel fully clamped.
spec fn keeps_dry(dip: Dip, grid: Grid, pixel: Int) -> Bool {
  dip.time == 0s or soaking.is_fully_clamped(dip.bundle(), grid.spot(pixel))
}

// Whether a dip's own bundle has an unpinched way from an open face or edge to a pixel, which is
// short enough for the dye to come in that dip's own time.
spec fn reaches(dip: Dip, grid: Grid, pixel: u32) -> Bool {
  any distance: F64 {
    soaking.has_way_from_vat(dip.bundle(), grid, pixel, distance)
      and shade.is_in_reach(distance, dip.time)
  }
}

spec fn reaches_square(dip: Dip, grid: Grid, spread: Spread, pixel: Int) -> Bool {
  any other in 0..grid.count() {
    is_in_square(grid, spread, pixel, other) and reaches(dip, grid, u32(other))
  }
}

// Whether all of a pixel's square is on an open face, and clear of any pinch.
spec fn is_open_square(dip: Dip, grid: Grid, spread: Spread, pixel: Int) -> Bool {
  every other in 0..grid.count() {
    if is_in_square(grid, spread, pixel, other) {
      soaking.is_open_and_loose(dip.bundle(), grid.spot(other))
    }
  }
}
