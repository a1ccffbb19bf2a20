// The opened cloth, as a picture, and the rules that its file keeps.
import parallel
import ./bath { Bath }
import ./grid { Grid }
import ./linen
import ./shade { Total }
import ./soaking

// The dye that one dip gives a pixel of fresh cloth.
spec fn dose_from(bath: Bath, grid: Grid, pixel: Int) -> Int {
  shade.dose(soaking.patches(bath.bundle(), grid)[pixel], bath.time)
}

// Adds up each pixel's dye. Only one dip's patches are in memory at a time.
fn totals(baths: [Bath], grid: Grid) -> List<Total> {
  claim result.size == grid.count()
  claim every pixel, total in result { total == baths.sum(bath => dose_from(bath, grid, pixel)) }

  var sums = List<Total>.filled(grid.count(), 0)
  for bath in baths {
    patches = soaking.patches(bath.bundle(), grid)
    sums.parallel_each((pixel, edit sum) => { sum += shade.dose(patches[pixel], bath.time) })
  }

  sums
}

fn light_at(grid: Grid, pixel: Int) -> shade.Share {
  shade.light_of(F32(linen.slub(grid.spot(pixel))))
}

// Returns the red, green and blue of each pixel, row by row.
fn dyed(baths: [Bath], grid: Grid) -> List<u8> {
  dye = totals(baths, grid)
  lights = parallel.filled_by(grid.count(), pixel => light_at(grid, pixel))
  parallel.filled_by(3 * grid.count(), at => shade.color_byte(at, dye[at / 3], lights[at / 3]))
}

pub fn ppm(baths: [Bath], grid: Grid) -> List<u8> {
  claim result.size == header(grid).size + 3 * grid.count()
  claim if dyed(baths, grid) returns samples { result == header(grid) + samples }

  concat(["P6\n{grid.columns} {grid.rows}\n255\n", dyed(baths, grid)])
}

spec fn header(grid: Grid) -> [u8] {
  "P6\n" + signed_decimal(grid.columns) + " " + signed_decimal(grid.rows) + "\n255\n"
}

// Reads a file as a viewer would. Sample `at` is the red, green or blue of pixel `at / 3`.
spec fn sample(file: [u8], grid: Grid, at: Int) -> Int {
  require 0 <= at < file.size - header(grid).size

  file[header(grid).size + at]
}

// What a sample is on linen that's never been dipped: off-white, and dimmer where threads are thin.
spec fn bare_linen(grid: Grid, at: Size) -> Int {
  claim [226, 222, 212][at % 3] <= result <= [243, 239, 228][at % 3]

  [243, 239, 228][at % 3] * light_at(grid, at / 3) / 1024
}

// Lengthening any of the dips never raises the red, green or blue of any pixel.
pub proof fn longer_is_never_paler(brief: [Bath], long: [Bath], grid: Grid, at: Size) {
  require at < 3 * grid.count(), long.size == brief.size
  require every dip, bath in brief {
    identical(long[dip], Bath { ..bath, time: long[dip].time }) and bath.time <= long[dip].time
  }

  claim if ppm(brief, grid) returns first and ppm(long, grid) returns second {
    sample(second, grid, at) <= sample(first, grid, at)
  }
}

// Whether a dip takes no time, or has a pixel fully clamped.
spec fn keeps_dry(bath: Bath, grid: Grid, pixel: Int) -> Bool {
  bath.time == 0s or soaking.is_fully_clamped(bath.bundle(), grid.spot(pixel))
}

// However long the dips, a pixel that's fully clamped in all of them is bare linen.
pub proof fn clamped_stays_undyed(baths: [Bath], grid: Grid, at: Size) {
  require at < 3 * grid.count(), every bath in baths { keeps_dry(bath, grid, at / 3) }

  claim if ppm(baths, grid) returns file { sample(file, grid, at) == bare_linen(grid, at) }
}

// Whether a dip's own bundle has an unpinched way from an open face or edge to a pixel, which is
// short enough for the dye to come in that dip's own time.
spec fn reaches(bath: Bath, grid: Grid, pixel: u32) -> Bool {
  any distance: F64 {
    soaking.has_way_from_vat(bath.bundle(), grid, pixel, distance)
      and shade.is_in_reach(distance, bath.time)
  }
}

// A pixel that isn't bare linen was reached by one of the dips.
pub proof fn dye_comes_from_the_vat(baths: [Bath], grid: Grid, at: Size) {
  require at < 3 * grid.count()

  claim if ppm(baths, grid) returns file and sample(file, grid, at) != bare_linen(grid, at) {
    any bath in baths { reaches(bath, grid, u32(at / 3)) }
  }
}

// In any dip, an open face that's clear of any pinch is dyed within a second, and deep blue in ten
// minutes.
pub proof fn open_face_takes_dye(baths: [Bath], dip: Size, grid: Grid, at: Size) {
  require at < 3 * grid.count(), dip < baths.size
  require soaking.is_open_and_loose(baths[dip].bundle(), grid.spot(at / 3))

  claim if ppm(baths, grid) returns file {
    (baths[dip].time < 1s or sample(file, grid, at) < bare_linen(grid, at))
      and (baths[dip].time < 10m or sample(file, grid, at) <= [32, 56, 107][at % 3])
  }
}

// A pixel is at its darkest on an open face. No way of folding it inside, or of clamping it, in any
// of the dips, gives the same pixel more dye in the same times.
pub proof fn inside_is_never_darker(outside: [Bath], inside: [Bath], grid: Grid, at: Size) {
  require at < 3 * grid.count(), inside.size == outside.size
  require every dip, bath in outside {
    identical(inside[dip], bath)
      or (inside[dip].time == bath.time
        and soaking.is_open_and_loose(bath.bundle(), grid.spot(at / 3)))
  }

  claim if ppm(outside, grid) returns first and ppm(inside, grid) returns second {
    sample(first, grid, at) <= sample(second, grid, at)
  }
}
