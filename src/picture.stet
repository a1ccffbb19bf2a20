// The opened cloth, as a picture, and the rules that its file keeps.
import ./exposure { Bundle }
import ./grid { Grid }
import ./linen
import ./shade { Dip }
import ./soaking

// Returns the red, green and blue of each pixel, row by row.
fn dyed(bundle: Bundle, grid: Grid, dip: Dip) -> List<u8> {
  shade.colors(soaking.patches(bundle, grid), dip)
}

pub fn ppm(bundle: Bundle, grid: Grid, dip: Dip) -> List<u8> {
  claim result.size == header(grid).size + 3 * grid.count()
  claim if dyed(bundle, grid, dip) returns samples { result == header(grid) + samples }

  concat(["P6\n{grid.columns} {grid.rows}\n255\n", dyed(bundle, grid, dip)])
}

spec fn header(grid: Grid) -> [u8] {
  "P6\n" + signed_decimal(grid.columns) + " " + signed_decimal(grid.rows) + "\n255\n"
}

// Reads a file as a viewer would. Sample `at` is the red, green or blue of pixel `at / 3`.
spec fn sample(file: [u8], grid: Grid, at: Int) -> Int {
  require 0 <= at < file.size - header(grid).size

  file[header(grid).size + at]
}

// What a sample is on linen that's never been dipped: off-white, and dimmer where threads are thin.
spec fn bare_linen(grid: Grid, at: Size) -> Int {
  claim [226, 222, 212][at % 3] <= result <= [243, 239, 228][at % 3]

  [243, 239, 228][at % 3] * shade.light_of(F32(linen.slub(grid.spot(at / 3)))) / 1024
}

// Dipping for longer never raises the red, green or blue of any pixel.
pub proof fn longer_is_never_paler(bundle: Bundle, grid: Grid, brief: Dip, long: Dip) {
  require brief <= long

  claim if ppm(bundle, grid, brief) returns first and ppm(bundle, grid, long) returns second {
    every at in 0..3 * grid.count() { sample(second, grid, at) <= sample(first, grid, at) }
  }

  patches = soaking.patches(bundle, grid)
  prove every at in 0..3 * patches.size {
    shade.color_byte(patches, at, long) <= shade.color_byte(patches, at, brief)
  } by {
    shade.longer_is_never_paler(patches, at, brief, long)
  }
}

// However long the dip, a fully clamped pixel is bare linen. After no dip, every pixel is.
pub proof fn clamped_stays_undyed(bundle: Bundle, grid: Grid, dip: Dip) {
  claim if ppm(bundle, grid, dip) returns file {
    every at in 0..3 * grid.count() {
      if dip == 0s or soaking.is_fully_clamped(bundle, grid.spot(at / 3)) {
        sample(file, grid, at) == bare_linen(grid, at)
      }
    }
  }
}

// A pixel that isn't bare linen has an unpinched way back to an open face or edge, which is short
// enough for the dye to have come in the time.
pub proof fn dye_comes_from_the_vat(bundle: Bundle, grid: Grid, dip: Dip) {
  claim if ppm(bundle, grid, dip) returns file {
    every at in 0..3 * grid.count() {
      if sample(file, grid, at) != bare_linen(grid, at) {
        any distance: F64 {
          soaking.has_way_from_vat(bundle, grid, u32(at / 3), distance)
            and shade.is_in_reach(distance, dip)
        }
      }
    }
  }
}

// An open face that's clear of any pinch is dyed within a second, and deep blue in ten minutes.
pub proof fn open_face_takes_dye(bundle: Bundle, grid: Grid, dip: Dip, at: Size) {
  require at < 3 * grid.count(), soaking.is_open_and_loose(bundle, grid.spot(at / 3))

  claim if ppm(bundle, grid, dip) returns file {
    (dip < 1s or sample(file, grid, at) < bare_linen(grid, at))
      and (dip < 10m or sample(file, grid, at) <= [32, 56, 107][at % 3])
  }

  shade.surface_takes_dye(soaking.patches(bundle, grid), at, dip)
}

// A pixel is at its darkest on an open face. No way of folding it inside, or of clamping it, gives
// the same pixel more dye in the same time.
pub proof fn inside_is_never_darker(
  outside: Bundle,
  inside: Bundle,
  grid: Grid,
  dip: Dip,
  at: Size,
) {
  require at < 3 * grid.count(), soaking.is_open_and_loose(outside, grid.spot(at / 3))

  claim if ppm(outside, grid, dip) returns first and ppm(inside, grid, dip) returns second {
    sample(first, grid, at) <= sample(second, grid, at)
  }

  shade.farther_is_never_darker(
    soaking.patches(outside, grid),
    soaking.patches(inside, grid),
    at,
    dip,
  )
}
