// The opened cloth, as a picture.
import ./exposure { Bundle }
import ./grid { Grid }
import ./shade { Dip }
import ./soaking

// Returns the red, green and blue of each pixel, row by row.
pub fn dyed(bundle: Bundle, grid: Grid, dip: Dip) -> List<u8> {
  shade.colors(soaking.patches(bundle, grid), dip)
}

// Dipping for longer never raises the red, green or blue of any pixel.
pub proof fn longer_is_never_paler(bundle: Bundle, grid: Grid, brief: Dip, long: Dip) {
  require brief <= long

  claim if dyed(bundle, grid, brief) returns first and dyed(bundle, grid, long) returns second {
    every at in 0..3 * grid.count() { second[at] <= first[at] }
  }

  patches = soaking.patches(bundle, grid)
  prove every at in 0..3 * patches.size {
    shade.color_byte(patches, at, long) <= shade.color_byte(patches, at, brief)
  } by {
    shade.longer_is_never_paler(patches, at, brief, long)
  }
}

// However long the dip, a fully clamped pixel has the color that it had before it.
pub proof fn clamped_stays_undyed(bundle: Bundle, grid: Grid, dip: Dip) {
  claim if dyed(bundle, grid, 0s) returns before and dyed(bundle, grid, dip) returns after {
    every at in 0..3 * grid.count() {
      if soaking.is_fully_clamped(bundle, grid.spot(at / 3)) { after[at] == before[at] }
    }
  }
}

pub fn ppm(bundle: Bundle, grid: Grid, dip: Dip) -> List<u8> {
  concat(["P6\n{grid.columns} {grid.rows}\n255\n", dyed(bundle, grid, dip)])
}
