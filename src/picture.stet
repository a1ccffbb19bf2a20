// The opened cloth, as a picture.
import ./exposure { Bundle }
import ./grid { Grid }
import ./shade { Dip }
import ./soaking

// Returns the red, green and blue of each pixel, row by row.
pub fn dyed(bundle: Bundle, grid: Grid, dip: Dip) -> List<u8> {
  shade.colors(soaking.patches(bundle, grid), dip)
}

pub fn ppm(bundle: Bundle, grid: Grid, dip: Dip) -> List<u8> {
  concat(["P6\n{grid.columns} {grid.rows}\n255\n", dyed(bundle, grid, dip)])
}
