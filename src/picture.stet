// The opened cloth, as a picture. This file has all the code that runs. What the picture promises a
// dyer is in picture/promises.stet, and the terms that the claims use are in picture/terms.stet.
part picture/promises, picture/terms, proofs/picture

import parallel
import ./bleeding { Spread, is_in_square, no_spread }
import ./dip { Dip }
import ./grid { Grid }
import ./linen
import ./shade { Total }
import ./soaking { Patch }

pub fn ppm(dips: [Dip], grid: Grid, spread: Spread) -> List<u8> {
  claim result.size == header(grid).size + 3 * grid.count()
  claim if dyed(dips, grid, spread) returns samples { result == header(grid) + samples }

  // The total of what each dip would give fresh cloth gives the color.
  claim every at in 0..3 * grid.count() {
    is_color_of(sample(result, grid, at), total_from(dips, grid, spread, at / 3), grid, at)
  }

  concat(["P6\n{grid.columns} {grid.rows}\n255\n", dyed(dips, grid, spread)])
}

// Returns the red, green and blue of each pixel, row by row.
fn dyed(dips: [Dip], grid: Grid, spread: Spread = no_spread) -> List<u8> {
  claim result.size == 3 * grid.count()
  claim every at, byte in result {
    is_color_of(byte, total_from(dips, grid, spread, at / 3), grid, at)
  }

  claim every dip in dips { patches_in(dip, grid) returns _ }

  dye = totals(dips, grid, spread)
  lights = parallel.filled_by(grid.count(), pixel => light_at(grid, pixel))
  parallel.filled_by(3 * grid.count(), at => shade.color_byte(at, dye[at / 3], lights[at / 3]))
}

// Adds up each pixel's dye. Only one dip's patches are in memory at a time.
fn totals(dips: [Dip], grid: Grid, spread: Spread) -> List<Total> {
  claim result.size == grid.count()
  claim every pixel, total in result { total == total_from(dips, grid, spread, pixel) }
  claim every dip in dips { patches_in(dip, grid) returns _ }

  var sums = List<Total>.filled(grid.count(), 0)
  for dip in dips { add_dip(edit sums, dip, grid, spread) }

  sums
}

fn add_dip(edit sums: [Total], dip: Dip, grid: Grid, spread: Spread) {
  require sums.size == grid.count()

  claim every pixel, sum in sums {
    sum == (old sums)[pixel] + amount_from(dip, grid, spread, pixel)
  }

  claim patches_in(dip, grid) returns _

  patches = patches_in(dip, grid)

  // With no bleed, averaging would change nothing. Skipping it saves the usual run from filling
  // three more lists of the picture's size: the doses, their corner sums and their averages.
  if spread == no_spread {
    proof no_bleed_changes_nothing(dip, grid)
    sums.parallel_each((pixel, edit sum) => { sum += shade.dose(patches[pixel], dip.time) })
    return
  }

  doses = parallel.map(patches, patch => shade.dose(patch, dip.time))
  prove doses == doses_from(dip, grid)
  bled = bleeding.averages(doses, grid, spread)
  sums.parallel_each((pixel, edit sum) => {
    if not patches[pixel].is_pinched { sum += bled[pixel] }
  })
}

fn patches_in(dip: Dip, grid: Grid) -> List<Patch> { soaking.patches(dip.bundle(), grid) }

fn light_at(grid: Grid, pixel: Int) -> shade.Share {
  shade.light_of(F32(linen.slub(grid.spot(pixel))))
}
