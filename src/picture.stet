// The opened cloth, as a picture, and the rules that its file keeps.
import parallel
import ./bleeding { Spread, is_in_square, no_spread }
import ./dip { Dip }
import ./grid { Grid }
import ./linen
import ./shade { Total }
import ./soaking { Patch }

fn patches_in(dip: Dip, grid: Grid) -> List<Patch> { soaking.patches(dip.bundle(), grid) }

// The dye that one dip gives a pixel of fresh cloth, before it bleeds.
spec fn dose_from(dip: Dip, grid: Grid, pixel: Int) -> Int {
  opaque

  claim result >= 0

  if not (patches_in(dip, grid) returns _) { return 0 }
  patch = patches_in(dip, grid).get(pixel) else return 0
  shade.dose(patch, dip.time)
}

spec fn doses_from(dip: Dip, grid: Grid) -> [Int] {
  opaque

  claim result.size == grid.count()
  claim every pixel, dose in result { dose == dose_from(dip, grid, pixel) }

  range_list(0, grid.count()).map(pixel => dose_from(dip, grid, pixel))
}

spec fn pinches(dip: Dip, grid: Grid, pixel: Int) -> Bool {
  patches_in(dip, grid) returns _
    and patches_in(dip, grid).get(pixel) is some(patch)
    and patch.is_pinched
}

// What a pixel has from one dip once that has bled. None of it bleeds into pinched cloth.
spec fn amount_from(dip: Dip, grid: Grid, spread: Spread, pixel: Int) -> Int {
  opaque

  claim result >= 0

  if not 0 <= pixel < grid.count() or pinches(dip, grid, pixel) { return 0 }
  proof bleeding.some_dye_stays(doses_from(dip, grid), grid, spread, pixel)
  bleeding.average(doses_from(dip, grid), grid, spread, pixel)
}

spec fn total_from(dips: [Dip], grid: Grid, spread: Spread, pixel: Int) -> Int {
  dips.sum(dip => amount_from(dip, grid, spread, pixel))
}

// Adds up each pixel's dye. Only one dip's patches are in memory at a time.
fn totals(dips: [Dip], grid: Grid, spread: Spread) -> List<Total> {
  claim result.size == grid.count()
  claim every pixel, total in result { total == total_from(dips, grid, spread, pixel) }
  claim every dip in dips { patches_in(dip, grid) returns _ }

  var sums = List<Total>.filled(grid.count(), 0)
  for dip in dips { add_dip(edit sums, dip, grid, spread) }

  sums
}

fn add_dip(edit sums: [Total], dip: Dip, grid: Grid, spread: Spread) {
  require sums.size == grid.count()

  claim every pixel, sum in sums {
    sum == (old sums)[pixel] + amount_from(dip, grid, spread, pixel)
  }

  claim patches_in(dip, grid) returns _

  patches = patches_in(dip, grid)
  if spread == no_spread {
    proof no_bleed_changes_nothing(dip, grid)
    sums.parallel_each((pixel, edit sum) => { sum += shade.dose(patches[pixel], dip.time) })
    return
  }

  doses = parallel.map(patches, patch => shade.dose(patch, dip.time))
  prove doses == doses_from(dip, grid)
  bled = bleeding.averages(doses, grid, spread)
  sums.parallel_each((pixel, edit sum) => {
    if not patches[pixel].is_pinched { sum += bled[pixel] }
  })
}

fn light_at(grid: Grid, pixel: Int) -> shade.Share {
  shade.light_of(F32(linen.slub(grid.spot(pixel))))
}

spec fn is_color_of(byte: Int, total: Int, grid: Grid, at: Size) -> Bool {
  0 <= total <= 1 << 62 and byte == shade.color_byte(at, total, light_at(grid, at / 3))
}

// Returns the red, green and blue of each pixel, row by row.
fn dyed(dips: [Dip], grid: Grid, spread: Spread = no_spread) -> List<u8> {
  claim result.size == 3 * grid.count()
  claim every at, byte in result {
    is_color_of(byte, total_from(dips, grid, spread, at / 3), grid, at)
  }

  claim every dip in dips { patches_in(dip, grid) returns _ }

  dye = totals(dips, grid, spread)
  lights = parallel.filled_by(grid.count(), pixel => light_at(grid, pixel))
  parallel.filled_by(3 * grid.count(), at => shade.color_byte(at, dye[at / 3], lights[at / 3]))
}

pub fn ppm(dips: [Dip], grid: Grid, spread: Spread) -> List<u8> {
  claim result.size == header(grid).size + 3 * grid.count()
  claim if dyed(dips, grid, spread) returns samples { result == header(grid) + samples }

  // The total of what each dip would give fresh cloth gives the color.
  claim every at in 0..3 * grid.count() {
    is_color_of(sample(result, grid, at), total_from(dips, grid, spread, at / 3), grid, at)
  }

  concat(["P6\n{grid.columns} {grid.rows}\n255\n", dyed(dips, grid, spread)])
}

spec fn header(grid: Grid) -> [u8] {
  "P6\n" + signed_decimal(grid.columns) + " " + signed_decimal(grid.rows) + "\n255\n"
}

// Reads a file as a viewer would. Sample `at` is the red, green or blue of pixel `at / 3`.
spec fn sample(file: [u8], grid: Grid, at: Int) -> Int {
  require 0 <= at < file.size - header(grid).size

  file[header(grid).size + at]
}

// What a sample is on linen that's never been dipped: off-white, and dimmer where threads are thin.
spec fn bare_linen(grid: Grid, at: Size) -> Int {
  claim [226, 222, 212][at % 3] <= result <= [243, 239, 228][at % 3]

  [243, 239, 228][at % 3] * light_at(grid, at / 3) / 1024
}

// Without a bleed, each pixel keeps just its own dose.
pub proof fn no_bleed_changes_nothing(dip: Dip, grid: Grid) {
  claim every pixel in 0..grid.count() {
    amount_from(dip, grid, no_spread, pixel) == dose_from(dip, grid, pixel)
  } by {
    bleeding.stays_within_square(doses_from(dip, grid), grid, no_spread, pixel)
    prove if pinches(dip, grid, pixel) { dose_from(dip, grid, pixel) == 0 }
  }
}

// A pixel gets no more from a dip than the most that its square had. So it gets none from beyond.
pub proof fn bleeding_stays_near(dip: Dip, grid: Grid, spread: Spread, pixel: Size) {
  require pixel < grid.count()

  claim any other in 0..grid.count() {
    is_in_square(grid, spread, pixel, other)
      and amount_from(dip, grid, spread, pixel) <= dose_from(dip, grid, other)
  }

  bleeding.stays_within_square(doses_from(dip, grid), grid, spread, pixel)
}

// Lengthening any of the dips never raises the red, green or blue of any pixel.
pub proof fn longer_is_never_paler(
  brief: [Dip],
  long: [Dip],
  grid: Grid,
  spread: Spread,
  at: Size,
) {
  require at < 3 * grid.count(), long.size == brief.size
  require every index, dip in brief {
    identical(long[index], Dip { ..dip, time: long[index].time }) and dip.time <= long[index].time
  }

  claim if ppm(brief, grid, spread) returns first and ppm(long, grid, spread) returns second {
    sample(second, grid, at) <= sample(first, grid, at)
  }

  prove every index in 0..brief.size {
    amount_from(brief[index], grid, spread, at / 3)
      <= amount_from(long[index], grid, spread, at / 3)
  } by {
    longer_bleeds_more(brief[index], long[index], grid, spread, at / 3)
  }

  more_is_never_paler(brief, long, grid, spread, at)
}

// Whether a dip takes no time, or has a pixel fully clamped.
spec fn keeps_dry(dip: Dip, grid: Grid, pixel: Int) -> Bool {
  dip.time == 0s or soaking.is_fully_clamped(dip.bundle(), grid.spot(pixel))
}

// However long the dips, a pixel that's fully clamped in all of them is bare linen.
pub proof fn clamped_stays_undyed(dips: [Dip], grid: Grid, spread: Spread, at: Size) {
  require at < 3 * grid.count(), every dip in dips { keeps_dry(dip, grid, at / 3) }

  claim if ppm(dips, grid, spread) returns file { sample(file, grid, at) == bare_linen(grid, at) }

  prove every dip in dips { amount_from(dip, grid, spread, at / 3) == 0 } by {
    amount_has_a_cause(dip, grid, spread, at / 3)
  }
}

// Whether a dip's own bundle has an unpinched way from an open face or edge to a pixel, which is
// short enough for the dye to come in that dip's own time.
spec fn reaches(dip: Dip, grid: Grid, pixel: u32) -> Bool {
  any distance: F64 {
    soaking.has_way_from_vat(dip.bundle(), grid, pixel, distance)
      and shade.is_in_reach(distance, dip.time)
  }
}

spec fn reaches_square(dip: Dip, grid: Grid, spread: Spread, pixel: Int) -> Bool {
  any other in 0..grid.count() {
    is_in_square(grid, spread, pixel, other) and reaches(dip, grid, u32(other))
  }
}

// If a pixel isn't bare linen, one of the dips reached its square.
pub proof fn dye_comes_from_the_vat(dips: [Dip], grid: Grid, spread: Spread, at: Size) {
  require at < 3 * grid.count()

  claim if ppm(dips, grid, spread) returns file and sample(file, grid, at) != bare_linen(grid, at) {
    any dip in dips { reaches_square(dip, grid, spread, at / 3) }
  }

  prove every dip in dips {
    if amount_from(dip, grid, spread, at / 3) != 0 { reaches_square(dip, grid, spread, at / 3) }
  } by {
    amount_has_a_cause(dip, grid, spread, at / 3)
  }
}

// Compares the cloth with one of its dips and without it.
pub proof fn a_dip_only_adds(dips: [Dip], index: Size, grid: Grid, spread: Spread, at: Size) {
  require at < 3 * grid.count(), index < dips.size

  claim if ppm(dips.without(index), grid, spread) returns first
      and ppm(dips, grid, spread) returns second {
    (before, after) = (sample(first, grid, at), sample(second, grid, at))

    // It makes no pixel paler, and changes none that it pinches or whose square it doesn't reach.
    after <= before
      and (after == before
        or (not keeps_dry(dips[index], grid, at / 3)
          and reaches_square(dips[index], grid, spread, at / 3)))
  }

  amount_has_a_cause(dips[index], grid, spread, at / 3)
  more_is_never_paler(dips.without(index), dips, grid, spread, at)
}

// The same dips in another order give the same color.
pub proof fn order_is_ignored(dips: [Dip], shuffled: [Dip], grid: Grid, spread: Spread, at: Size) {
  require at < 3 * grid.count(), is_permutation(dips, shuffled)

  claim if ppm(dips, grid, spread) returns first and ppm(shuffled, grid, spread) returns second {
    sample(first, grid, at) == sample(second, grid, at)
  }
}

// However wide the bleed, an open face that's clear of any pinch has dye from a dip of a second.
pub proof fn open_face_keeps_dye(dip: Dip, grid: Grid, spread: Spread, pixel: Size) {
  require pixel < grid.count(), dip.time >= 1s, patches_in(dip, grid) returns _
  require soaking.is_open_and_loose(dip.bundle(), grid.spot(pixel))

  claim amount_from(dip, grid, spread, pixel) > 0

  patch = patches_in(dip, grid)[pixel]
  shade.surface_takes_dye(patch, dip.time, 0, shade.dose(patch, dip.time), 1024)
  bleeding.some_dye_stays(doses_from(dip, grid), grid, spread, pixel)
}

// Whether all of a pixel's square is on an open face, and clear of any pinch.
spec fn is_open_square(dip: Dip, grid: Grid, spread: Spread, pixel: Int) -> Bool {
  every other in 0..grid.count() {
    if is_in_square(grid, spread, pixel, other) {
      soaking.is_open_and_loose(dip.bundle(), grid.spot(other))
    }
  }
}

// In any dip, such a pixel is dyed within a second, and deep blue in ten minutes.
pub proof fn open_face_takes_dye(dips: [Dip], index: Size, grid: Grid, spread: Spread, at: Size) {
  require at < 3 * grid.count(), index < dips.size
  require is_open_square(dips[index], grid, spread, at / 3)

  claim if ppm(dips, grid, spread) returns file {
    (dips[index].time < 1s or sample(file, grid, at) < bare_linen(grid, at))
      and (dips[index].time < 10m or sample(file, grid, at) <= [32, 56, 107][at % 3])
  }

  (dip, total) = (dips[index], total_from(dips, grid, spread, at / 3))
  prove total >= amount_from(dip, grid, spread, at / 3)
  if patches_in(dip, grid) returns patches and total <= 1 << 62 {
    open_square_has_least(dip, grid, spread, at / 3)
    if patches.first_where(
      patch => is_open_within(patch, dip.time, amount_from(dip, grid, spread, at / 3))
    ) is some(least) {
      shade.surface_takes_dye(least, dip.time, at, total, light_at(grid, at / 3))
    }
  }
}

// A pixel is at its darkest with its square on an open face. No way of folding it inside, or of
// clamping it, in any of the dips, gives the same pixel more dye in the same times.
pub proof fn inside_is_never_darker(
  outside: [Dip],
  inside: [Dip],
  grid: Grid,
  spread: Spread,
  at: Size,
) {
  require at < 3 * grid.count(), inside.size == outside.size
  require every index, dip in outside {
    identical(inside[index], dip)
      or (inside[index].time == dip.time and is_open_square(dip, grid, spread, at / 3))
  }

  claim if ppm(outside, grid, spread) returns first and ppm(inside, grid, spread) returns second {
    sample(first, grid, at) <= sample(second, grid, at)
  }

  if every dip in outside { patches_in(dip, grid) returns _ } {
    prove every index in 0..outside.size {
      amount_from(inside[index], grid, spread, at / 3)
        <= amount_from(outside[index], grid, spread, at / 3)
    } by {
      if not identical(inside[index], outside[index]) {
        inside_bleeds_less(outside[index], inside[index], grid, spread, at / 3)
      }
    }

    more_is_never_paler(inside, outside, grid, spread, at)
  }
}

proof fn more_is_never_paler(less: [Dip], more: [Dip], grid: Grid, spread: Spread, at: Size) {
  require at < 3 * grid.count(),
    total_from(less, grid, spread, at / 3) <= total_from(more, grid, spread, at / 3)

  claim if ppm(less, grid, spread) returns first and ppm(more, grid, spread) returns second {
    sample(second, grid, at) <= sample(first, grid, at)
  }

  (small, large) = (total_from(less, grid, spread, at / 3), total_from(more, grid, spread, at / 3))
  if 0 <= small and large <= 1 << 62 {
    shade.more_is_never_paler(at, small, large, light_at(grid, at / 3))
  }
}

proof fn longer_gives_more(brief: Dip, long: Dip, grid: Grid, pixel: Size) {
  require pixel < grid.count()
  require identical(long, Dip { ..brief, time: long.time }), brief.time <= long.time

  claim dose_from(brief, grid, pixel) <= dose_from(long, grid, pixel)

  if patches_in(brief, grid) returns patches {
    shade.longer_gives_more(patches[pixel], brief.time, long.time)
  }
}

proof fn inside_gives_less(outside: Dip, inside: Dip, grid: Grid, pixel: Size) {
  require pixel < grid.count(), inside.time == outside.time, patches_in(outside, grid) returns _
  require soaking.is_open_and_loose(outside.bundle(), grid.spot(pixel))

  claim dose_from(inside, grid, pixel) <= dose_from(outside, grid, pixel)

  if patches_in(inside, grid) returns patches {
    shade.farther_gives_less(patches_in(outside, grid)[pixel], patches[pixel], outside.time)
  }
}

proof fn longer_bleeds_more(brief: Dip, long: Dip, grid: Grid, spread: Spread, pixel: Size) {
  require pixel < grid.count()
  require identical(long, Dip { ..brief, time: long.time }), brief.time <= long.time

  claim amount_from(brief, grid, spread, pixel) <= amount_from(long, grid, spread, pixel)

  prove every other in 0..grid.count() {
    dose_from(brief, grid, other) <= dose_from(long, grid, other)
  } by {
    longer_gives_more(brief, long, grid, other)
  }

  bleeding.more_gives_more(doses_from(brief, grid), doses_from(long, grid), grid, spread, pixel)
}

proof fn inside_bleeds_less(outside: Dip, inside: Dip, grid: Grid, spread: Spread, pixel: Size) {
  require pixel < grid.count(), inside.time == outside.time, patches_in(outside, grid) returns _
  require is_open_square(outside, grid, spread, pixel)

  claim amount_from(inside, grid, spread, pixel) <= amount_from(outside, grid, spread, pixel)

  prove every other in 0..grid.count() {
    if is_in_square(grid, spread, pixel, other) {
      dose_from(inside, grid, other) <= dose_from(outside, grid, other)
    }
  } by {
    inside_gives_less(outside, inside, grid, other)
  }

  bleeding.more_gives_more(doses_from(inside, grid), doses_from(outside, grid), grid, spread, pixel)
}

// Whether a patch is open and loose, and its dose is at most `amount`.
spec fn is_open_within(patch: Patch, time: shade.DipTime, amount: Int) -> Bool {
  patch.is_at_surface() and 0.64 <= patch.uptake <= 1.36 and shade.dose(patch, time) <= amount
}

proof fn open_square_has_least(dip: Dip, grid: Grid, spread: Spread, pixel: Size) {
  require pixel < grid.count(), patches_in(dip, grid) returns _
  require is_open_square(dip, grid, spread, pixel)

  claim any patch in patches_in(dip, grid) {
    is_open_within(patch, dip.time, amount_from(dip, grid, spread, pixel))
  }

  amount = amount_from(dip, grid, spread, pixel)
  prove is_in_square(grid, spread, pixel, pixel) and not pinches(dip, grid, pixel)
  bleeding.stays_within_square(doses_from(dip, grid), grid, spread, pixel)
  prove every other in 0..grid.count() {
    if is_in_square(grid, spread, pixel, other) and doses_from(dip, grid)[other] <= amount {
      is_open_within(patches_in(dip, grid)[other], dip.time, amount)
    }
  }
}

proof fn amount_has_a_cause(dip: Dip, grid: Grid, spread: Spread, pixel: Size) {
  require pixel < grid.count()

  claim if amount_from(dip, grid, spread, pixel) != 0 {
    not keeps_dry(dip, grid, pixel) and reaches_square(dip, grid, spread, pixel)
  }

  bleeding_stays_near(dip, grid, spread, pixel)
  prove every other in 0..grid.count() {
    if dose_from(dip, grid, other) != 0 {
      patches_in(dip, grid) returns _ and dip.time != 0s and reaches(dip, grid, u32(other))
    }
  }
}
