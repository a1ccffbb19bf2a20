// What the picture promises a dyer, in the order of the rules in NOTES.md. A promise is its
// `require` and `claim` lines. The steps after those only guide the prover, by the lemmas in
// proofs/picture.stet.
part of picture

// However long the dips, a pixel that's fully clamped in all of them is bare linen.
pub proof fn clamped_stays_undyed(dips: [Dip], grid: Grid, spread: Spread, at: Size) {
  require at < 3 * grid.count(), every dip in dips { keeps_dry(dip, grid, at / 3) }

  claim if ppm(dips, grid, spread) returns file { sample(file, grid, at) == bare_linen(grid, at) }

  prove every dip in dips { amount_from(dip, grid, spread, at / 3) == 0 } by {
    amount_has_a_cause(dip, grid, spread, at / 3)
  }
}

// If a pixel isn't bare linen, one of the dips reached its square.
pub proof fn dye_comes_from_the_vat(dips: [Dip], grid: Grid, spread: Spread, at: Size) {
  require at < 3 * grid.count()

  claim if ppm(dips, grid, spread) returns file and sample(file, grid, at) != bare_linen(grid, at) {
    any dip in dips { reaches_square(dip, grid, spread, at / 3) }
  }

  prove every dip in dips {
    if amount_from(dip, grid, spread, at / 3) != 0 { reaches_square(dip, grid, spread, at / 3) }
  } by {
    amount_has_a_cause(dip, grid, spread, at / 3)
  }
}

// In any dip, a pixel whose whole square is on an open face, and clear of any pinch, is dyed within
// a second, and deep blue in ten minutes.
pub proof fn open_face_takes_dye(dips: [Dip], index: Size, grid: Grid, spread: Spread, at: Size) {
  require at < 3 * grid.count(), index < dips.size
  require is_open_square(dips[index], grid, spread, at / 3)

  claim if ppm(dips, grid, spread) returns file {
    (dips[index].time < 1s or sample(file, grid, at) < bare_linen(grid, at))
      and (dips[index].time < 10m or sample(file, grid, at) <= [32, 56, 107][at % 3])
  }

  (dip, total) = (dips[index], total_from(dips, grid, spread, at / 3))
  prove total >= amount_from(dip, grid, spread, at / 3)
  if patches_in(dip, grid) returns patches and total <= 1 << 62 {
    open_square_has_least(dip, grid, spread, at / 3)
    if patches.first_where(
      patch => is_open_within(patch, dip.time, amount_from(dip, grid, spread, at / 3))
    ) is some(least) {
      shade.surface_takes_dye(least, dip.time, at, total, light_at(grid, at / 3))
    }
  }
}

// However wide the bleed, an open face that's clear of any pinch has dye from a dip of a second.
pub proof fn open_face_keeps_dye(dip: Dip, grid: Grid, spread: Spread, pixel: Size) {
  require pixel < grid.count(), dip.time >= 1s, patches_in(dip, grid) returns _
  require soaking.is_open_and_loose(dip.bundle(), grid.spot(pixel))

  claim amount_from(dip, grid, spread, pixel) > 0

  patch = patches_in(dip, grid)[pixel]
  shade.surface_takes_dye(patch, dip.time, 0, shade.dose(patch, dip.time), 1024)
  bleeding.some_dye_stays(doses_from(dip, grid), grid, spread, pixel)
}

// Compares the cloth with one of its dips and without it.
pub proof fn a_dip_only_adds(dips: [Dip], index: Size, grid: Grid, spread: Spread, at: Size) {
  require at < 3 * grid.count(), index < dips.size

  claim if ppm(dips.without(index), grid, spread) returns first
      and ppm(dips, grid, spread) returns second {
    (before, after) = (sample(first, grid, at), sample(second, grid, at))

    // It makes no pixel paler, and changes none that it pinches or whose square it doesn't reach.
    after <= before
      and (after == before
        or (not keeps_dry(dips[index], grid, at / 3)
          and reaches_square(dips[index], grid, spread, at / 3)))
  }

  amount_has_a_cause(dips[index], grid, spread, at / 3)
  larger_total_is_never_paler(dips.without(index), dips, grid, spread, at)
}

// Lengthening any of the dips never raises the red, green or blue of any pixel.
pub proof fn longer_is_never_paler(
  brief: [Dip],
  long: [Dip],
  grid: Grid,
  spread: Spread,
  at: Size,
) {
  require at < 3 * grid.count(), long.size == brief.size
  require every index, dip in brief {
    identical(long[index], Dip { ..dip, time: long[index].time }) and dip.time <= long[index].time
  }

  claim if ppm(brief, grid, spread) returns first and ppm(long, grid, spread) returns second {
    sample(second, grid, at) <= sample(first, grid, at)
  }

  prove every index in 0..brief.size {
    amount_from(brief[index], grid, spread, at / 3)
      <= amount_from(long[index], grid, spread, at / 3)
  } by {
    longer_dip_has_larger_amount(brief[index], long[index], grid, spread, at / 3)
  }

  larger_total_is_never_paler(brief, long, grid, spread, at)
}

// A pixel is at its darkest with its square on an open face. No way of folding it inside, or of
// clamping it, in any of the dips, gives the same pixel more dye in the same times.
pub proof fn inside_is_never_darker(
  outside: [Dip],
  inside: [Dip],
  grid: Grid,
  spread: Spread,
  at: Size,
) {
  require at < 3 * grid.count(), inside.size == outside.size
  require every index, dip in outside {
    identical(inside[index], dip)
      or (inside[index].time == dip.time and is_open_square(dip, grid, spread, at / 3))
  }

  claim if ppm(outside, grid, spread) returns first and ppm(inside, grid, spread) returns second {
    sample(first, grid, at) <= sample(second, grid, at)
  }

  if every dip in outside { patches_in(dip, grid) returns _ } {
    prove every index in 0..outside.size {
      amount_from(inside[index], grid, spread, at / 3)
        <= amount_from(outside[index], grid, spread, at / 3)
    } by {
      if not identical(inside[index], outside[index]) {
        inside_has_smaller_amount(outside[index], inside[index], grid, spread, at / 3)
      }
    }

    larger_total_is_never_paler(inside, outside, grid, spread, at)
  }
}

// The same dips in another order give the same color.
pub proof fn order_is_ignored(dips: [Dip], shuffled: [Dip], grid: Grid, spread: Spread, at: Size) {
  require at < 3 * grid.count(), is_permutation(dips, shuffled)

  claim if ppm(dips, grid, spread) returns first and ppm(shuffled, grid, spread) returns second {
    sample(first, grid, at) == sample(second, grid, at)
  }
}

// A pixel gets no more from a dip than the most that its square had. So it gets none from beyond.
pub proof fn bleeding_stays_near(dip: Dip, grid: Grid, spread: Spread, pixel: Size) {
  require pixel < grid.count()

  claim any other in 0..grid.count() {
    is_in_square(grid, spread, pixel, other)
      and amount_from(dip, grid, spread, pixel) <= dose_from(dip, grid, other)
  }

  bleeding.stays_within_square(doses_from(dip, grid), grid, spread, pixel)
}

// Without a bleed, each pixel keeps just its own dose.
pub proof fn no_bleed_changes_nothing(dip: Dip, grid: Grid) {
  claim every pixel in 0..grid.count() {
    amount_from(dip, grid, no_spread, pixel) == dose_from(dip, grid, pixel)
  } by {
    bleeding.stays_within_square(doses_from(dip, grid), grid, no_spread, pixel)
    prove if pinches(dip, grid, pixel) { dose_from(dip, grid, pixel) == 0 }
  }
}
