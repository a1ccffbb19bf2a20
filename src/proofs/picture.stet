// The lemmas that the picture's promises rest on.
part of picture

proof fn larger_total_is_never_paler(
  less: [Dip],
  more: [Dip],
  grid: Grid,
  spread: Spread,
  at: Size,
) {
  require at < 3 * grid.count(),
    total_from(less, grid, spread, at / 3) <= total_from(more, grid, spread, at / 3)

  claim if ppm(less, grid, spread) returns first and ppm(more, grid, spread) returns second {
    sample(second, grid, at) <= sample(first, grid, at)
  }

  (small, large) = (total_from(less, grid, spread, at / 3), total_from(more, grid, spread, at / 3))
  if 0 <= small and large <= 1 << 62 {
    shade.more_is_never_paler(at, small, large, light_at(grid, at / 3))
  }
}

proof fn longer_dip_has_larger_dose(brief: Dip, long: Dip, grid: Grid, pixel: Size) {
  require pixel < grid.count()
  require identical(long, Dip { ..brief, time: long.time }), brief.time <= long.time

  claim dose_from(brief, grid, pixel) <= dose_from(long, grid, pixel)

  if patches_in(brief, grid) returns patches {
    shade.longer_gives_more(patches[pixel], brief.time, long.time)
  }
}

proof fn longer_dip_has_larger_amount(
  brief: Dip,
  long: Dip,
  grid: Grid,
  spread: Spread,
  pixel: Size,
) {
  require pixel < grid.count()
  require identical(long, Dip { ..brief, time: long.time }), brief.time <= long.time

  claim amount_from(brief, grid, spread, pixel) <= amount_from(long, grid, spread, pixel)

  prove every other in 0..grid.count() {
    dose_from(brief, grid, other) <= dose_from(long, grid, other)
  } by {
    longer_dip_has_larger_dose(brief, long, grid, other)
  }

  bleeding.more_gives_more(doses_from(brief, grid), doses_from(long, grid), grid, spread, pixel)
}

proof fn inside_has_smaller_dose(outside: Dip, inside: Dip, grid: Grid, pixel: Size) {
  require pixel < grid.count(), inside.time == outside.time, patches_in(outside, grid) returns _
  require soaking.is_open_and_loose(outside.bundle(), grid.spot(pixel))

  claim dose_from(inside, grid, pixel) <= dose_from(outside, grid, pixel)

  if patches_in(inside, grid) returns patches {
    shade.farther_gives_less(patches_in(outside, grid)[pixel], patches[pixel], outside.time)
  }
}

proof fn inside_has_smaller_amount(
  outside: Dip,
  inside: Dip,
  grid: Grid,
  spread: Spread,
  pixel: Size,
) {
  require pixel < grid.count(), inside.time == outside.time, patches_in(outside, grid) returns _
  require is_open_square(outside, grid, spread, pixel)

  claim amount_from(inside, grid, spread, pixel) <= amount_from(outside, grid, spread, pixel)

  prove every other in 0..grid.count() {
    if is_in_square(grid, spread, pixel, other) {
      dose_from(inside, grid, other) <= dose_from(outside, grid, other)
    }
  } by {
    inside_has_smaller_dose(outside, inside, grid, other)
  }

  bleeding.more_gives_more(doses_from(inside, grid), doses_from(outside, grid), grid, spread, pixel)
}

// Whether a patch is open and loose, and its dose is at most `amount`.
spec fn is_open_within(patch: Patch, time: shade.DipTime, amount: Int) -> Bool {
  patch.is_at_surface() and 0.64 <= patch.uptake <= 1.36 and shade.dose(patch, time) <= amount
}

proof fn open_square_has_least(dip: Dip, grid: Grid, spread: Spread, pixel: Size) {
  require pixel < grid.count(), patches_in(dip, grid) returns _
  require is_open_square(dip, grid, spread, pixel)

  claim any patch in patches_in(dip, grid) {
    is_open_within(patch, dip.time, amount_from(dip, grid, spread, pixel))
  }

  amount = amount_from(dip, grid, spread, pixel)
  prove is_in_square(grid, spread, pixel, pixel) and not pinches(dip, grid, pixel)
  bleeding.stays_within_square(doses_from(dip, grid), grid, spread, pixel)
  prove every other in 0..grid.count() {
    if is_in_square(grid, spread, pixel, other) and doses_from(dip, grid)[other] <= amount {
      is_open_within(patches_in(dip, grid)[other], dip.time, amount)
    }
  }
}

proof fn amount_has_a_cause(dip: Dip, grid: Grid, spread: Spread, pixel: Size) {
  require pixel < grid.count()

  claim if amount_from(dip, grid, spread, pixel) != 0 {
    not keeps_dry(dip, grid, pixel) and reaches_square(dip, grid, spread, pixel)
  }

  bleeding_stays_near(dip, grid, spread, pixel)
  prove every other in 0..grid.count() {
    if dose_from(dip, grid, other) != 0 {
      patches_in(dip, grid) returns _ and dip.time != 0s and reaches(dip, grid, u32(other))
    }
  }
}
