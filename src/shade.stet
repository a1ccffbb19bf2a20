// Turns a patch of cloth and a dipping time into a dose of dye, and a total of doses into a color.
// This works in whole numbers, so that no rounding can make a longer dip paler, or make the order
// of the dips matter.
part proofs/shade

import ./soaking { Patch }

// How long the cloth stays in the vat.
pub type DipTime = Duration where it >= 0s, "can't be negative"

// How far the dye has crept, in micrometers. The longest Duration takes it 2^30.
type Reach = Int where 0 <= it <= 1 << 30

// From none of something to all of it.
const whole = 1024
pub type Share = Int where 0 <= it <= whole

type Uptake = Int where 0 <= it <= 2 * whole
pub type Dose = Int where 0 <= it <= 1 << 31

// The doses of all the dips. It has room for two billion of the largest.
pub type Total = Int where 0 <= it <= 1 << 62

// How one of red, green and blue goes from bare linen to the deepest indigo. It's halfway there at
// `half_dose`. Red goes first and blue last, so a little dye is sky blue and not gray.
table Channel | bare: Int | deepest: Int | half_dose: Int {
  red         | 243       | 2            | 2_200
  green       | 239       | 12           | 3_700
  blue        | 228       | 44           | 8_000
}

// Dye creeps as the square root of time: about 25 mm in ten minutes.
fn reach_after(time: DipTime) -> Reach { time.micros().isqrt() }

// Whether dye creeps this many millimeters in a dip: one in a second, and twice as far in four.
pub spec fn is_in_reach(distance: F64, time: DipTime) -> Bool {
  opaque
  micrometers(distance) * micrometers(distance) < time.micros()
}

// This is all at an open surface, and falls to nothing at the farthest that the dye has reached.
fn wetness(distance: Reach, reach: Reach) -> Share {
  if distance >= reach { 0 } else { whole - distance * whole / reach }
}

fn dose_at(wet: Share, uptake: Uptake, reach: Reach) -> Dose {
  wet * wet * wet * uptake / (whole * whole) * reach / (whole * whole)
}

pub fn dose(patch: Patch, time: DipTime) -> Dose {
  // Beyond the dye's reach there's none.
  claim if not (patch.distance is some(distance) and is_in_reach(distance, time)) { result == 0 }

  distance = patch.distance else return 0
  reach = reach_after(time)
  dose_at(wetness(micrometers(distance), reach), uptake_of(patch), reach)
}

// Anything farther than the longest reach is as good as that far.
fn micrometers(millimeters: F64) -> Reach { (millimeters * 1000.0).to_int_clamped(0, 1 << 30) }

fn uptake_of(patch: Patch) -> Uptake {
  (F64(patch.uptake) * F64(whole)).to_int_clamped(0, 2 * whole)
}

// Returns sample `at` of a picture, which is a red, a green or a blue. `light` is the share of the
// light that the threads give back.
pub fn color_byte(at: Size, total: Total, light: Share) -> u8 {
  claim if total == 0 { result == [243, 239, 228][at % 3] * light / 1024 }

  channel = Channel.all[at % 3]
  left = (channel.bare - channel.deepest) * channel.half_dose / (channel.half_dose + total)
  u8((channel.deepest + left) * light / whole)
}

pub fn light_of(slub: F32) -> Share {
  claim if slub >= -1.0 { result >= 955 }

  (990.0 + 34.0 * F64(slub)).to_int_clamped(0, whole)
}

pub proof fn more_is_never_paler(at: Size, less: Total, more: Total, light: Share) {
  require less <= more

  claim color_byte(at, more, light) <= color_byte(at, less, light)
}

pub proof fn longer_gives_more(patch: Patch, brief: DipTime, long: DipTime) {
  require brief <= long

  claim dose(patch, brief) <= dose(patch, long)

  // More time gives more reach, which makes the patch wetter and its dose larger.
  (near, far) = (reach_after(brief), reach_after(long))
  if patch.distance is some(millimeters) {
    distance = micrometers(millimeters)
    dose_grows(wetness(distance, near), wetness(distance, far), uptake_of(patch), near, far)
  }
}

pub proof fn surface_takes_dye(patch: Patch, time: DipTime, at: Size, total: Total, light: Share) {
  require patch.is_at_surface(), 0.64 <= patch.uptake <= 1.36
  require total >= dose(patch, time), light >= 955

  claim if time >= 1s { color_byte(at, total, light) < color_byte(at, 0, light) }
  claim if time >= 10m { color_byte(at, total, light) <= [32, 56, 107][at % 3] }

  reach = reach_after(time)
  prove uptake_of(patch) >= 650
  prove patch.distance is some(distance) and micrometers(distance) == 0
  prove if time >= 1s { reach >= 1000 and dose(patch, time) >= 600 }
  prove if time >= 10m { reach >= 24_494 and dose(patch, time) >= 15_500 }
}

// The same threads never take more dye for being farther from the vat, or more squeezed.
pub proof fn farther_gives_less(near: Patch, far: Patch, time: DipTime) {
  require is_as_near(near, far)
  require 0.0 <= near.uptake <= 2.0, not far.uptake > near.uptake

  claim dose(far, time) <= dose(near, time)

  reach = reach_after(time)
  prove uptake_of(far) <= uptake_of(near)
  if near.distance is some(short) and far.distance is some(long) {
    (wet, damp) = (wetness(micrometers(short), reach), wetness(micrometers(long), reach))
    dose_grows(damp, wet, uptake_of(far), reach, reach)
    dose_grows_with_uptake(wet, uptake_of(far), uptake_of(near), reach)
  }
}

pub spec fn is_as_near(patch: Patch, other: Patch) -> Bool {
  if other.distance is some(long) {
    patch.distance is some(short) and micrometers(short) <= micrometers(long)
  }
}
