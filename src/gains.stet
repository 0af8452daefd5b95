// How far to trust a pixel's next read, given its age and how fast it's rising.
//
// A read has two kinds of noise. Read noise is new each time, and averages away. Photon noise stays
// in the pixel, and grows with its rate. So a faint pixel is best forecast by a line through all
// its reads, and a bright one from its last read alone. A Kalman filter finds the right mix, and
// since its gains don't depend on the counts, they're worked out once, here.

// How many reads a pixel's slope rests on. An older pixel gradually forgets its early reads.
pub const max_age = 63
pub type Age = i32 where 0 <= it <= max_age

// It takes two reads to find a slope.
pub const age_with_slope = 2

pub const level_gain_bits = 8
pub const slope_gain_bits = 12

// Spreads are logarithms, with this many to an octave.
pub const spreads_per_octave = 32
pub const spreads_per_scale = spreads_per_octave / 4

// The shares of a miss that go to the level and to the slope, and how much larger than read noise
// that miss is expected to be.
pub type Gains = distinct i32

pub inline fn Gains.level(self) -> i32 { i32(self) & 0x1ff }
pub inline fn Gains.slope(self) -> i32 { (i32(self) >> 9) & 0x1fff }
pub inline fn Gains.spread(self) -> i32 { (i32(self) >> 22) & 0x1ff }

// `rise` is what the pixel is expected to gain in this read, in 256ths of a count.
pub inline fn for_pixel(age: Age, rise: i32) -> Gains {
  all_gains[age * rate_classes + rate_class(rise)]
}

// There are two classes to an octave of one more than the rise in counts.
const rate_classes = 32

// The top of a float is its logarithm, and vectors convert faster than they count leading zeros.
inline fn rate_class(rise: i32) -> i32 {
  half_octaves = i32(F32((max(rise, 0) >> 8) + 1).bits() >> 22) - 2 * 127
  half_octaves.clamp(0, rate_classes - 1)
}

// The rise, in counts, whose photon noise equals the read noise. That's between about 20 and 300 on
// real cameras, and a pixel's own measure of its noise makes up most of the difference.
const balanced_rise = 80.0

const all_gains: [Gains; (max_age + 1) * rate_classes] = run_filters()

// These numbers are part of the file format, so they use only arithmetic that gives the same answer
// on every machine. Variances are in units of the read noise's.
fn run_filters() -> [Gains; (max_age + 1) * rate_classes] {
  // A first level is guessed from a neighbor's, which is typically some 30 read noises away.
  var all = [gains_of(1.0, 0.0, 900.0); (max_age + 1) * rate_classes]
  for class in 0..rate_classes {
    rise = F64(1 << (class / 2)) * (if class % 2 == 0 { 1.25 } else { 1.75 }) - 1.0
    photons = rise / balanced_rise

    // A first slope is guessed from a neighbor's, which may well be off by half.
    all[rate_classes + class] = gains_of(1.0, 1.0, 2.0 + photons + rise * rise / 200.0)

    // The variances of the level and the slope, and their covariance.
    var level = 1.0, both = 1.0, slope = 2.0 + photons
    for age in age_with_slope..=max_age {
      (level, both) = (level + 2.0 * both + slope + photons, both + slope)
      miss = level + 1.0
      all[age * rate_classes + class] = gains_of(level / miss, both / miss, miss)
      (level, both, slope) = (level / miss, both / miss, slope - both * both / miss)
    }
  }

  all
}

fn gains_of(level: F64, slope: F64, miss_variance: F64) -> Gains {
  level_part = nearest(level * F64(1 << level_gain_bits))
  slope_part = nearest(slope * F64(1 << slope_gain_bits))
  Gains(level_part | (slope_part << 9) | (spread_of(miss_variance) << 22))
}

fn nearest(x: F64) -> i32 { i32(x.round().to_int() else panic("gains are finite")) }

fn spread_of(variance: F64) -> i32 {
  // A spread of one multiplies a variance by the sixteenth root of two.
  step = F64(2).sqrt().sqrt().sqrt().sqrt()
  var spread: i32 = 0, reached = step.sqrt()
  while reached < variance {
    spread += 1
    reached *= step
  }

  spread
}
