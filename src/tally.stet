// How well a row was forecast, which is what its band's mood learns from.
//
// Each pixel is in one of three groups: still, bright or ordinary. A pixel that has just been
// clipped is still, and yet keeps a bright one's slope for a while. It has no noise to tell of, so
// here it only counts as still.

import ./history { History }
import ./pixel { Pixel, Reading, usual_surprise }
import ./scales

// The total surprise of some pixels.
pub data Surprises { total: Amount = 0, pixels: Amount = 0 }

type Amount = Int where 0 <= it < 1 << 40

fn Surprises.fits_a_row(self) -> Bool { @total < 1 << 31 and @pixels <= 65_535 }

fn Surprises.plus(self, other: Surprises) -> Surprises {
  Surprises { total: @total + other.total, pixels: @pixels + other.pixels }
}

// The change of unrest that would have made the total the usual one. The fraction is close to half
// the logarithm of their ratio, but is less for a few pixels, which say little.
pub fn Surprises.correction(self) -> Int {
  usual = usual_surprise * @pixels
  92 * (@total - usual) / (@total + usual + 64 * usual_surprise)
}

// `stirred` counts the still pixels whose counts then changed, and `leaps` all that gained more
// than before, by over a standard deviation.
pub data Tally {
  ordinary: Surprises,
  bright: Surprises,
  still: Surprises,
  stirred: Amount,
  leaps: Amount,
} where ordinary.fits_a_row(), bright.fits_a_row(), still.fits_a_row()

pub fn Tally.all(self) -> Surprises { @ordinary.plus(@bright).plus(@still) }

// The pixels that can speak for the healthy ones.
pub fn Tally.heard(self) -> Surprises {
  var heard = @ordinary

  // Still pixels that mostly stay so are dead or clipped, and have no noise to tell of.
  if 2 * @stirred > @still.pixels { heard = heard.plus(@still) }

  // Bright pixels may just have less photon noise than was allowed, so they can only raise unrest.
  if @bright.correction() > 0 { heard = heard.plus(@bright) }
  heard
}

// A few wild pixels shouldn't make a whole row seem noisy. This is 2.5 standard deviations.
const max_counted_surprise = 160

// A Tally in the making, as 32-bit sums that a vector loop can keep. The ordinary pixels are those
// that are left over.
pub type Counter {
  total: i32 = 0,
  bright_total: i32 = 0,
  still_total: i32 = 0,
  bright: i32 = 0,
  still: i32 = 0,
  stirred: i32 = 0,
  leaps: i32 = 0,
}

pub inline fn Counter.new() -> Counter { Counter {} }

// Whether the sums could be those of this many pixels. As an invariant, it rules out overflow.
pub inline fn Counter.is_within(self, pixels: Int) -> Bool {
  0 <= @bright_total
    and 0 <= @still_total
    and Int(@bright_total) + @still_total <= @total
    and @total <= max_counted_surprise * i128(pixels)
    and 0 <= @bright
    and 0 <= @still
    and Int(@bright) + @still <= pixels
    and 0 <= @stirred <= pixels
    and 0 <= @leaps <= pixels
}

// Counts a pixel that hasn't yet learned from its reading.
pub inline fn Counter.note(
  edit self,
  known: Pixel,
  past: History,
  reading: Reading,
  is_bright: Bool,
) {
  surprise = min(known.surprise(reading), max_counted_surprise)
  is_still = past.is_still()
  counts_as_bright = is_bright & (not is_still)
  @total += surprise
  @bright_total += if counts_as_bright { surprise } else { 0 }
  @still_total += if is_still { surprise } else { 0 }
  @bright += i32(counts_as_bright)
  @still += i32(is_still)
  @stirred += i32(is_still & (reading.count != past.last))
  @leaps += i32(past.extra_gain(reading.count) * 128 > scales.deviation(reading.noise_scale))
}

// `pixels` is how many have been counted.
pub inline fn Counter.tally(self, pixels: Size) -> Tally {
  Tally {
    ordinary: Surprises {
      total: @total - @bright_total - @still_total,
      pixels: pixels - @bright - @still,
    },
    bright: Surprises { total: @bright_total, pixels: @bright },
    still: Surprises { total: @still_total, pixels: @still },
    stirred: @stirred,
    leaps: @leaps,
  }
}
