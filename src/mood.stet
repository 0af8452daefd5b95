// How well the forecasts have been doing in a band.
//
// Unrest scales every pixel's expected noise, and is corrected after each row. When the lines fit,
// it's just the camera's read noise. If it climbs well above that, they've stopped fitting, as
// after a garbled read or when a whole field fills at once, and the pixels should forget their
// early reads.

import ./gains { Age, age_with_slope, max_age, spreads_per_octave, spreads_per_scale }
import ./pixel { Unrest, max_unrest, min_unrest, usual_surprise }
import ./scales { Scale, max_scale }

// Those of a read noise of one count, and of eight.
const least_calm = 3 * spreads_per_octave
const first_unrest = 6 * spreads_per_octave

// How fast the calm may rise in a read, if the camera really has become noisier.
const calm_creep = 2

// Pinning a still pixel saves a few bits if it stays, and costs this many times more if it stirs.
const stir_cost = 7

// How much pinning would lately have saved, in pixels that stayed.
const max_faith = 32
type Faith = Int where -max_faith <= it <= max_faith

// `calm` is the lowest unrest that a recent read ended with. `relief` is how much quieter the
// bright pixels have been than was expected.
pub type Mood {
  pub readonly unrest: Unrest = first_unrest,
  calm: Unrest = max_unrest,
  faith: Faith = 0,
  pub readonly relief: Scale = 0,
}

// The total surprise of some pixels.
pub data Surprises { total: Int = 0, pixels: Int = 0 }

fn Surprises.plus(self, other: Surprises) -> Surprises {
  Surprises { total: @total + other.total, pixels: @pixels + other.pixels }
}

// How the forecasts did in a row. `stirred` counts the still pixels whose counts then changed.
pub data Tally { ordinary: Surprises, bright: Surprises, still: Surprises, stirred: Int }

pub fn Tally.all(self) -> Surprises { @ordinary.plus(@bright).plus(@still) }

// The pixels that can speak for the healthy ones.
fn Tally.heard(self) -> Surprises {
  var heard = @ordinary

  // Still pixels that mostly stay so are dead or clipped, and have no noise to tell of.
  if 2 * @stirred > @still.pixels { heard = heard.plus(@still) }

  // Bright pixels may just have less photon noise than was allowed, so they can only raise unrest.
  if @bright.correction() > 0 { heard = heard.plus(@bright) }
  heard
}

pub fn Mood.new() -> Mood { Mood {} }

// Whether still pixels should be coded as if they'll stay so.
pub fn Mood.pins(self) -> Bool { @faith > 0 }

// The change of unrest that would have made the total the usual one. The fraction is close to half
// the logarithm of their ratio, but is less for a few pixels, which say little.
fn Surprises.correction(self) -> Int {
  usual = usual_surprise * @pixels
  92 * (@total - usual) / (@total + usual + 64 * usual_surprise)
}

// Learns from all of a row's pixels alike.
pub fn Mood.follow(edit self, row: Surprises) {
  @unrest = i32((@unrest + row.correction()).clamp(min_unrest, max_unrest))
}

// Learns from a row without letting its defects sway what's expected of healthy pixels.
pub fn Mood.weigh(edit self, row: Tally) {
  @follow(row.heard())
  @relief = i32((-row.bright.correction() / spreads_per_scale).clamp(0, max_scale))
  @faith = (@faith + row.still.pixels - (1 + stir_cost) * row.stirred).clamp(-max_faith, max_faith)
}

pub fn Mood.start(edit self, unrest: Unrest) { @unrest = unrest }

// `age` is how many reads came before this one. Until there are slopes, unrest isn't about noise.
pub fn Mood.end_read(edit self, age: Age) {
  if age >= age_with_slope { @calm = max(min(@calm + calm_creep, @unrest), least_calm) }
}

// The most reads that a pixel's line should rest on. With one, it's drawn afresh in each read.
pub fn Mood.memory(self) -> Age { memory_for(@unrest - @calm) }

// These were found by trial, on simulated fields that fill at various rates.
table memory_for(excess: i32) -> Age {
  16..=27    => 6
  28..=43    => 3
  44..=127   => 2
  128..=1023 => 1
  else       => max_age
}
