// How well the forecasts have been doing in a band.
//
// Unrest scales every pixel's expected noise, and is corrected after each row. When the lines fit,
// it's just the camera's read noise. If it climbs well above that, they've stopped fitting, as
// after a garbled read or when a whole field fills at once, and the pixels should forget their
// early reads.

import ./gains { Age, age_with_slope, max_age, spreads_per_octave }
import ./pixel { Unrest, max_unrest, min_unrest, usual_surprise }

// Those of a read noise of one count, and of eight.
const least_calm = 3 * spreads_per_octave
const first_unrest = 6 * spreads_per_octave

// How fast the calm may rise in a read, if the camera really has become noisier.
const calm_creep = 2

// `calm` is the lowest unrest that a recent read ended with.
pub type Mood { pub readonly unrest: Unrest = first_unrest, calm: Unrest = max_unrest }

pub fn Mood.new() -> Mood { Mood {} }

// Moves toward the unrest at which a row's total surprise would have been the usual one. The
// fraction is close to half the logarithm of their ratio, but is less for a short row, which says
// little.
pub fn Mood.end_row(edit self, surprise: Size, pixels: Size) {
  require pixels <= 65_535, surprise < 1 << 31

  usual = usual_surprise * pixels
  change = 92 * (surprise - usual) / (surprise + usual + 64 * usual_surprise)
  @unrest = i32((@unrest + change).clamp(min_unrest, max_unrest))
}

// `age` is how many reads came before this one. Until there are slopes, unrest isn't about noise.
pub fn Mood.end_read(edit self, age: Age) {
  if age >= age_with_slope { @calm = max(min(@calm + calm_creep, @unrest), least_calm) }
}

// The most reads that a pixel's line should rest on. With one, it's drawn afresh in each read.
pub fn Mood.memory(self) -> Age { memory_for(@unrest - @calm) }

// These were found by trial, on simulated fields that fill at various rates.
table memory_for(excess: i32) -> Age {
  16..=27    => 6
  28..=43    => 3
  44..=127   => 2
  128..=1023 => 1
  else       => max_age
}
