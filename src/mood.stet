// How well the forecasts have been doing in a band.
//
// Unrest scales every pixel's expected noise, and is corrected after each row. When the lines fit,
// it's just the camera's read noise. If it climbs well above that, they've stopped fitting, as
// after a garbled read or when a whole field fills at once, and the pixels should forget their
// early reads.
//
// It stands for the healthy pixels, so where the edition allows, the others have little say in it.

import ./gains { Age, age_with_slope, max_age, spreads_per_octave, spreads_per_scale }
import ./pixel { Unrest, max_unrest, min_unrest, usual_surprise }
import ./scales { Scale, max_scale }
import ./tally { Surprises, Tally }

// Those of a read noise of one count, and of eight.
const least_calm = 3 * spreads_per_octave
const first_unrest = 6 * spreads_per_octave

// How fast the calm may rise in a read, if the camera really has become noisier.
const calm_creep = 2

// Pinning a still pixel saves a few bits if it stays, and costs this many times more if it stirs.
const stir_cost = 7

// How much pinning would lately have saved, in pixels that stayed.
const max_faith = 32
type Faith = Int where -max_faith <= it <= max_faith

// How far unrest can stray from the calm within a read, so that a few odd rows can't take it with
// them. Only pixels that leap can raise it further, to where slopes are forgotten altogether.
const max_dip = 12
const max_swell = 3 * spreads_per_octave

// A mean of unrests is kept in this many parts.
const mean_parts = 65_536
type Mean = Int where min_unrest * mean_parts <= it <= max_unrest * mean_parts

// `verdict` is the unrest that this read's rows have asked for, and `calm` is the lowest of a
// recent read. `relief` is how much quieter the bright pixels have been than was expected.
pub type Mood {
  pub readonly unrest: Unrest = first_unrest,
  verdict: Mean = 0,
  calm: Unrest = max_unrest,
  ceiling: Unrest = max_unrest,
  faith: Faith = 0,
  pub readonly relief: Scale = 0,
}

pub fn Mood.new() -> Mood { Mood {} }

// Whether still pixels should be coded as if they'll stay so.
pub fn Mood.pins(self) -> Bool { @faith > 0 }

fn Mood.corrected(self, row: Surprises) -> Unrest {
  i32((@unrest + row.correction()).clamp(min_unrest, max_unrest))
}

// Learns from all of a row's pixels alike. That's for the first two reads, when there's no telling
// which are healthy, and for every read of an edition without `healthy_mood`.
pub fn Mood.learn_from_all(edit self, row: Surprises) {
  @unrest = @corrected(row)
  @verdict = Int(@unrest) * mean_parts
}

// Learns from row y, without letting its defects sway what's expected of healthy pixels. This is
// also where relief and the faith in pinning come from.
pub fn Mood.learn_from_healthy(edit self, y: Size, row: Tally) {
  wanted = @corrected(row.heard())
  @verdict += (Int(wanted) * mean_parts - @verdict) / (y + 1)

  // Pixels that fill only ever slow down, but in a garbled read, half of them leap.
  ceiling = if 8 * row.leaps > row.all().pixels { max_unrest } else { @ceiling }
  floor = if least_calm < @calm < max_unrest { @calm - max_dip } else { min_unrest }
  @unrest = min(max(wanted, min(floor, @unrest)), max(ceiling, @unrest))

  @relief = i32((-row.bright.correction() / spreads_per_scale).clamp(0, max_scale))
  @faith = (@faith + row.still.pixels - (1 + stir_cost) * row.stirred).clamp(-max_faith, max_faith)
}

// For the first read with slopes, which has no calm to go by. `unrest` may be too high.
pub fn Mood.start(edit self, unrest: Unrest) {
  @unrest = unrest
  @ceiling = min(max(unrest, least_calm) + max_swell, max_unrest)
}

// `age` is how many reads came before this one. Until there are slopes, unrest isn't about noise.
pub fn Mood.end_read(edit self, age: Age) {
  if age < age_with_slope { return }
  @calm = max(min(@calm + calm_creep, i32(@verdict / mean_parts)), least_calm)
  @ceiling = min(@calm + max_swell, max_unrest)
}

// The most reads that a pixel's line should rest on. With one, it's drawn afresh in each read.
pub fn Mood.memory(self) -> Age { memory_for(@unrest - @calm) }

// These were found by trial, on simulated fields that fill at various rates.
table memory_for(excess: i32) -> Age {
  16..=27    => 6
  28..=43    => 3
  44..=127   => 2
  128..=1023 => 1
  else       => max_age
}
