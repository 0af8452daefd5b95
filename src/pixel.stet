// What's known of one pixel's ramp, and how each read changes that.
//
// Levels and slopes are in 256ths of a count. Everything here runs in vector loops, so it's
// inlined, works in 32 bits, and chooses between values where other code would branch.

import ./curve { Response, Survey, Zone, least_surveyed_slope, zone_bits, zone_count }
import ./edition { Edition }
import ./gains { Age, Gains, age_with_slope, level_gain_bits, max_age, slope_gain_bits }
import ./history { History }
import ./scales { Residual, Scale, max_scale }

pub const one_count = 256
const max_count = 65_535
const max_level = max_count * one_count

pub type Count = i32 where 0 <= it <= max_count
pub type Level = i32 where 0 <= it <= max_level
pub type Slope = i32 where -(1 << 24) <= it < 1 << 24

// How much noisier a pixel is than those around it, as a spread.
pub type Noise = i32 where -128 <= it <= 127

// How noisy the pixels around it are, as a spread above the smallest scale.
pub const min_unrest = -256
pub const max_unrest = 767
pub type Unrest = i32 where min_unrest <= it <= max_unrest

pub data Pixel {
  level: Level = 0,
  slope: Slope = 0,
  noise: Noise = 0,
  age: Age = 0,
  has_jumped: Bool = false,  // in its latest read
}

// A Pixel in the eight bytes that are kept between reads.
pub data Stored { level_and_noise: i32, slope_and_age: i32 }

pub inline fn Pixel.stored(self) -> Stored {
  claim result.pixel() == self

  Stored {
    level_and_noise: (@level - (1 << 23)) * 256 + (@noise + 128),
    slope_and_age: @slope * 128 + (if @has_jumped { 64 } else { 0 }) + @age,
  }
}

pub inline fn Stored.pixel(self) -> Pixel {
  Pixel {
    level: min((@level_and_noise >> 8) + (1 << 23), max_level),
    slope: @slope_and_age >> 7,
    noise: (@level_and_noise & 255) - 128,
    age: @slope_and_age & max_age,
    has_jumped: @slope_and_age & 64 != 0,
  }
}

// Until a pixel has a level and a slope of its own, it borrows its neighbor's.
pub inline fn Pixel.seeded(self, neighbor: Pixel) -> Pixel {
  Pixel {
    ..self,
    level: if @age == 0 { neighbor.level } else { @level },
    slope: if @age == 1 { neighbor.slope } else { @slope },
  }
}

pub inline fn Pixel.no_older_than(self, age: Age) -> Pixel { Pixel { ..self, age: min(@age, age) } }

// The part of the curve that the pixel will be in, halfway through the next read.
pub inline fn Pixel.zone(self) -> Zone { to_level(@level + (@slope >> 1)) >> (8 + zone_bits) }

// How a pixel is expected to respond in the next read, and how far to trust that.
pub data Forecast { response: Response, gains: Gains }

pub inline fn Pixel.forecast(
  self,
  responses: [Response; zone_count],
  edition: Edition,
) -> Forecast {
  bent = responses[@zone()]
  is_slow = @slope < least_surveyed_slope * one_count
  response = if edition.has(:straight_when_slow) & is_slow { curve.linear } else { bent }
  Forecast { response, gains: gains.for_pixel(@age, response.rise(@slope)) }
}

inline fn Pixel.expected_level(self, forecast: Forecast) -> i32 {
  @level + forecast.response.rise(@slope)
}

// Whether the pixel's next rise can say anything about the curve. A slope from just two reads
// can't, as it may be a cosmic ray, and nor can one that has just been missed.
pub inline fn Pixel.can_report(self, min_slope: Int) -> Bool {
  @slope >= min_slope * one_count
    and @age > age_with_slope
    and not @has_jumped
    and not @is_clipped()
}

pub inline fn Pixel.report(self, count: u16, edit survey: Survey) {
  survey.note(@zone(), @slope / one_count, i32(count) - @level / one_count)
}

// A pixel at the top of the converter's range has no noise, and is expected to stay there.
inline fn Pixel.is_clipped(self) -> Bool { (@level == max_level) & (@age > 0) }

// What a pixel's next count is coded against. It's one of three things, which share one word so
// that a row's loops need just one list:
//
//   a forecast     the count that's expected before the offset is added, which may be out of range
//   `clipped_aim`  so high that, whatever the offset is, the top count is expected
//   a pin          `first_pin` plus the very count that's expected, to which no offset is added
pub type Aim = i32 where -(1 << 20) <= it <= 1 << 20

const clipped_aim = 2 * max_count
const first_pin = 1 << 19

// A count less its aim.
pub type Miss = i32 where -(1 << 21) <= it <= 1 << 21

pub inline fn Pixel.aim(self, forecast: Forecast) -> Aim {
  if @is_clipped() { clipped_aim } else { (@expected_level(forecast) + one_count / 2) >> 8 }
}

pub inline fn pinned_to(count: Count) -> Aim { first_pin + count }

inline fn is_pin(aim: Aim) -> Bool { aim >= first_pin }

pub inline fn miss_of(count: Count, aim: Aim) -> Miss {
  count - if is_pin(aim) { aim - first_pin } else { aim }
}

pub inline fn expected_count(aim: Aim, offset: Residual) -> Count {
  (if is_pin(aim) { aim - first_pin } else { aim + offset }).clamp(0, max_count)
}

pub inline fn residual_of(count: Count, expected: Count) -> Residual {
  claim count_of(result, expected) == count

  scales.wrapped(count - expected)
}

pub inline fn count_of(residual: Residual, expected: Count) -> Count {
  (expected + residual) & 0xffff
}

pub inline fn Pixel.noise_scale(self, forecast: Forecast, unrest: Unrest) -> Scale {
  quarter_octaves = (unrest + @noise + forecast.gains.spread() + 4) >> 3
  if @is_clipped() { 0 } else { quarter_octaves.clamp(0, max_scale) }
}

// The size of a miss, in 64ths of the standard deviation that was expected, up to six of those.
const max_surprise = 6 * 64
pub type Surprise = i32 where 0 <= it <= max_surprise

// The mean, when the scale is right.
pub const usual_surprise = 51

// All that's known of a pixel's read, once its count is. `noise_scale` is what it's judged by,
// which may not be the scale that it was coded by.
//
// A channel's offset is measured against its pixels' lines, so it includes any error that those
// share. `shared` are the gains by which the offset corrects that. Without it, the offsets of the
// first two reads would stay in every slope for good.
pub data Reading {
  forecast: Forecast,
  noise_scale: Scale,
  count: Count,
  offset: Residual,
  shared: Gains,
}

inline fn Reading.without_offset(self) -> i32 { (@count - @offset) * one_count }
inline fn Reading.shared_level(self) -> i32 { @offset * @shared.level() }
inline fn Reading.shared_slope(self) -> i32 { rounded(@offset * @shared.slope(), 4) }

// The level that the pixel is at, going by this read alone.
pub inline fn Reading.level(self) -> Level {
  if @count == max_count { max_level } else { to_level(@without_offset() + @shared_level()) }
}

inline fn Pixel.miss(self, reading: Reading) -> i32 {
  reading.without_offset() - @expected_level(reading.forecast)
}

pub inline fn Pixel.surprise(self, reading: Reading) -> Surprise {
  // To divide by some quarters of an octave, multiply by the rest of the octave.
  scale = reading.noise_scale
  miss = @miss(reading)
  in_octave = min(max(miss, -miss) >> (scale >> 2), max_surprise)
  surprise = (in_octave * scales.quarter_octaves(4 - (scale & 3))) >> 4
  if @is_clipped() { usual_surprise } else { min(surprise, max_surprise) }
}

// How far the count is above the one that was expected.
pub inline fn Pixel.step(self, reading: Reading) -> i32 {
  reading.count - expected_count(@aim(reading.forecast), reading.offset)
}

// Whether the count is too far from the pixel's line to be noise.
pub inline fn Pixel.jumps(self, reading: Reading) -> Bool {
  (@age >= age_with_slope) & scales.is_event(@step(reading), reading.noise_scale)
}

// Noise or a wrong forecast can make any pixel jump a little, which mustn't hide a ray in its next
// read. So its last jump is forgotten if, by its own counts, this one is far larger.
pub inline fn Pixel.facing(self, reading: Reading, past: History, edition: Edition) -> Pixel {
  claim result == Pixel { ..self, has_jumped: result.has_jumped }
  claim @has_jumped or not result.has_jumped

  step = @step(reading)
  last_step = past.last - past.before_last - (reading.forecast.response.rise(@slope) >> 8)
  dwarfs_last = (step > 4 * last_step.abs()) & (2 * past.extra_gain(reading.count) > step)
  Pixel { ..self, has_jumped: @has_jumped & (not (dwarfs_last & edition.has(:dwarfed_jumps))) }
}

// A second jump in a row means that the slope is wrong, as it is when a pixel has filled.
inline fn Pixel.needs_new_slope(self, reading: Reading) -> Bool {
  (@age < age_with_slope) | (@has_jumped & @jumps(reading))
}

// A ray can only add charge, so only a lone jump upward can be one.
inline fn Pixel.jumps_up(self, reading: Reading) -> Bool {
  // Every lone rise of more than five standard deviations and a count is one, and nothing else is.
  claim result
    == (@age >= 2
      and not @has_jumped
      and (@step(reading) - 1) * 128 > 5 * scales.deviation(reading.noise_scale))

  @jumps(reading) & (not @has_jumped) & (@step(reading) > 0)
}

// Every lone jump is coded and followed in the same way, and files that are already packed rely on
// that. But it's only called a ray if the pixel's own counts bear it out.
pub fn Pixel.is_hit_by_ray(self, reading: Reading, past: History) -> Bool {
  // Its gain beats the last one, and zero, by more than three times the root of that and a count.
  claim {
    last_gain = max(past.last - past.before_last, 0)
    excess = reading.count - past.last - last_gain - 1
    result == (@jumps_up(reading) and excess > 0 and excess * excess > 9 * last_gain)
  }

  @jumps_up(reading) and past.speeds_up(reading.count)
}

// A pixel that goes on at its old rate, slows down or stops hasn't been hit, whatever was forecast.
pub proof fn filling_is_no_ray(pixel: Pixel, reading: Reading, past: History, a: Count, b: Count) {
  require reading.count - b <= b - a + 1 or reading.count <= b
  claim not pixel.is_hit_by_ray(reading, past.after(a).after(b))
}

pub inline fn Pixel.after(self, reading: Reading) -> Pixel {
  // A jump upward, as every cosmic ray is, leaves the slope alone, and how sure that is.
  claim if @jumps_up(reading) { result.slope == @slope and result.age == @age }

  // It moves the level to the count that was read, less the channel's passing offset.
  claim if @jumps_up(reading) and reading.count < 65_535 {
    passing = reading.offset * (256 - reading.shared.level())
    result.level == (reading.count * 256 - passing).clamp(0, 65_535 * 256)
  }

  jumps = @jumps(reading)
  next = if @needs_new_slope(reading) {
    @restarted(reading)
  } else if jumps {
    @shifted(reading)
  } else {
    @corrected(reading)
  }

  Pixel {
    ..next,
    noise: if @age < age_with_slope { @noise } else { @noise_after(@surprise(reading)) },
    has_jumped: jumps,
  }
}

// Moves the whole line, so that it passes through the read.
inline fn Pixel.shifted(self, reading: Reading) -> Pixel {
  Pixel { ..self, level: reading.level() }
}

// Moves the level and the slope a part of the way toward the read.
inline fn Pixel.corrected(self, reading: Reading) -> Pixel {
  // In sixteenths of a count, and limited so that the products fit.
  miss = ((@miss(reading) + 8) >> 4).clamp(-(1 << 17), 1 << 17)
  trust = reading.forecast.gains
  level = @expected_level(reading.forecast) + rounded(miss * trust.level(), level_gain_bits - 4)
  slope = @slope + rounded(miss * trust.slope(), slope_gain_bits - 4)
  Pixel {
    ..self,
    level: if reading.count == max_count {
      max_level
    } else {
      to_level(level + reading.shared_level())
    },
    slope: to_slope(slope + reading.shared_slope()),
    age: min(@age + 1, max_age),
  }
}

// Starts a new line, through this read and the one before.
inline fn Pixel.restarted(self, reading: Reading) -> Pixel {
  rise = reading.without_offset() - @level + reading.shared_slope()
  Pixel {
    ..self,
    level: reading.level(),
    slope: if @age == 0 { 0 } else { to_slope(reading.forecast.response.slope(rise)) },
    age: min(@age + 1, age_with_slope),
  }
}

// Follows the last 35 or so surprises, and leans a little toward being typical.
inline fn Pixel.noise_after(self, surprise: Surprise) -> Noise {
  (@noise + rounded(4 * (surprise - usual_surprise) - @noise, 7)).clamp(-128, 127)
}

inline fn rounded(n: i32, bits: Int) -> i32 { (n + (i32(1) << (bits - 1))) >> bits }

// An estimate is only a guess at the next count, so one that leaves its range is held at the edge.
inline fn to_level(n: i32) -> Level { n.clamp(0, max_level) }
inline fn to_slope(n: i32) -> Slope { n.clamp(-(1 << 24), (1 << 24) - 1) }
