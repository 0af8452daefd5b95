// The work on one row of pixels, as vector loops. Each list has an item for each pixel, and all the
// items are 32 bits wide, since a loop that mixes widths spends most of its time converting them.

import cpu/simd
import cpu/simd512
import ./curve { Curve, Response, linear }
import ./detector { Extent, count_bytes }
import ./edition { Edition }
import ./gains { Age, Gains }
import ./history { History }
import ./pixel { Aim, Count, Forecast, Miss, Pixel, Reading, Stored, Unrest, expected_count }
import ./scales { Residual, Scale }
import ./tally { Counter, Tally }

// What's kept of a row between reads. The three words of each pixel are in separate lists.
pub type Pixels { level_words: List<i32>, slope_words: List<i32>, history_words: List<i32> }
  where level_words.size == slope_words.size and level_words.size == history_words.size

pub fn Pixels.new(width: Extent) -> Pixels {
  blank = Pixel {}.stored()
  Pixels {
    level_words: List.filled(width, blank.level_and_noise),
    slope_words: List.filled(width, blank.slope_and_age),
    history_words: List.filled(width, History {}.word()),
  }
}

pub inline fn Pixels.size(self) -> Size { @level_words.size }

pub inline fn Pixels.at(self, x: Size) -> Pixel {
  require x < @size()

  Stored { level_and_noise: @level_words[x], slope_and_age: @slope_words[x] }.pixel()
}

pub inline fn Pixels.history(self, x: Size) -> History {
  require x < @size()

  History.from_word(@history_words[x])
}

// Pixel x, as it's judged by this reading.
pub inline fn Pixels.facing(self, x: Size, reading: Reading, edition: Edition) -> Pixel {
  require x < @size()

  @at(x).facing(reading, @history(x), edition)
}

pub spec fn Pixels.has_histories_of(self, other: Pixels) -> Bool {
  @history_words == other.history_words
}

inline fn Pixels.set(edit self, x: Size, known: Pixel) {
  require x < @size()

  stored = known.stored()
  (@level_words[x], @slope_words[x]) = (stored.level_and_noise, stored.slope_and_age)
}

pub simd fn Pixels.seed(edit self, above: Pixels) {
  require above.size() == @size()
  claim every x in 0..@size() { @at(x) == (old self).at(x).seeded(above.at(x)) }
  claim @has_histories_of(old self)

  for x in 0..@size() { @set(x, @at(x).seeded(above.at(x))) }
}

pub simd fn Pixels.forget(edit self, memory: Age) {
  claim every x in 0..@size() { @at(x) == (old self).at(x).no_older_than(memory) }
  claim @has_histories_of(old self)

  for x in 0..@size() { @set(x, @at(x).no_older_than(memory)) }
}

// What's expected of a whole row.
pub data Outlook {
  edition: Edition,
  unrest: Unrest,
  bright_slope: i32,
  relief: Scale,  // comes off the scale that a bright pixel is coded by
  pins: Bool,     // whether still pixels are coded as if they'll stay so
}

// A bright pixel climbs so much faster than the sky that it has photon noise of its own.
inline fn Outlook.is_bright(self, known: Pixel) -> Bool { known.slope > @bright_slope }

// A count is coded by `coding_scales`, and judged by `noise_scales`. A wrong guess that a pixel
// will be quiet then only costs bits, and doesn't make it seem to jump.
pub type Row {
  responses: List<Response>,
  trusts: List<Gains>,
  aims: List<Aim>,
  noise_scales: List<Scale>,
  pub readonly counts: List<Count>,
  pub readonly coding_scales: List<Scale>,
  pub readonly suspects: List<Bool>,  // those that may be dead, or filling
  pub offsets: List<Residual>,
  pub residuals: List<Residual>,
}

pub fn Row.has_width(self, width: Int) -> Bool {
  @responses.size == width
    and @trusts.size == width
    and @aims.size == width
    and @noise_scales.size == width
    and @counts.size == width
    and @coding_scales.size == width
    and @suspects.size == width
    and @offsets.size == width
    and @residuals.size == width
}

pub fn Row.new(width: Extent) -> Row {
  Row {
    responses: List.filled(width, linear),
    trusts: List.filled(width, gains.for_pixel(0, 0)),
    aims: List.filled(width, Aim(0)),
    noise_scales: List.filled(width, Scale(0)),
    counts: List.filled(width, Count(0)),
    coding_scales: List.filled(width, Scale(0)),
    suspects: List.filled(width, false),
    offsets: List.filled(width, Residual(0)),
    residuals: List.filled(width, Residual(0)),
  }
}

// Works out each pixel's aim and scales.
pub simd fn Row.forecast(edit self, pixels: Pixels, curve: Curve, outlook: Outlook) {
  require @responses.size == pixels.size(), @trusts.size == pixels.size()
  require @aims.size == pixels.size(), @coding_scales.size == pixels.size()
  require @noise_scales.size == pixels.size(), @suspects.size == pixels.size()

  simd512.enable()
  simd.enable_gathers()

  // Tables are only read by gather instructions in a loop of a fixed length.
  var x: Size = 0
  while x + 16 <= pixels.size() {
    for k in 0..16 { @forecast_one(x + k, pixels.at(x + k), curve, outlook) }

    x += 16
  }

  for last in x..pixels.size() { @forecast_one(last, pixels.at(last), curve, outlook) }
  @single_out(pixels, outlook)
}

inline fn Row.forecast_one(edit self, x: Size, known: Pixel, curve: Curve, outlook: Outlook) {
  require x < @responses.size, x < @trusts.size, x < @aims.size, x < @noise_scales.size

  forecast = known.forecast(curve.responses, outlook.edition)
  @responses[x] = forecast.response
  @trusts[x] = forecast.gains
  @aims[x] = known.aim(forecast)
  @noise_scales[x] = known.noise_scale(forecast, outlook.unrest)
}

// Treats the bright and the pinned pixels apart. In the loop above, this would cost it AVX-512.
simd fn Row.single_out(edit self, pixels: Pixels, outlook: Outlook) {
  require @aims.size == pixels.size(), @noise_scales.size == pixels.size()
  require @coding_scales.size == pixels.size(), @suspects.size == pixels.size()

  simd512.enable()
  for x in 0..pixels.size() {
    (known, past) = (pixels.at(x), pixels.history(x))
    is_bright = outlook.is_bright(known)
    is_pinned = outlook.pins & past.is_still()
    relieved = max(@noise_scales[x] - (if is_bright { outlook.relief } else { 0 }), 0)
    @aims[x] = if is_pinned { pixel.pinned_to(past.last) } else { @aims[x] }
    @coding_scales[x] = if is_pinned { 0 } else { relieved }
    @suspects[x] = outlook.edition.has(:suspects) & (is_bright | is_pinned | known.has_jumped)
  }
}

pub spec fn Row.has_forecast_of(self, other: Row) -> Bool {
  @responses == other.responses
    and @trusts == other.trusts
    and @aims == other.aims
    and @coding_scales == other.coding_scales
    and @noise_scales == other.noise_scales
    and @suspects == other.suspects
    and @counts.size == other.counts.size
    and @residuals.size == other.residuals.size
}

pub spec fn Row.has_counts(self, raw: [u8]) -> Bool {
  raw.size == 2 * @counts.size and every x in 0..@counts.size { @counts[x] == raw.load_le16(2 * x) }
}

// Whether each count is the one that its residual stands for.
pub spec fn Row.adds_up(self) -> Bool {
  @aims.size == @counts.size
    and @offsets.size == @counts.size
    and @residuals.size == @counts.size
    and every x in 0..@counts.size {
      @counts[x] == pixel.count_of(@residuals[x], expected_count(@aims[x], @offsets[x]))
    }
}

// Takes the counts from a raw row, and works out how far each is from its aim.
pub simd fn Row.load(edit self, raw: [u8], edit misses: [Miss]) {
  require raw.size == @counts.size * count_bytes
  require @aims.size == @counts.size, misses.size == @counts.size
  claim @has_counts(raw) and self == Row { ..old self, counts: @counts }

  simd512.enable()
  for x in 0..@counts.size {
    @counts[x] = i32(raw.load_le16(x * count_bytes))
    misses[x] = pixel.miss_of(@counts[x], @aims[x])
  }
}

// Works out the residuals, from the counts and the offsets.
pub simd fn Row.subtract(edit self) {
  require @aims.size == @counts.size, @offsets.size == @counts.size, @residuals.size == @counts.size
  claim @adds_up() and self == Row { ..old self, residuals: @residuals }

  simd512.enable()
  for x in 0..@counts.size {
    @residuals[x] = pixel.residual_of(@counts[x], expected_count(@aims[x], @offsets[x]))
  }
}

// Works out the counts, from the residuals and the offsets, and writes them as a raw row.
pub simd fn Row.restore(edit self, edit raw: [u8]) {
  require raw.size == @counts.size * count_bytes
  require @aims.size == @counts.size, @offsets.size == @counts.size, @residuals.size == @counts.size
  claim @adds_up() and @has_counts(raw) and self == Row { ..old self, counts: @counts }

  simd512.enable()
  for x in 0..@counts.size {
    @counts[x] = pixel.count_of(@residuals[x], expected_count(@aims[x], @offsets[x]))
    raw.store_le16(x * count_bytes, u16(@counts[x]))
  }
}

// A forecast, the offsets and the residuals settle the rest of a row, and its raw bytes.
pub proof fn residuals_settle_row(a: Row, a_raw: [u8], b: Row, b_raw: [u8]) {
  require a.adds_up(), b.adds_up(), a.has_counts(a_raw), b.has_counts(b_raw)
  require a.has_forecast_of(b), a.offsets == b.offsets, a.residuals == b.residuals
  claim a == b and a_raw == b_raw
}

pub inline fn Row.reading(self, x: Size, shared: Gains) -> Reading {
  require x < @responses.size,
    x < @trusts.size,
    x < @noise_scales.size,
    x < @counts.size,
    x < @offsets.size

  forecast = Forecast { response: @responses[x], gains: @trusts[x] }
  Reading {
    forecast,
    noise_scale: @noise_scales[x],
    count: @counts[x],
    offset: @offsets[x],
    shared,
  }
}

// Whether each pixel has learned from its own reading.
pub spec fn Row.has_taught(
  self,
  before: Pixels,
  shared: Gains,
  edition: Edition,
  after: Pixels,
) -> Bool {
  @has_width(before.size())
    and after.size() == before.size()
    and every x in 0..before.size() {
      after.at(x) == before.facing(x, @reading(x, shared), edition).after(@reading(x, shared))
    }
    and every x in 0..before.size() { after.history(x) == before.history(x).after(@counts[x]) }
}

// Brings the pixels up to date with the counts, and returns how well they were forecast. One loop
// does both, since both need each pixel's surprise.
pub simd fn Row.teach(self, edit pixels: Pixels, shared: Gains, outlook: Outlook) -> Tally {
  require pixels.size() <= 65_535, @has_width(pixels.size())
  claim @has_taught(old pixels, shared, outlook.edition, pixels)

  simd512.enable()
  var counter = Counter()
  for x in 0..pixels.size() {
    invariant every i in 0..x {
      pixels.at(i)
        == (old pixels).facing(i, @reading(i, shared), outlook.edition).after(@reading(i, shared))
    }

    invariant counter.is_within(x)

    (known, past, reading) = (pixels.at(x), pixels.history(x), @reading(x, shared))
    counter.note(known, past, reading, outlook.is_bright(known))
    pixels.set(x, known.facing(reading, past, outlook.edition).after(reading))
    pixels.history_words[x] = past.after(reading.count).word()
  }

  counter.tally(pixels.size())
}
