// A band is a run of whole rows that's coded by itself, so that each can have its own core.
//
// Packing and unpacking take the same steps for each row: forecast it, code how it differs from the
// forecast, and learn from it. Only the middle step has a direction.

import ./channels { Offsets }
import ./curve { Curve, Survey, linear, min_surveyed_slope }
import ./detector { Detector, count_bytes }
import ./gains { Age, Gains, age_with_slope, max_age }
import ./mood { Mood }
import ./pixel { Forecast, Pixel, Reading, Stored, Unrest, expected_count }
import ./residuals { Reader, Writer }
import ./scales { Scale }

// One row in this many is surveyed.
const survey_stride = 8

pub type Band {
  detector: Detector,
  pixels: List<Stored>,
  reads: Age = 0,  // stops counting at max_age
  mood: Mood = Mood(),
  usual_offset: Size = 0,  // in the latest read
}

// `detector` is the shape of just this band.
pub fn Band.new(detector: Detector) -> Band {
  Band { detector, pixels: List.filled(detector.pixels(), Pixel {}.stored()) }
}

// Compares a sample of the next read with the pixels' slopes.
pub fn Band.survey(self, raw: [u8]) -> Survey {
  require raw.size == @detector.read_bytes()

  var survey = Survey()
  min_slope = min_surveyed_slope(@usual_offset)
  for y in 0..@detector.height by survey_stride {
    for at in y * @detector.width..(y + 1) * @detector.width {
      @pixels[at].pixel().report(raw.load_le16(at * count_bytes), min_slope, edit survey)
    }
  }

  survey
}

// A band that coding wouldn't shrink is kept raw, and is known by its size.
pub fn Band.pack(edit self, raw: [u8], curve: Curve) -> List<u8> {
  require raw.size == @detector.read_bytes()
  claim result.size <= raw.size

  packed = @encode(raw, curve)
  if packed.size < raw.size { packed } else { copy raw }
}

// Returns none if the bytes aren't a packed band. Then no more reads can be unpacked.
pub fn Band.unpack(edit self, packed: [u8], curve: Curve) -> List<u8>? {
  if packed.size != @detector.read_bytes() { return @decode(packed, curve) }
  _ = @encode(packed, curve)  // This learns what the packer did.
  copy packed
}

fn Band.encode(edit self, raw: [u8], curve: Curve) -> List<u8> {
  require raw.size == @detector.read_bytes()

  var row = Row(@detector), writer = Writer(), packed = List<u8>()
  var offsets = Offsets(@detector.channels)
  row_bytes = @detector.width * count_bytes
  for y in 0..@detector.height {
    @forecast_row(y, curve, edit row)
    load_counts(raw[y * row_bytes..(y + 1) * row_bytes], edit row.counts)
    find_misses(row.counts, row.aims, edit row.misses)
    offsets.put(row.misses, row.scales, edit writer)
    offsets.spread(edit row.offsets)
    subtract(row.counts, row.aims, row.offsets, edit row.residuals)
    writer.put_row(row.residuals, row.scales)
    @learn_row(y, row)
  }

  @end_read(offsets)
  writer.finish(edit packed)
  packed
}

fn Band.decode(edit self, packed: [u8], curve: Curve) -> List<u8>? {
  var reader = try Reader.open(packed)
  var row = Row(@detector), raw = List.filled(@detector.read_bytes(), u8(0))
  var offsets = Offsets(@detector.channels)
  row_bytes = @detector.width * count_bytes
  for y in 0..@detector.height {
    @forecast_row(y, curve, edit row)
    offsets.get(edit reader)
    offsets.spread(edit row.offsets)
    reader.get_row(row.scales, edit row.residuals)
    add(row.aims, row.offsets, row.residuals, edit row.counts)
    store_counts(row.counts, edit raw[y * row_bytes..(y + 1) * row_bytes])
    @learn_row(y, row)
  }

  @end_read(offsets)
  if reader.is_finished() { raw } else { none }
}

fn Band.end_read(edit self, offsets: Offsets) {
  @mood.end_read(@reads)
  @reads = min(@reads + 1, max_age)
  @usual_offset = offsets.usual_size()
}

// The work on one row, with an item for each pixel.
type Row {
  forecasts: List<Forecast>,
  scales: List<Scale>,
  aims: List<i32>,
  misses: List<i32>,
  offsets: List<i16>,
  residuals: List<i16>,
  counts: List<u16>,
}

fn Row.new(detector: Detector) -> Row {
  Row {
    forecasts: List.filled(detector.width, Forecast {
      response: linear,
      gains: gains.for_pixel(0, 0),
    }),
    scales: List.filled(detector.width, Scale(0)),
    aims: List.filled(detector.width, i32(0)),
    misses: List.filled(detector.width, i32(0)),
    offsets: List.filled(detector.width, i16(0)),
    residuals: List.filled(detector.width, i16(0)),
    counts: List.filled(detector.width, u16(0)),
  }
}

fn Band.forecast_row(edit self, y: Size, curve: Curve, edit row: Row) {
  start = y * @detector.width
  end = start + @detector.width
  if @reads < age_with_slope and y > 0 {
    seed(@pixels[start - @detector.width..start], edit @pixels[start..end])
  }

  if @mood.memory() < max_age { forget(edit @pixels[start..end], @mood.memory()) }
  forecast(@pixels[start..end], curve, edit row.forecasts)
  predict(@pixels[start..end], row.forecasts, @mood.unrest, edit row.aims, edit row.scales)
}

fn Band.learn_row(edit self, y: Size, row: Row) {
  start = y * @detector.width
  surprise = learn(
    edit @pixels[start..start + @detector.width],
    row.forecasts,
    row.scales,
    row.counts,
    row.offsets,
    gains.for_pixel(min(@reads, @mood.memory()), 0),
  )

  @mood.end_row(surprise, @detector.width)
}

simd fn seed(above: [Stored], edit pixels: [Stored]) {
  require above.size == pixels.size

  for x in 0..pixels.size {
    pixels[x] = pixels[x].pixel().seeded(above[x].pixel()).stored()
  }
}

simd fn forget(edit pixels: [Stored], memory: Age) {
  for x in 0..pixels.size { pixels[x] = pixels[x].pixel().no_older_than(memory).stored() }
}

simd fn forecast(pixels: [Stored], curve: Curve, edit forecasts: [Forecast]) {
  require forecasts.size == pixels.size

  for x in 0..pixels.size { forecasts[x] = pixels[x].pixel().forecast(curve.responses) }
}

simd fn predict(
  pixels: [Stored],
  forecasts: [Forecast],
  unrest: Unrest,
  edit aims: [i32],
  edit row_scales: [Scale],
) {
  require forecasts.size == pixels.size, aims.size == pixels.size
  require row_scales.size == pixels.size

  for x in 0..pixels.size {
    known = pixels[x].pixel()
    aims[x] = known.aim(forecasts[x])
    row_scales[x] = known.scale(forecasts[x], unrest)
  }
}

// A few wild pixels shouldn't make a whole row seem noisy. This is 2.5 standard deviations.
const max_counted_surprise = 160

// Returns the row's total surprise.
simd fn learn(
  edit pixels: [Stored],
  forecasts: [Forecast],
  row_scales: [Scale],
  counts: [u16],
  offsets: [i16],
  shared: Gains,
) -> Int {
  require pixels.size <= 65_535, offsets.size == pixels.size
  require forecasts.size == pixels.size, row_scales.size == pixels.size, counts.size == pixels.size

  var surprise: i32 = 0
  for x in 0..pixels.size {
    known = pixels[x].pixel()
    reading = Reading {
      forecast: forecasts[x],
      scale: row_scales[x],
      count: counts[x],
      offset: offsets[x],
      shared,
    }

    surprise += min(known.surprise(reading), max_counted_surprise)
    pixels[x] = known.after(reading).stored()
  }

  surprise
}

simd fn find_misses(counts: [u16], aims: [i32], edit misses: [i32]) {
  require aims.size == counts.size, misses.size == counts.size

  for x in 0..counts.size { misses[x] = i32(counts[x]) - aims[x] }
}

// Residuals wrap, so any count can be reached from any forecast.
simd fn subtract(counts: [u16], aims: [i32], offsets: [i16], edit residuals: [i16]) {
  require aims.size == counts.size, offsets.size == counts.size, residuals.size == counts.size

  for x in 0..counts.size {
    residuals[x] = i16.wrap(counts[x] -% expected_count(aims[x], offsets[x]))
  }
}

simd fn add(aims: [i32], offsets: [i16], residuals: [i16], edit counts: [u16]) {
  require aims.size == counts.size, offsets.size == counts.size, residuals.size == counts.size

  for x in 0..counts.size {
    counts[x] = expected_count(aims[x], offsets[x]) +% u16.wrap(residuals[x])
  }
}

simd fn load_counts(raw: [u8], edit counts: [u16]) {
  require raw.size == counts.size * count_bytes

  for x in 0..counts.size { counts[x] = raw.load_le16(x * count_bytes) }
}

simd fn store_counts(counts: [u16], edit raw: [u8]) {
  require raw.size == counts.size * count_bytes

  for x in 0..counts.size { raw.store_le16(x * count_bytes, counts[x]) }
}
