// A band is a run of whole rows that's coded by itself, so that each can have its own core.
//
// Packing and unpacking take the same steps for each row: forecast it, code how it differs from the
// forecast, and learn from it. Only the middle step has a direction.

import ./channels { Offsets }
import ./curve { Curve, Survey, min_surveyed_slope }
import ./detector { Detector, count_bytes }
import ./gains { Age, age_with_slope, max_age }
import ./history { History }
import ./mood { Mood }
import ./residuals { Reader, Writer }
import ./row { Pixels, Row }

// One row in this many is surveyed.
const survey_stride = 8

// A cosmic ray that raised the pixel in column x of row y by this many counts.
pub data Ray { x: Int, y: Int, step: Int }

pub type Band {
  detector: Detector,
  rows: List<Pixels>,
  reads: Age = 0,  // stops counting at max_age
  mood: Mood = Mood(),
  usual_offset: Size = 0,          // in the latest read
  pub readonly rays: List<Ray>?,   // in the latest read, or none if they aren't wanted
  histories: List<List<History>>,  // by row, and empty unless rays are wanted
}

// `detector` is the shape of just this band.
pub fn Band.new(detector: Detector, lists_rays: Bool = false) -> Band {
  Band {
    detector,
    rows: List.filled(detector.height, Pixels(detector.width)),
    rays: if lists_rays { List<Ray>() } else { none },
    histories: if lists_rays {
      List.filled(detector.height, List.filled(detector.width, History {}))
    } else {
      []
    },
  }
}

// Compares a sample of the next read with the pixels' slopes.
pub fn Band.survey(self, raw: [u8]) -> Survey {
  require raw.size == @detector.read_bytes()

  var survey = Survey()
  min_slope = min_surveyed_slope(@usual_offset)
  for y in 0..@detector.height by survey_stride {
    pixels = @rows[y]
    counts = raw[y * @detector.width * count_bytes..]
    for x in 0..@detector.width {
      pixels.at(x).report(counts.load_le16(x * count_bytes), min_slope, edit survey)
    }
  }

  survey
}

// A band that coding wouldn't shrink is kept raw, and is known by its size.
pub fn Band.pack(edit self, raw: [u8], curve: Curve) -> List<u8> {
  require raw.size == @detector.read_bytes()
  claim result.size <= raw.size

  packed = @encode(raw, curve)
  if packed.size < raw.size { packed } else { copy raw }
}

// Returns none if the bytes aren't a packed band. Then no more reads can be unpacked.
pub fn Band.unpack(edit self, packed: [u8], curve: Curve) -> List<u8>? {
  if packed.size != @detector.read_bytes() { return @decode(packed, curve) }
  _ = @encode(packed, curve)  // This learns what the packer did.
  copy packed
}

fn Band.encode(edit self, raw: [u8], curve: Curve) -> List<u8> {
  require raw.size == @detector.read_bytes()

  var row = Row(@detector.width), writer = Writer(@detector.width)
  var offsets = Offsets(@detector.channels)
  row_bytes = @detector.width * count_bytes
  for y in 0..@detector.height {
    @forecast_row(y, curve, edit row)
    row.load(raw[y * row_bytes..(y + 1) * row_bytes])
    offsets.put(row.misses, row.scales, edit writer)
    offsets.spread(edit row.offsets)
    row.subtract()
    writer.put_row(row.residuals, row.scales)
    @learn_row(y, row)
  }

  @end_read(offsets)
  writer.finish()
}

fn Band.decode(edit self, packed: [u8], curve: Curve) -> List<u8>? {
  var reader = try Reader.open(packed, @detector.width)
  var row = Row(@detector.width), raw = List.filled(@detector.read_bytes(), u8(0))
  var offsets = Offsets(@detector.channels)
  row_bytes = @detector.width * count_bytes
  for y in 0..@detector.height {
    @forecast_row(y, curve, edit row)
    offsets.get(edit reader)
    offsets.spread(edit row.offsets)
    reader.get_row(row.scales, edit row.residuals)
    row.restore(edit raw[y * row_bytes..(y + 1) * row_bytes])
    @learn_row(y, row)
  }

  @end_read(offsets)
  if reader.is_finished() { raw } else { none }
}

fn Band.end_read(edit self, offsets: Offsets) {
  @mood.end_read(@reads)
  @reads = min(@reads + 1, max_age)
  @usual_offset = offsets.usual_size()
}

fn Band.forecast_row(edit self, y: Size, curve: Curve, edit row: Row) {
  if @reads < age_with_slope and y > 0 { @rows[y].seed(@rows[y - 1]) }
  if @mood.memory() < max_age { @rows[y].forget(@mood.memory()) }
  row.forecast(@rows[y], curve, @mood.unrest)
}

fn Band.learn_row(edit self, y: Size, row: Row) {
  shared = gains.for_pixel(min(@reads, @mood.memory()), 0)
  if edit @rays is some(rays) {
    if y == 0 { rays.clear() }
    row.each_ray(@rows[y], edit @histories[y], shared, (x, step) => rays.push(Ray { x, y, step }))
  }

  @mood.end_row(row.teach(edit @rows[y], shared), @detector.width)
}
