// A band is a run of whole rows that's coded by itself, so that each can have its own core.
//
// Packing and unpacking take the same steps for each row: forecast it, code how it differs from the
// forecast, and learn from it. Only the middle step has a direction.

import ./channels { Offsets }
import ./curve { Curve }
import ./detector { Detector }
import ./finder { Finder }
import ./ramps { Ramps }
import ./residuals { Reader, Writer }
import ./row { Row }

// There's only a finder if rays are wanted.
pub type Band { pub readonly ramps: Ramps, pub readonly finder: Finder? }

// `detector` is the shape of just this band.
pub fn Band.new(detector: Detector, lists_rays: Bool = false) -> Band {
  Band { ramps: Ramps(detector), finder: if lists_rays { Finder(detector) } else { none } }
}

// A band that coding wouldn't shrink is kept raw, and is known by its size.
pub fn Band.pack(edit self, raw: [u8], curve: Curve) -> List<u8> {
  require raw.size == @ramps.detector.read_bytes()
  claim result.size <= raw.size

  packed = @encode(raw, curve)
  if packed.size < raw.size { packed } else { copy raw }
}

// Returns none if the bytes aren't a packed band. Then no more reads can be unpacked.
pub fn Band.unpack(edit self, packed: [u8], curve: Curve) -> List<u8>? {
  if packed.size != @ramps.detector.read_bytes() { return @decode(packed, curve) }
  _ = @encode(packed, curve)  // This learns what the packer did.
  copy packed
}

fn Band.encode(edit self, raw: [u8], curve: Curve) -> List<u8> {
  require raw.size == @ramps.detector.read_bytes()

  detector = @ramps.detector
  var row = Row(detector.width), offsets = Offsets(detector.channels)
  var writer = Writer(detector.width), misses = List.filled(detector.width, i32(0))
  for y in 0..detector.height {
    @ramps.forecast_row(y, curve, edit row)
    row.load(raw[detector.row_start(y)..detector.row_start(y + 1)], edit misses)
    offsets.put(misses, row.scales, edit writer)
    offsets.spread(edit row.offsets)
    row.subtract()
    writer.put_row(row.residuals, row.scales)
    @learn_row(y, row)
  }

  @ramps.end_read(offsets)
  writer.finish()
}

fn Band.decode(edit self, packed: [u8], curve: Curve) -> List<u8>? {
  detector = @ramps.detector
  var reader = try Reader.open(packed, detector.width)
  var row = Row(detector.width), offsets = Offsets(detector.channels)
  var raw = List.filled(detector.read_bytes(), u8(0))
  for y in 0..detector.height {
    @ramps.forecast_row(y, curve, edit row)
    offsets.get(edit reader)
    offsets.spread(edit row.offsets)
    reader.get_row(row.scales, edit row.residuals)
    row.restore(edit raw[detector.row_start(y)..detector.row_start(y + 1)])
    @learn_row(y, row)
  }

  @ramps.end_read(offsets)
  if reader.is_finished() { raw } else { none }
}

fn Band.learn_row(edit self, y: Size, row: Row) {
  if edit @finder is some(finder) {
    finder.scan_row(y, @ramps.rows[y], row, @ramps.shared_gains())
  }

  @ramps.learn_row(y, row)
}
