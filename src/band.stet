// A band is a run of whole rows that's coded by itself, so that each can have its own core.
//
// Packing and unpacking take the same steps for each row: forecast it, code how it differs from the
// forecast, and learn from it. Only the middle step has a direction.

part proofs/band, proofs/band_rays

import ./channels { Offsets }
import ./curve { Curve }
import ./detector { Detector }
import ./edition { Edition }
import ./finder { Finder, Ray }
import ./history { History }
import ./pixel { Miss }
import ./ramps { Ramps }
import ./residuals { Reader, Source, Tape, Writer, blank_tape, is_readable }
import ./row { Row }
import ./scales { Residual }

// This keeps every size in a packed band well within 32 bits.
pub const max_pixels = 1 << 18

// There's only a finder if rays are wanted.
pub type Band { pub readonly ramps: Ramps, pub readonly finder: Finder? }
  claim @ramps.detector.pixels() <= max_pixels
  claim every method { @ramps.detector == old @ramps.detector }

// `detector` is the shape of just this band.
pub fn Band.new(detector: Detector, lists_rays: Bool = false, edition: Edition = :second) -> Band {
  require detector.pixels() <= max_pixels

  Band { ramps: Ramps(detector, edition), finder: if lists_rays { Finder() } else { none } }
}

// Whether `packed` is what `pack` makes of a read, and `after` is what it then knows.
pub spec fn is_packed(before: Ramps, raw: [u8], curve: Curve, packed: [u8], after: Ramps) -> Bool {
  opaque

  claim if result { raw.size == before.detector.read_bytes() }

  raw.size == before.detector.read_bytes()
    and Read { ramps: before, raw, curve }.leaves(after)
    and (packed == raw
      or (packed.size < raw.size and Read { ramps: before, raw, curve }.is_coded_as(packed)))
}

// A band that coding wouldn't shrink is kept raw, and is known by its size.
pub fn Band.pack(edit self, raw: [u8], curve: Curve) -> List<u8> {
  require raw.size == @ramps.detector.read_bytes()
  claim result.size <= raw.size
  claim is_packed(old @ramps, raw, curve, result, @ramps)

  packed = @encode(raw, curve)
  if packed.size < raw.size { packed } else { copy raw }
}

// Whether whatever was packed is restored, and the unpacker then knows what the packer did.
pub spec fn restores(
  before: Ramps,
  packed: [u8],
  curve: Curve,
  restored: List<u8>?,
  now: Ramps,
) -> Bool {
  opaque

  every raw: List<u8>, after: Ramps {
    if is_packed(before, raw, curve, packed, after) { restored == raw and now == after }
  }
}

// Returns none if the bytes aren't a packed band. Then no more reads can be unpacked.
pub fn Band.unpack(edit self, packed: [u8], curve: Curve) -> List<u8>? {
  claim restores(old @ramps, packed, curve, result, @ramps)
  claim if result is some(raw) { (old self).has_watched(raw, self) }

  if packed.size != @ramps.detector.read_bytes() { return @decode(packed, curve) }
  _ = @encode(packed, curve)  // This learns what the packer did.
  copy packed
}

// What encoding carries from one row to the next. `row` and `misses` are scratch space.
type Encoding { row: Row, misses: List<Miss>, offsets: Offsets, writer: Writer }

fn Encoding.new(detector: Detector, edition: Edition) -> Encoding {
  Encoding {
    row: Row(detector.width),
    misses: List.filled(detector.width, Miss(0)),
    offsets: Offsets(detector.channels, edition),
    writer: Writer(detector.width),
  }
}

internal fn Band.encode(edit self, raw: [u8], curve: Curve) -> List<u8> {
  require raw.size == @ramps.detector.read_bytes()
  spec read = Read { ramps: old @ramps, raw, curve }
  claim read.leaves(@ramps) and if result.size <= residuals.max_bytes { read.is_coded_as(result) }
  claim (old self).has_watched(raw, self)
  claim never panics

  detector = @ramps.detector
  var encoding = Encoding(detector, @ramps.edition)
  for y in 0..detector.height {
    invariant read.stage(y) == Stage { ramps: @ramps, encoding }
    invariant (old self).has_watched_rows(raw, y, self)
    invariant is_ready_for(y, detector, encoding.row, encoding.offsets)
    invariant encoding.misses.size == detector.width
    invariant encoding.writer.tape().follows(blank_tape(detector.width), y * 5 * detector.width)

    spec before = self
    @ramps.forecast_row(y, curve, edit encoding.row)
    spec forecast = self
    encoding.put_row(raw[detector.row_start(y)..detector.row_start(y + 1)])
    @learn_row(y, encoding.row)
    proof row_is_watched(old self, y, before, forecast, encoding.row, self, raw, raw)
  }

  @ramps.end_read(encoding.offsets)
  encoding.writer.finish()
}

// Writes how a raw row differs from the forecast that's in `row`.
fn Encoding.put_row(edit self, raw: [u8]) {
  claim (old self).is_row_written(raw, self)
  claim @row.has_counts(raw) and @offsets.has_one_more_row(old @offsets)

  @row.load(raw, edit @misses)
  @offsets.put(@misses, @row.coding_scales, @row.suspects, edit @writer)
  spec between = @writer.tape()
  @offsets.spread(edit @row.offsets)
  @row.subtract()
  @writer.put_row(@row.residuals, @row.coding_scales)
  prove (old self).is_row_written_by(raw, between, self)
}

type Decoding { row: Row, offsets: Offsets, reader: Reader }

fn Band.decode(edit self, packed: [u8], curve: Curve) -> List<u8>? {
  claim never panics
  claim every raw: List<u8> {
    read = Read { ramps: old @ramps, raw, curve }
    if read.is_coded_as(packed) { result == raw and read.leaves(@ramps) }
  }

  claim if result is some(raw) { (old self).has_watched(raw, self) }

  detector = @ramps.detector
  reader = try Reader.open(packed, detector.width)
  offsets = Offsets(detector.channels, @ramps.edition)
  var decoding = Decoding { row: Row(detector.width), offsets, reader }
  var restored = List.filled(detector.read_bytes(), u8(0))
  spec source = decoding.reader.source()
  prove every raw: List<u8> {
    read = Read { ramps: @ramps, raw, curve }
    if read.is_coded_as(packed) {
      read.is_in(source) and decoding.reader.tape() == blank_tape(detector.width)
    }
  }

  for y in 0..detector.height {
    invariant decoding.reader.source() == source and restored.size == detector.read_bytes()
    invariant (old self).has_watched_rows(restored, y, self)
    invariant is_ready_for(y, detector, decoding.row, decoding.offsets)
    invariant every raw: List<u8> {
      read = Read { ramps: old @ramps, raw, curve }
      if read.is_coded_as(packed) {
        read.is_decoded(y, Progress { ramps: @ramps, decoding, restored })
      }
    }

    spec before = Progress { ramps: @ramps, decoding, restored }
    spec band_before = self
    @ramps.forecast_row(y, curve, edit decoding.row)
    spec band_forecast = self
    spec forecast = Progress { ramps: @ramps, decoding, restored }
    decoding.get_row(edit restored[detector.row_start(y)..detector.row_start(y + 1)])
    @learn_row(y, decoding.row)
    proof row_is_watched(
      old self,
      y,
      band_before,
      band_forecast,
      decoding.row,
      self,
      before.restored,
      restored,
    )
    spec after = Progress { ramps: @ramps, decoding, restored }
    prove is_decoding_step(detector, y, curve, before, forecast, after)
    prove every raw: List<u8> {
      read = Read { ramps: old @ramps, raw, curve }
      if read.is_coded_as(packed) { read.is_decoded(y + 1, after) }
    } by {
      row_is_decoded(Read { ramps: old @ramps, raw, curve }, y, before, forecast, after)
    }
  }

  @ramps.end_read(decoding.offsets)
  if decoding.reader.is_finished() { restored } else { none }
}

// Restores a raw row, from the forecast that's in `row`.
fn Decoding.get_row(edit self, edit raw: [u8]) {
  claim @reader.source() == (old @reader).source()
  claim (old self).reads_row(raw, self)
  claim @row.has_counts(raw) and @offsets.has_one_more_row(old @offsets)

  @offsets.get(edit @reader)
  @offsets.spread(edit @row.offsets)
  @reader.get_row(@row.coding_scales, edit @row.residuals)
  @row.restore(edit raw)
  prove every before: Encoding, written: List<u8>, between: Tape, after: Encoding {
    if before.is_row_written_by(written, between, after)
        and (old self).matches(before)
        and after.writer.tape().holds(@reader.source()) {
      raw == written and @matches(after)
    }
  } by {
    prove between.holds(@reader.source()) and @offsets == after.offsets
    prove @row.residuals == after.row.residuals
    row.residuals_settle_row(@row, raw, after.row, written)
  }
}

fn Band.learn_row(edit self, y: Size, row: Row) {
  claim learned(old @ramps, y, row) == @ramps
  claim (old self).learns_row(y, row, self)

  if edit @finder is some(finder) {
    finder.scan_row(y, @ramps.rows[y], row, @ramps.shared_gains(), @ramps.edition)
  }

  @ramps.learn_row(y, row)
}
