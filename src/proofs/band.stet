// Why unpacking a band retraces packing it, a row at a time.

part of band

// Whether the scratch space fits, and the offsets of y rows have been tallied.
spec fn is_ready_for(y: Int, detector: Detector, row: Row, offsets: Offsets) -> Bool {
  row.has_width(detector.width)
    and offsets.channels() == detector.channels
    and offsets.tallied() == y * detector.channels
}

// What the packer has at the top of a row.
data Stage { ramps: Ramps, encoding: Encoding }

// These run the real code on copies, so that claims can name its outcome. Nothing else calls them.
// To a proof, each is none if the code doesn't return.

fn first_stage(ramps: Ramps) -> Stage? {
  Stage { ramps, encoding: Encoding(ramps.detector, ramps.edition) }
}

fn forecasted(ramps: Ramps, y: Size, curve: Curve, row: Row) -> (Ramps, Row)? {
  var next = copy ramps, forecast = copy row
  next.forecast_row(y, curve, edit forecast)
  (next, forecast)
}

fn with_row(encoding: Encoding, raw: [u8]) -> Encoding? {
  claim if result is some(after) { encoding.is_row_written(raw, after) }

  var next = copy encoding
  next.put_row(raw)
  next
}

fn learned(ramps: Ramps, y: Size, row: Row) -> Ramps? {
  var next = copy ramps
  next.learn_row(y, row)
  next
}

fn ended(ramps: Ramps, offsets: Offsets) -> Ramps? {
  var next = copy ramps
  next.end_read(offsets)
  next
}

fn spread(offsets: Offsets, over: [Residual]) -> List<Residual>? {
  var next = copy over
  offsets.spread(edit next)
  next
}

// A read of a band, and what was known before it.
spec data Read { ramps: Ramps, raw: List<u8>, curve: Curve }

spec fn Read.raw_row(self, y: Int) -> [u8]? {
  size = 2 * @ramps.detector.width
  if 0 <= y and 0 <= y * size <= (y + 1) * size <= @raw.size <= 1 << 40 {
    @raw[y * size..(y + 1) * size]
  } else {
    none
  }
}

// What the packer has after this many rows.
spec fn Read.stage(self, rows: Int) -> Stage? {
  if rows <= 0 { return first_stage(@ramps) }
  if rows > 65_535 { return none }
  y = rows - 1
  before = try @stage(y)
  (ramps, row) = try forecasted(before.ramps, y, @curve, before.encoding.row)
  encoding = try with_row(Encoding { ..before.encoding, row }, try @raw_row(y))
  Stage { ramps: try learned(ramps, y, encoding.row), encoding }
}

spec fn Read.last_stage(self) -> Stage? { @stage(@ramps.detector.height) }

spec fn Read.leaves(self, after: Ramps) -> Bool {
  @last_stage() is some(last) and ended(last.ramps, last.encoding.offsets) == after
}

spec fn Read.is_coded_as(self, bytes: [u8]) -> Bool {
  @raw.size == @ramps.detector.read_bytes()
    and @last_stage() is some(last)
    and is_readable(last.encoding.writer.tape(), bytes, @ramps.detector.width)
}

spec fn Read.is_in(self, source: Source) -> Bool {
  @last_stage() is some(last) and last.encoding.writer.tape().holds(source)
}

// A row is its offsets, which leave the tape `between`, and then its residuals.
spec fn Encoding.is_row_written_by(self, raw: [u8], between: Tape, after: Encoding) -> Bool {
  row = after.row
  @offsets.is_written(@writer.tape(), after.offsets, between)
    and after.writer.tape() == between.with_row(row.residuals, row.coding_scales)
    and spread(after.offsets, @row.offsets) == row.offsets
    and row.has_forecast_of(@row)
    and row.residuals.size == row.coding_scales.size
    and row.has_counts(raw)
    and row.adds_up()
}

spec fn Encoding.is_row_written(self, raw: [u8], after: Encoding) -> Bool {
  opaque

  claim if result { after.writer.tape().lanes.size == @writer.tape().lanes.size }
  claim every source: Source {
    if result and after.writer.tape().holds(source) { @writer.tape().holds(source) }
  }

  any between: Tape { @is_row_written_by(raw, between, after) }
}

spec fn Decoding.matches(self, encoding: Encoding) -> Bool {
  @row == encoding.row and @offsets == encoding.offsets and @reader.tape() == encoding.writer.tape()
}

// Whether this step reads whichever row is next.
spec fn Decoding.reads_row(self, raw: [u8], next: Decoding) -> Bool {
  every before: Encoding, written: List<u8>, after: Encoding {
    if before.is_row_written(written, after)
        and @matches(before)
        and after.writer.tape().holds(@reader.source()) {
      raw == written and next.matches(after)
    }
  }
}

// What the unpacker has.
spec data Progress { ramps: Ramps, decoding: Decoding, restored: List<u8> }

// Whether the unpacker has what the packer had after this many rows, and has restored those.
spec fn Read.is_decoded(self, rows: Int, progress: Progress) -> Bool {
  size = rows * 2 * @ramps.detector.width
  @stage(rows) is some(stage)
    and stage.ramps == progress.ramps
    and progress.decoding.matches(stage.encoding)
    and 0 <= size <= min(progress.restored.size, @raw.size)
    and progress.restored[..size] == @raw[..size]
}

// One pass of the loop in `decode`.
spec fn is_decoding_step(
  detector: Detector,
  y: Size,
  curve: Curve,
  before: Progress,
  forecast: Progress,
  after: Progress,
) -> Bool {
  (start, end) = (y * 2 * detector.width, (y + 1) * 2 * detector.width)
  forecasted(before.ramps, y, curve, before.decoding.row) == (forecast.ramps, forecast.decoding.row)
    and forecast.decoding == Decoding { ..before.decoding, row: forecast.decoding.row }
    and 0 <= start <= end <= min(before.restored.size, after.restored.size)
    and after.restored[..start] == before.restored[..start]
    and forecast.decoding.reads_row(after.restored[start..end], after.decoding)
    and learned(forecast.ramps, y, after.decoding.row) == after.ramps
}

proof fn row_is_decoded(
  read: Read,
  y: Size,
  before: Progress,
  forecast: Progress,
  after: Progress,
) {
  spec detector = read.ramps.detector
  spec source = before.decoding.reader.source()

  require y < detector.height, is_decoding_step(detector, y, read.curve, before, forecast, after)

  claim if read.is_in(source) and read.is_decoded(y, before) { read.is_decoded(y + 1, after) }

  if read.is_in(source) and read.is_decoded(y, before) {
    earlier_stage_is_in(read, source, y + 1, detector.height)
    if read.stage(y) is some(stage)
        and read.stage(y + 1) is some(next)
        and read.raw_row(y) is some(raw) {
      spec encoding = Encoding { ..stage.encoding, row: forecast.decoding.row }
      prove encoding.is_row_written(raw, next.encoding) and forecast.decoding.matches(encoding)
    }
  }
}

proof fn earlier_stage_is_in(read: Read, source: Source, earlier: Int, later: Int) {
  require 0 <= earlier <= later
  require read.stage(later) is some(stage) and stage.encoding.writer.tape().holds(source)
  decreases later
  claim read.stage(earlier) is some(stage) and stage.encoding.writer.tape().holds(source)

  if earlier < later { earlier_stage_is_in(read, source, earlier, later - 1) }
}
