// What flags and rows do to the lanes' intervals. Only proofs use this.
//
// A Writer and a Reader each have a Tape, and both are proved to change it as these functions do.
// So a claim about reading takes one form: if the words are inside the tape that writing some value
// would leave, then that value is read, and that tape is left.

part of residuals

pub spec data Tape { lanes: List<Interval> }

// A Reader's words, and where each lane's message ends.
pub spec data Source { words: List<Word>, ends: List<Int> }

spec fn Source.start(self, lane: Int) -> Int { @ends.get(lane - 1) else 0 }

pub spec fn blank_tape(width: Size) -> Tape {
  Tape { lanes: range_list(0, lanes_for(width)).map(_ => whole_interval()) }
}

pub spec fn Tape.is_valid(self) -> Bool {
  every k in 0..@lanes.size { @lanes[k].is_valid() }
}

// Whether the words begin with all that's on the tape.
pub spec fn Tape.holds(self, source: Source) -> Bool {
  every k in 0..@lanes.size { @lanes[k].holds(source.words, source.start(k)) }
}

// Whether this tape can be had by writing at most that many more symbols.
pub spec fn Tape.follows(self, earlier: Tape, symbols: Int) -> Bool {
  @lanes.size == earlier.lanes.size
    and (every k in 0..@lanes.size { @lanes[k].words <= earlier.lanes[k].words + symbols })
    and every source: Source {
      if @holds(source) { earlier.holds(source) }
    }
}

spec fn Tape.with_share(self, lane: Int, share: Share) -> Tape {
  claim result.follows(self, 1)
  claim if @is_valid() and is_valid_share(share) { result.is_valid() }

  if not (0 <= lane < @lanes.size) { return self }
  Tape { lanes: @lanes.with_item_at(lane, @lanes[lane].narrowed(share)) }
}

pub spec fn Tape.with_flag(self, flag: Bool, chance: Chance) -> Tape {
  opaque

  claim result.follows(self, 1)
  claim if @is_valid() { result.is_valid() }

  @with_share(0, flag_share(flag, chance))
}

// One residual of a row, and its scale.
pub spec data Item { residual: Residual, scale: Scale }

spec fn item_at(residuals: [Residual], row_scales: [Scale], x: Int) -> Item {
  Item { residual: residuals.get(x) else 0, scale: row_scales.get(x) else 0 }
}

spec fn Item.is_event(self) -> Bool {
  opaque

  scales.is_event(@residual, @scale)
}

spec fn Item.share(self) -> Share {
  opaque

  claim is_valid_share(result) and result.precision == precision_of(@scale)

  proof scales.symbol_has_slots(@residual, @scale)

  share_for(scales.split(@residual, @scale), @scale)
}

// The first `count` symbols of a row are dealt to the lanes in turn.
spec fn Tape.with_symbols(self, residuals: [Residual], row_scales: [Scale], count: Int) -> Tape {
  claim result.follows(self, max(count, 0))
  claim if @is_valid() { result.is_valid() }

  if count <= 0 or @lanes.is_empty() { return self }
  x = count - 1
  share = item_at(residuals, row_scales, x).share()
  @with_symbols(residuals, row_scales, x).with_share(x % @lanes.size, share)
}

// The events among the first `count` residuals of a row.
spec fn Tape.with_events(self, residuals: [Residual], row_scales: [Scale], count: Int) -> Tape {
  claim result.follows(self, max(count, 0))
  claim if @is_valid() { result.is_valid() }

  if count <= 0 { return self }
  item = item_at(residuals, row_scales, count - 1)
  before = @with_events(residuals, row_scales, count - 1)
  if item.is_event() { before.with_share(0, event_share(item.residual & 0xffff)) } else { before }
}

pub spec fn Tape.with_row(self, residuals: [Residual], row_scales: [Scale]) -> Tape {
  opaque

  claim result.follows(self, 2 * row_scales.size)
  claim if @is_valid() { result.is_valid() }

  size = row_scales.size
  @with_symbols(residuals, row_scales, size).with_events(residuals, row_scales, size)
}

// Each lane gets one symbol of a vector.
proof fn vector_is_dealt(
  tape: Tape,
  residuals: [Residual],
  row_scales: [Scale],
  x: Int,
  count: Int,
) {
  require tape.lanes.size == 16, x >= 0, x % 16 == 0, 0 <= count <= 16
  decreases count

  spec before = tape.with_symbols(residuals, row_scales, x)
  spec after = tape.with_symbols(residuals, row_scales, x + count)
  claim every k in 0..16 {
    share = item_at(residuals, row_scales, x + k).share()
    after.lanes[k] == if k < count { before.lanes[k].narrowed(share) } else { before.lanes[k] }
  }

  if count > 0 { vector_is_dealt(tape, residuals, row_scales, x, count - 1) }
}

proof fn only_events_are_written(
  tape: Tape,
  residuals: [Residual],
  row_scales: [Scale],
  from: Int,
  to: Int,
) {
  require 0 <= from <= to, every x in from..to { not item_at(residuals, row_scales, x).is_event() }
  decreases to - from
  claim tape.with_events(residuals, row_scales, to) == tape.with_events(residuals, row_scales, from)

  if from < to {
    only_events_are_written(tape, residuals, row_scales, from, to - 1)
  }
}

// How many words the first lanes have.
spec fn Tape.words_before(self, lane: Int) -> Int {
  if lane <= 0 {
    0
  } else {
    @words_before(lane - 1) + (@lanes.get(lane - 1)?.words else 0)
  }
}

spec fn Tape.byte_at(self, lane: Int) -> Int { 4 * (@lanes.size - 1) + 3 * @words_before(lane) }

spec fn Tape.has_size_in(self, bytes: [u8], lane: Int) -> Bool {
  0 <= lane < @lanes.size
    and 4 * lane + 4 <= bytes.size
    and little_endian(bytes[4 * lane..4 * lane + 4]) == @lanes[lane].words
}

spec fn Tape.has_message_in(self, bytes: [u8], lane: Int) -> Bool {
  0 <= lane < @lanes.size
    and 0 <= @byte_at(lane) <= @byte_at(lane + 1) <= bytes.size
    and big_endian(bytes[@byte_at(lane)..@byte_at(lane + 1)]) == @lanes[lane].bottom
}

// The layout that the top of residuals.stet gives.
pub spec fn Tape.is_written_as(self, bytes: [u8]) -> Bool {
  opaque

  @is_valid()
    and bytes.size == @byte_at(@lanes.size)
    and (every k in 0..@lanes.size - 1 { @has_size_in(bytes, k) })
    and every k in 0..@lanes.size { @has_message_in(bytes, k) }
}

pub spec fn is_readable(tape: Tape, bytes: [u8], width: Size) -> Bool {
  tape.is_written_as(bytes) and tape.lanes.size == lanes_for(width) and bytes.size <= max_bytes
}

// Whether the words are what's on the tape, and no more.
pub spec fn Tape.is_all_of(self, source: Source) -> Bool {
  opaque

  claim if result { @holds(source) }

  @holds(source) and every k, lane in @lanes {
    source.ends.get(k) == source.start(k) + lane.words
      and number_in(source.words, source.start(k), lane.words) == lane.bottom
  }
}

pub proof fn one_lane_size(tape: Tape, bytes: [u8]) {
  require tape.lanes.size == 1, tape.is_written_as(bytes)
  claim bytes.size == 3 * tape.lanes[0].words and bytes.size > 0
}
