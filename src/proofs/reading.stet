// Why a Reader's lanes follow the tape that a Writer left.

part of residuals

spec fn tape_in(source: Source, lanes: [Decoder]) -> Tape {
  claim result.lanes.size == lanes.size
  claim every k in 0..lanes.size {
    result.lanes[k] == lanes[k].interval(source.words, source.start(k))
  }

  Tape {
    lanes: range_list(0, lanes.size).map(k => lanes[k].interval(source.words, source.start(k))),
  }
}

spec fn Decoders.list(self) -> [Decoder] {
  claim result.size == 16 and every k in 0..16 { result[k] == @at(k) }

  range_list(0, 16).map(k => @at(k))
}

spec fn have_ranges(lanes: [Decoder]) -> Bool {
  every k in 0..lanes.size { lanes[k].has_range() }
}

// Opening

spec fn has_sizes(tape: Tape, bytes: [u8]) -> Bool {
  count = tape.lanes.size
  bytes.size == 4 * (count - 1) + 3 * tape.words_before(count)
    and (every k in 0..count {
      0 <= tape.words_before(k)
        and tape.words_before(k) + 2 <= tape.words_before(k + 1) <= tape.words_before(count)
    })
    and every k in 0..count - 1 {
      tape.words_before(k + 1) == tape.words_before(k) + bytes.load_le32(4 * k)
    }
}

proof fn messages_are_read(tape: Tape, bytes: [u8], source: Source) {
  spec count = tape.lanes.size

  require count > 0, bytes.size <= max_bytes, tape.is_written_as(bytes), has_sizes(tape, bytes)
  require 4 * (count - 1) <= bytes.size,
    range_coder.are_words_of(source.words, bytes[4 * (count - 1)..])
  require source.ends.size == count,
    every k in 0..count { source.ends[k] == tape.words_before(k + 1) }

  claim tape.is_all_of(source)

  prove every k in 0..count {
    source.start(k) == tape.words_before(k)
      and number_in(source.words, source.start(k), tape.lanes[k].words) == tape.lanes[k].bottom
      and tape.lanes[k].holds(source.words, source.start(k))
  } by {
    spec (start, end) = (tape.words_before(k), tape.words_before(k + 1))
    spec messages = bytes[4 * (count - 1)..]
    range_coder.words_spell_their_bytes(source.words, messages, start, end - start)
  }
}

// One symbol

// Whether the point is the one that a decoder is at, unless it has already gone astray.
spec fn is_point(lane: Decoder, scale: Scale, point: i32) -> Bool {
  opaque

  unit = lane.range >> precision_of(scale)
  not (lane.code < lane.range < 1 << 52 and unit > 0 and lane.code / unit < 1 << 24)
    or point == lane.code / unit
}

// Whether a symbol and a residual are all that the item's symbol tells. An event's size comes
// later.
spec fn Item.is_read_as(self, symbol: i32, residual: Residual) -> Bool {
  if @is_event() {
    symbol == event_symbol
  } else {
    symbol != event_symbol and residual == @residual
  }
}

// Whether a decoder's step reads whichever residual is next.
spec fn decodes(
  words: [Word],
  before: Decoder,
  scale: Scale,
  after: Decoder,
  symbol: i32,
  residual: Residual,
) -> Bool {
  opaque

  every start: Int, item: Item {
    if item.scale == scale and before.has_next(words, start, item.share()) {
      item.is_read_as(symbol, residual)
        and after.interval(words, start) == before.interval(words, start).narrowed(item.share())
    }
  }
}

proof fn point_leads_back(item: Item, point: i32) {
  require item.share().start <= point < item.share().start + item.share().size

  spec split = split_at(point, item.scale)
  claim share_at(point, item.scale) == item.share()
  claim item.is_read_as(split.symbol, scales.join(split, item.scale))

  unfold item.share()
  scales.symbol_has_slots(item.residual, item.scale)
  spec written = scales.split(item.residual, item.scale)
  spec slots = scales.slots_of(written.symbol, item.scale)
  prove item.share().start == written.low * 4096 + slots.start()
}

proof fn point_decodes(words: [Word], before: Decoder, scale: Scale, point: i32, after: Decoder) {
  require is_point(before, scale, point), skips(words, before, share_at(point, scale), after)

  spec split = split_at(point, scale)
  claim decodes(words, before, scale, after, split.symbol, scales.join(split, scale))

  prove every start: Int, item: Item {
    if item.scale == scale and before.has_next(words, start, item.share()) {
      item.is_read_as(split.symbol, scales.join(split, scale))
        and share_at(point, scale) == item.share()
    }
  } by {
    range_coder.next_share_is_found(before, words, start, item.share())
    point_leads_back(item, point)
  }
}

// The lanes, and what they've decoded of a row.
spec data Progress { lanes: List<Decoder>, symbols: List<i32>, residuals: List<Residual> }

spec fn are_read_as(
  written: [Residual],
  row_scales: [Scale],
  symbols: [i32],
  residuals: [Residual],
  count: Int,
) -> Bool {
  count <= symbols.size and count <= residuals.size and every x in 0..count {
    item_at(written, row_scales, x).is_read_as(symbols[x], residuals[x])
  }
}

// Whether the first `count` symbols have been read, of whichever row came after `start`.
spec fn has_symbols(
  source: Source,
  start: [Decoder],
  lanes: [Decoder],
  row_scales: [Scale],
  symbols: [i32],
  residuals: [Residual],
  count: Int,
) -> Bool {
  every written: List<Residual> {
    next = tape_in(source, start).with_symbols(written, row_scales, count)
    if next.holds(source) {
      tape_in(source, lanes) == next and are_read_as(written, row_scales, symbols, residuals, count)
    }
  }
}

// The tape follows a lane that moves past a share.
proof fn lane_moves_tape(
  source: Source,
  before: [Decoder],
  lane: Int,
  share: Share,
  after: [Decoder],
) {
  require 0 <= lane < before.size, after.size == before.size
  require every k in 0..before.size { k == lane or after[k] == before[k] }

  spec start = source.start(lane)
  spec next = tape_in(source, before).with_share(lane, share)

  require next.holds(source)

  claim before[lane].has_next(source.words, start, share)
  claim if after[lane].interval(source.words, start)
      == before[lane].interval(source.words, start).narrowed(share) {
    tape_in(source, after) == next
  }
}

spec fn Progress.keeps(self, before: Progress, count: Int) -> Bool {
  @lanes.size == before.lanes.size
    and 0 <= count <= min(@symbols.size, before.symbols.size)
    and count <= min(@residuals.size, before.residuals.size)
    and every i in 0..count {
      @symbols[i] == before.symbols[i] and @residuals[i] == before.residuals[i]
    }
}

proof fn symbol_is_read(
  source: Source,
  start: [Decoder],
  row_scales: [Scale],
  x: Int,
  before: Progress,
  after: Progress,
) {
  require after.keeps(before, x), 0 < start.size, before.lanes.size == start.size
  require x < row_scales.size, x < after.symbols.size, x < after.residuals.size
  require has_symbols(source, start, before.lanes, row_scales, before.symbols, before.residuals, x)

  spec lane = x % start.size

  require every k in 0..start.size { k == lane or after.lanes[k] == before.lanes[k] }
  require decodes(
    source.words,
    before.lanes[lane],
    row_scales[x],
    after.lanes[lane],
    after.symbols[x],
    after.residuals[x],
  )

  claim has_symbols(source, start, after.lanes, row_scales, after.symbols, after.residuals, x + 1)

  prove every written: List<Residual> {
    next = tape_in(source, start).with_symbols(written, row_scales, x + 1)
    if next.holds(source) {
      tape_in(source, after.lanes) == next
        and are_read_as(written, row_scales, after.symbols, after.residuals, x + 1)
    }
  } by {
    spec tape = tape_in(source, start).with_symbols(written, row_scales, x)
    spec share = item_at(written, row_scales, x).share()
    if tape.with_share(lane, share).holds(source) {
      lane_moves_tape(source, before.lanes, lane, share, after.lanes)
    }
  }
}

proof fn vector_is_read(
  source: Source,
  start: [Decoder],
  row_scales: [Scale],
  x: Int,
  before: Progress,
  after: Progress,
) {
  require after.keeps(before, x), start.size == 16, before.lanes.size == 16, x % 16 == 0
  require x + 16 <= row_scales.size, x + 16 <= after.symbols.size, x + 16 <= after.residuals.size
  require has_symbols(source, start, before.lanes, row_scales, before.symbols, before.residuals, x)
  require every k in 0..16 {
    decodes(
      source.words,
      before.lanes[k],
      row_scales[x + k],
      after.lanes[k],
      after.symbols[x + k],
      after.residuals[x + k],
    )
  }

  claim has_symbols(source, start, after.lanes, row_scales, after.symbols, after.residuals, x + 16)

  prove every written: List<Residual> {
    next = tape_in(source, start).with_symbols(written, row_scales, x + 16)
    if next.holds(source) {
      tape_in(source, after.lanes) == next
        and are_read_as(written, row_scales, after.symbols, after.residuals, x + 16)
    }
  } by {
    spec tape = tape_in(source, start).with_symbols(written, row_scales, x)
    spec end = tape_in(source, start).with_symbols(written, row_scales, x + 16)
    if end.holds(source) {
      vector_is_dealt(tape_in(source, start), written, row_scales, x, 16)
      prove every k in 0..16 { tape.lanes[k].holds(source.words, source.start(k)) } by {
        prove end.lanes[k].holds(source.words, source.start(k))
      }

      prove tape == tape_in(source, before.lanes)
      prove every k in 0..16 {
        item_at(written, row_scales, x + k).is_read_as(after.symbols[x + k], after.residuals[x + k])
          and tape_in(source, after.lanes).lanes[k] == end.lanes[k]
      } by {
        prove end.lanes[k].holds(source.words, source.start(k))
        prove before.lanes[k].has_next(
          source.words,
          source.start(k),
          item_at(written, row_scales, x + k).share(),
        )
      }
    }
  }
}

// Events

spec fn decodes_event(words: [Word], before: Decoder, after: Decoder, residual: Residual) -> Bool {
  every start: Int, written: Residual {
    share = event_share(written & 0xffff)
    if before.has_next(words, start, share) {
      residual == written
        and after.interval(words, start) == before.interval(words, start).narrowed(share)
    }
  }
}

// Whether the events among the first `count` residuals have been read, of whichever row had the
// symbols in `start`.
spec fn has_events(
  source: Source,
  start: Progress,
  row_scales: [Scale],
  lanes: [Decoder],
  residuals: [Residual],
  count: Int,
) -> Bool {
  every written: List<Residual> {
    next = tape_in(source, start.lanes).with_events(written, row_scales, count)
    if next.holds(source)
        and are_read_as(written, row_scales, start.symbols, start.residuals, row_scales.size) {
      tape_in(source, lanes) == next and is_patched(written, row_scales, residuals, count)
    }
  }
}

// Whether only the events from `count` on are still to be filled in.
spec fn is_patched(
  written: [Residual],
  row_scales: [Scale],
  residuals: [Residual],
  count: Int,
) -> Bool {
  residuals.size == row_scales.size and every x in 0..residuals.size {
    item = item_at(written, row_scales, x)
    residuals[x] == item.residual or (x >= count and item.is_event())
  }
}

proof fn no_events_are_skipped(
  source: Source,
  start: Progress,
  row_scales: [Scale],
  lanes: [Decoder],
  residuals: [Residual],
  from: Int,
  to: Int,
) {
  require 0 <= from <= to <= row_scales.size, start.symbols.size == row_scales.size
  require every x in from..to { start.symbols[x] != event_symbol }
  require has_events(source, start, row_scales, lanes, residuals, from)
  claim has_events(source, start, row_scales, lanes, residuals, to)
}

proof fn event_is_read(
  source: Source,
  start: Progress,
  row_scales: [Scale],
  x: Int,
  before: Progress,
  lanes: [Decoder],
  residuals: [Residual],
) {
  require 0 <= x < row_scales.size,
    start.symbols.size == row_scales.size,
    start.symbols[x] == event_symbol
  require has_events(source, start, row_scales, before.lanes, before.residuals, x)
  require 0 < lanes.size,
    before.lanes.size == lanes.size,
    every k in 1..lanes.size { lanes[k] == before.lanes[k] }
  require residuals.size == row_scales.size, before.residuals.size == row_scales.size
  require every i in 0..residuals.size { i == x or residuals[i] == before.residuals[i] }
  require decodes_event(source.words, before.lanes[0], lanes[0], residuals[x])
  claim has_events(source, start, row_scales, lanes, residuals, x + 1)
}

// Flags

proof fn flag_is_read(
  source: Source,
  before: [Decoder],
  chance: Chance,
  written: Bool,
  after: [Decoder],
) {
  require 0 < before.size,
    after.size == before.size,
    every k in 1..after.size { after[k] == before[k] }

  spec unit = before[0].range >> slot_bits
  spec next = tape_in(source, before).with_flag(written, chance)
  claim if next.holds(source) { unit > 0 and written == (before[0].code / unit < chance) }
  claim if next.holds(source)
      and skips(source.words, before[0], flag_share(written, chance), after[0]) {
    tape_in(source, after) == next
  }
}
