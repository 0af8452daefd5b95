// Range-codes rows of residuals, each by the odds of its own scale.
//
// A symbol can't be decoded until the one before it has been. So a wide row's residuals are dealt
// in turn to 16 range coders, the lanes, which a vector works on at once. Flags go in the first
// lane, and so do the sizes of a row's events, after that row. What's written is:
//
//   n x u32   the number of words in each lane's message but the last
//   the rest  the messages

part tape, proofs/writing, proofs/reading

import cpu/simd
import cpu/simd512
import ./interval { Interval, is_valid_share, number_in, whole_interval }
import ./range_coder {
  Decoder, Digits, Encoder, Message, Precision, Share, Word, Words, encodes, skips, no_digit,
  word_at, word_bytes,
}
import ./scales { Residual, Scale, Slots, Split, Symbol, event_symbol, slot_bits, slot_count }

const vector_lanes = 16

// A lane costs about eight bytes, which a narrow row wouldn't repay.
fn lanes_for(width: Size) -> Size {
  if width >= 128 { vector_lanes } else { 1 }
}

inline fn precision_of(scale: Scale) -> Precision { slot_bits + scales.low_bits(scale) }

// The low bits choose one of several copies of the table, side by side. That way one division
// decodes both them and the symbol.
inline fn share_of(slots: Slots, low: i32, scale: Scale) -> Share {
  Share {
    start: (low <<% slot_bits) | slots.start(),
    size: slots.size(),
    precision: precision_of(scale),
  }
}

const event_bits = 16

fn event_share(size: i32) -> Share { Share { start: size, size: 1, precision: event_bits } }

// Returns the first event from this position on.
simd fn next_event(symbols: [i32], from: Size) -> Size? {
  require from <= symbols.size
  claim every x in from..(result else symbols.size) { symbols.get(x) != event_symbol }
  claim if result is some(x) { from <= x < symbols.size and symbols[x] == event_symbol }

  for x in from..symbols.size {
    if symbols[x] == event_symbol { return x }
  }

  none
}

pub type Chance = i32 where 0 < it < slot_count

inline fn flag_share(flag: Bool, chance: Chance) -> Share {
  Share {
    start: if flag { 0 } else { chance },
    size: if flag { chance } else { slot_count - chance },
    precision: slot_bits,
  }
}

// `symbols` and `digits` are scratch space for a row.
pub type Writer { lanes: List<Message>, symbols: List<i32> = [], digits: List<Int> = [] }
  claim @lanes.size > 0 and are_valid(@lanes)

pub spec fn Writer.tape(self) -> Tape {
  claim result.is_valid()

  tape_of(@lanes)
}

// `width` is that of the usual row.
pub fn Writer.new(width: Size) -> Writer {
  claim result.tape() == blank_tape(width)

  Writer { lanes: List.filled(lanes_for(width), Message()) }
}

pub fn Writer.put_row(edit self, residuals: [Residual], row_scales: [Scale]) {
  require residuals.size == row_scales.size
  claim @tape() == (old self).tape().with_row(residuals, row_scales)

  @symbols.grow_to(residuals.size, 0)
  @digits.grow_to(residuals.size, no_digit)
  edit symbols = @symbols[..residuals.size]
  put_symbols(edit @lanes, residuals, row_scales, edit symbols, edit @digits[..residuals.size])
  put_events(edit @lanes, residuals, row_scales, symbols)
}

fn put_symbols(
  edit lanes: [Message],
  residuals: [Residual],
  row_scales: [Scale],
  edit symbols: [i32],
  edit digits: [Int],
) {
  require residuals.size == symbols.size,
    row_scales.size == symbols.size,
    digits.size == symbols.size
  proved require lanes.size > 0, are_valid(lanes)
  spec start = tape_of(old lanes)
  claim are_valid(lanes)
    and tape_of(lanes) == start.with_symbols(residuals, row_scales, symbols.size)
  claim marks_events(symbols, residuals, row_scales, symbols.size)

  done = if lanes.size == vector_lanes {
    put_vectors(edit lanes, residuals, row_scales, edit symbols, edit digits)
  } else {
    0
  }

  for x in done..residuals.size {
    (symbol, share) = symbol_for(residuals[x], row_scales[x])
    symbols[x] = symbol
    put_share(edit lanes, x % lanes.size, share)
  }
}

fn put_events(edit lanes: [Message], residuals: [Residual], _row_scales: [Scale], symbols: [i32]) {
  proved require lanes.size > 0, are_valid(lanes), residuals.size == symbols.size
  proved require marks_events(symbols, residuals, _row_scales, symbols.size)
  spec start = tape_of(old lanes)
  claim are_valid(lanes)
    and tape_of(lanes) == start.with_events(residuals, _row_scales, symbols.size)

  var from: Size = 0
  while next_event(symbols, from) is some(x) {
    invariant tape_of(lanes) == start.with_events(residuals, _row_scales, from)

    proof only_events_are_written(start, residuals, _row_scales, from, x)
    put_share(edit lanes, 0, event_share(residuals[x] & 0xffff))
    from = x + 1
  }

  proof only_events_are_written(start, residuals, _row_scales, from, symbols.size)
}

inline fn put_share(edit lanes: [Message], lane: Int, share: Share) {
  require 0 <= lane < lanes.size
  proved require are_valid(lanes), is_valid_share(share)
  claim are_valid(lanes) and tape_of(lanes) == tape_of(old lanes).with_share(lane, share)

  lanes[lane].put(share)
}

inline fn symbol_for(residual: Residual, scale: Scale) -> (Symbol, Share) {
  spec item = Item { residual, scale }
  claim (result.0 == event_symbol) == item.is_event() and result.1 == item.share()
  claim result.1.precision == precision_of(scale)

  split = scales.split(residual, scale)
  (split.symbol, share_for(split, scale))
}

inline fn share_for(split: Split, scale: Scale) -> Share {
  share_of(scales.slots_of(split.symbol, scale), split.low, scale)
}

// An Encoder for each lane, with each field in a vector.
type Encoders { lows: [u64; vector_lanes], ranges: [u64; vector_lanes] }

inline fn Encoders.at(self, k: Int) -> Encoder {
  require 0 <= k < vector_lanes

  Encoder { low: @lows[k], range: @ranges[k] }
}

// Encodes as much of a row as fills whole vectors, and returns how much that was.
simd fn put_vectors(
  edit lanes: [Message],
  residuals: [Residual],
  row_scales: [Scale],
  edit symbols: [i32],
  edit digits: [Int],
) -> Size {
  require lanes.size == vector_lanes, residuals.size == digits.size, row_scales.size == digits.size
  require symbols.size == digits.size
  proved require are_valid(lanes)
  spec start = tape_of(old lanes)
  claim are_valid(lanes) and tape_of(lanes) == start.with_symbols(residuals, row_scales, result)
  claim result <= symbols.size and marks_events(symbols, residuals, row_scales, result)

  simd512.enable()
  simd.enable_gathers()
  var encoders = Encoders { lows: [0; vector_lanes], ranges: [0; vector_lanes] }
  for k, lane in lanes {
    (encoders.lows[k], encoders.ranges[k]) = (lane.encoder.low, lane.encoder.range)
  }

  var x: Size = 0
  while x + vector_lanes <= digits.size {
    // The lanes are stale during this loop. They catch up when they keep their digits, below.
    invariant are_at(start.with_symbols(residuals, row_scales, x), lanes, encoders, digits, x / 16)

    spec before = (encoders, digits)
    encoders.put(x, residuals, row_scales, edit symbols, edit digits)
    proof vector_is_written(
      start, lanes, residuals, row_scales, x, before.0, before.1, encoders, digits,
    )
    x += vector_lanes
  }

  spec end = start.with_symbols(residuals, row_scales, x)
  for k in 0..vector_lanes {
    invariant every j in 0..k { lanes[j].is_valid() and lanes[j].interval() == end.lanes[j] }

    proof later_turns_are_ignored(lanes[k].kept(), digits[..x], digits, k, x / 16)
    lanes[k].encoder = encoders.at(k)
    lanes[k].keep(digits[..x], k, vector_lanes)
  }

  x
}

// Encodes the vector of residuals at x. Here and in `Decoders.get`, AVX2 only gets vector code if
// the work in 64 bits has loops of its own.
inline fn Encoders.put(
  edit self,
  x: Size,
  residuals: [Residual],
  row_scales: [Scale],
  edit symbols: [i32],
  edit digits: [Int],
) {
  require x + vector_lanes <= digits.size, residuals.size == digits.size
  require row_scales.size == digits.size, symbols.size == digits.size
  claim every i in 0..x {
    symbols[i] == (old symbols)[i] and digits[i] == (old digits)[i]
  }

  claim every i in x..x + 16 {
    (symbols[i] == event_symbol) == item_at(residuals, row_scales, i).is_event()
  }

  claim every k in 0..16 {
    encodes((old self).at(k), item_at(residuals, row_scales, x + k).share(), @at(k), digits[x + k])
  }

  var starts = [i32(0); vector_lanes], sizes = [i32(0); vector_lanes]
  for k in 0..vector_lanes {
    (symbol, share) = symbol_for(residuals[x + k], row_scales[x + k])
    (symbols[x + k], starts[k], sizes[k]) = (symbol, share.start, share.size)
  }

  for k in 0..vector_lanes {
    invariant every j in 0..k {
      encodes(
        (old self).at(j),
        item_at(residuals, row_scales, x + j).share(),
        @at(j),
        digits[x + j],
      )
    }

    var encoder = @at(k)
    share = Share { start: starts[k], size: sizes[k], precision: precision_of(row_scales[x + k]) }
    digits[x + k] = encoder.put(share)
    (@lows[k], @ranges[k]) = (encoder.low, encoder.range)
  }
}

// Writes a flag that's true `chance` times in 4,096.
pub fn Writer.put_flag(edit self, flag: Bool, chance: Chance) {
  claim @tape() == (old self).tape().with_flag(flag, chance)

  put_share(edit @lanes, 0, flag_share(flag, chance))
}

pub fn Writer.finish(self) -> List<u8> {
  proved require every lane in @tape().lanes { lane.words < 1 << 32 }
  claim never panics
  claim @tape().is_written_as(result)

  var out = List<u8>()
  spec tape = @tape()
  for k in 0..@lanes.size - 1 {
    invariant out.size == 4 * k and every j in 0..k { tape.has_size_in(out, j) }

    out.put_le32(u32(@lanes[k].word_count()))
  }

  for k, lane in @lanes {
    invariant out.size == tape.byte_at(k) and every j in 0..k { tape.has_message_in(out, j) }

    lane.finish(edit out)
  }

  out
}

// Any bytes decode to some residuals, and only `is_finished` tells whether a Writer wrote them.
//
// `symbols` is scratch space for a row.
pub type Reader { words: Words, lanes: List<Decoder>, ends: List<Int>, symbols: List<i32> = [] }
  claim @lanes.size > 0 and @ends.size == @lanes.size and have_ranges(@lanes)

pub spec fn Reader.source(self) -> Source { Source { words: @words, ends: @ends } }
pub spec fn Reader.tape(self) -> Tape { tape_in(@source(), @lanes) }

// A Reader takes up to this many bytes, which is far more than a band has.
pub const max_bytes = 1 << 30

// Returns none if the lanes don't fit the bytes.
pub fn Reader.open(bytes: [u8], width: Size) -> Reader? {
  claim never panics
  claim if result is some(reader) {
    every tape: Tape {
      if is_readable(tape, bytes, width) {
        reader.tape() == blank_tape(width) and tape.is_all_of(reader.source())
      }
    }
  }

  claim every tape: Tape {
    if is_readable(tape, bytes, width) { result is not none }
  }

  lane_count = lanes_for(width)
  prove every tape: Tape {
    if is_readable(tape, bytes, width) { has_sizes(tape, bytes) }
  }

  words = try range_coder.words_of(try bytes.slice(4 * (lane_count - 1), bytes.size))
  var lanes = List<Decoder>(), ends = List<Int>(), at = 0
  for i in 0..lane_count {
    invariant lanes.size == i and ends.size == i and at >= 0 and have_ranges(lanes)
    invariant every tape: Tape {
      if is_readable(tape, bytes, width) {
        at == tape.words_before(i) and every k in 0..i {
          ends[k] == tape.words_before(k + 1)
            and lanes[k].interval(words, tape.words_before(k)) == whole_interval()
        }
      }
    }

    if at >= words.size { return none }
    lanes.push(Decoder(words, i32(at)))
    at = if i < lane_count - 1 { at + bytes.load_le32(4 * i) } else { words.size }
    ends.push(at)
  }

  spec source = Source { words, ends }
  prove every tape: Tape {
    if is_readable(tape, bytes, width) {
      tape_in(source, lanes) == blank_tape(width) and tape.is_all_of(source)
    }
  } by {
    messages_are_read(tape, bytes, source)
  }

  Reader { words, lanes, ends }
}

pub fn Reader.get_row(edit self, row_scales: [Scale], edit residuals: [Residual]) {
  require residuals.size == row_scales.size
  claim never panics
  claim @source() == (old self).source()
  claim every written: List<Residual> {
    next = (old self).tape().with_row(written, row_scales)
    if written.size == row_scales.size and next.holds(@source()) {
      residuals == written and @tape() == next
    }
  }

  @symbols.grow_to(residuals.size, 0)
  edit symbols = @symbols[..residuals.size]
  get_symbols(edit @lanes, @words, proof_only(@ends), row_scales, edit symbols, edit residuals)
  get_events(edit @lanes, @words, proof_only(@ends), row_scales, symbols, edit residuals)
}

// Here and below, `ends` is only there so that claims can say where each lane's message is.
fn get_symbols(
  edit lanes: [Decoder],
  words: Words,
  ends: ProofOnly<List<Int>>,
  row_scales: [Scale],
  edit symbols: [i32],
  edit residuals: [Residual],
) {
  require symbols.size == row_scales.size, residuals.size == row_scales.size, lanes.size > 0
  proved require have_ranges(lanes)
  spec source = Source { words, ends }
  claim have_ranges(lanes)
  claim has_symbols(source, old lanes, lanes, row_scales, symbols, residuals, row_scales.size)

  done = if lanes.size == vector_lanes {
    get_vectors(edit lanes, words, ends, row_scales, edit symbols, edit residuals)
  } else {
    0
  }

  for x in done..residuals.size {
    invariant have_ranges(lanes)

    spec before = Progress { lanes, symbols, residuals }
    (symbols[x], residuals[x]) = get_symbol(edit lanes[x % lanes.size], words, row_scales[x])
    proof symbol_is_read(source, old lanes, row_scales, x, before, Progress {
      lanes,
      symbols,
      residuals,
    })
  }
}

inline fn get_symbol(edit lane: Decoder, words: Words, scale: Scale) -> (i32, Residual) {
  proved require lane.has_range()
  claim lane.has_range() and decodes(words, old lane, scale, lane, result.0, result.1)

  point = lane.peek(precision_of(scale))
  lane.skip(words, share_at(point, scale))
  proof point_decodes(words, old lane, scale, point, lane)
  split = split_at(point, scale)
  (split.symbol, scales.join(split, scale))
}

fn get_events(
  edit lanes: [Decoder],
  words: Words,
  ends: ProofOnly<List<Int>>,
  row_scales: [Scale],
  symbols: [i32],
  edit residuals: [Residual],
) {
  require symbols.size == row_scales.size, residuals.size == row_scales.size, lanes.size > 0
  proved require have_ranges(lanes)
  spec source = Source { words, ends }
  spec start = Progress { lanes: old lanes, symbols, residuals: old residuals }
  claim have_ranges(lanes)
  claim has_events(source, start, row_scales, lanes, residuals, symbols.size)

  var from: Size = 0
  while next_event(symbols, from) is some(x) {
    proof no_events_are_skipped(source, start, row_scales, lanes, residuals, from, x)
    spec before = Progress { lanes, symbols, residuals }
    residuals[x] = get_event(edit lanes[0], words)
    proof event_is_read(source, start, row_scales, x, before, lanes, residuals)
    from = x + 1
  }

  proof no_events_are_skipped(source, start, row_scales, lanes, residuals, from, symbols.size)
}

inline fn get_event(edit lane: Decoder, words: Words) -> Residual {
  proved require lane.has_range()
  claim lane.has_range() and decodes_event(words, old lane, lane, result)

  size = lane.peek(event_bits)
  lane.skip(words, event_share(size))
  scales.wrapped(size)
}

// A Decoder for each lane, with each field in a vector.
type Decoders { codes: [u64; vector_lanes], ranges: [u64; vector_lanes], ats: [i32; vector_lanes] }

inline fn Decoders.at(self, k: Int) -> Decoder {
  require 0 <= k < vector_lanes

  Decoder { code: @codes[k], range: @ranges[k], at: @ats[k] }
}

inline fn Decoders.set(edit self, k: Int, lane: Decoder) {
  require 0 <= k < vector_lanes

  (@codes[k], @ranges[k], @ats[k]) = (lane.code, lane.range, lane.at)
}

// Decodes as much of a row as fills whole vectors, and returns how much that was. It stops sooner
// if a guess is wrong, as it can be in words that aren't a message.
simd fn get_vectors(
  edit lanes: [Decoder],
  words: Words,
  ends: ProofOnly<List<Int>>,
  row_scales: [Scale],
  edit symbols: [i32],
  edit residuals: [Residual],
) -> Size {
  require lanes.size == vector_lanes,
    symbols.size == row_scales.size,
    residuals.size == row_scales.size
  proved require have_ranges(lanes)
  spec source = Source { words, ends }
  claim result <= row_scales.size and have_ranges(lanes)
  claim has_symbols(source, old lanes, lanes, row_scales, symbols, residuals, result)

  simd512.enable()
  simd.enable_gathers()
  var decoders = Decoders {
    codes: [0; vector_lanes],
    ranges: [0; vector_lanes],
    ats: [0; vector_lanes],
  }

  for k, lane in lanes { decoders.set(k, lane) }

  prove decoders.list() == lanes
  var x: Size = 0
  while x + vector_lanes <= row_scales.size {
    invariant x % 16 == 0 and x <= row_scales.size and have_ranges(decoders.list())

    var points = [i32(0); vector_lanes]
    if not decoders.guess(x, row_scales, edit points) { break }
    spec before = Progress { lanes: decoders.list(), symbols, residuals }
    decoders.get(x, points, words, row_scales, edit symbols, edit residuals)
    spec after = Progress { lanes: decoders.list(), symbols, residuals }
    proof vector_is_read(source, lanes, row_scales, x, before, after)
    x += vector_lanes
  }

  for k in 0..vector_lanes {
    invariant every j in 0..k { lanes[j] == decoders.at(j) }

    lanes[k] = decoders.at(k)
  }

  prove decoders.list() == lanes
  x
}

// Finds each lane's point for the vector at x, and returns whether they're all right.
inline fn Decoders.guess(
  self,
  x: Size,
  row_scales: [Scale],
  edit points: [i32; vector_lanes],
) -> Bool {
  require x + vector_lanes <= row_scales.size
  claim if result {
    every k in 0..16 { is_point(@at(k), row_scales[x + k], points[k]) }
  }

  var any_wrong: u64 = 0
  for k in 0..vector_lanes {
    precision = precision_of(row_scales[x + k])
    points[k] = @at(k).guess(precision)
    any_wrong |= if @at(k).is_in_part(points[k], precision) { 0 } else { 1 }
  }

  any_wrong == 0
}

// Decodes the vector of residuals at x.
inline fn Decoders.get(
  edit self,
  x: Size,
  points: [i32; vector_lanes],
  words: Words,
  row_scales: [Scale],
  edit symbols: [i32],
  edit residuals: [Residual],
) {
  require x + vector_lanes <= row_scales.size
  require symbols.size == row_scales.size, residuals.size == row_scales.size
  proved require every k in 0..16 { is_point(@at(k), row_scales[x + k], points[k]) }
  claim every k in 0..16 {
    if (old self).at(k).has_range() { @at(k).has_range() }
  }

  claim every i in 0..x {
    symbols[i] == (old symbols)[i] and residuals[i] == (old residuals)[i]
  }

  claim every k in 0..16 {
    decodes(words, (old self).at(k), row_scales[x + k], @at(k), symbols[x + k], residuals[x + k])
  }

  var starts = [i32(0); vector_lanes], sizes = [i32(0); vector_lanes]
  var next_words = [Word(0); vector_lanes]
  for k in 0..vector_lanes {
    split = split_at(points[k], row_scales[x + k])
    share = share_at(points[k], row_scales[x + k])
    (symbols[x + k], residuals[x + k]) = (split.symbol, scales.join(split, row_scales[x + k]))
    (starts[k], sizes[k], next_words[k]) = (share.start, share.size, word_at(words, @ats[k]))
  }

  for k in 0..vector_lanes {
    invariant every j in 0..k {
      decodes(words, (old self).at(j), row_scales[x + j], @at(j), symbols[x + j], residuals[x + j])
    }

    var lane = @at(k)
    share = Share { start: starts[k], size: sizes[k], precision: precision_of(row_scales[x + k]) }
    lane.skip_with(next_words[k], share)
    proof point_decodes(words, @at(k), row_scales[x + k], points[k], lane)
    @set(k, lane)
  }
}

inline fn split_at(point: i32, scale: Scale) -> Split {
  Split {
    symbol: scales.slots_around(point & (slot_count - 1), scale).symbol(),
    low: point >> slot_bits,
  }
}

inline fn share_at(point: i32, scale: Scale) -> Share {
  claim 0 < result.size <= slot_count and result.precision == precision_of(scale)

  share_of(scales.slots_around(point & (slot_count - 1), scale), point >> slot_bits, scale)
}

pub fn Reader.get_flag(edit self, chance: Chance) -> Bool {
  claim never panics
  claim @source() == (old self).source()
  claim every written: Bool {
    next = (old self).tape().with_flag(written, chance)
    if next.holds(@source()) { result == written and @tape() == next }
  }

  point = @lanes[0].peek(slot_bits)
  flag = point < chance
  @lanes[0].skip(@words, flag_share(flag, chance))
  proof flag_is_read(@source(), old @lanes, chance, true, @lanes)
  proof flag_is_read(@source(), old @lanes, chance, false, @lanes)
  flag
}

pub fn Reader.is_finished(self) -> Bool {
  claim never panics
  claim if @tape().is_all_of(@source()) { result }

  for i, lane in @lanes {
    if not lane.ends_at(@ends[i]) { return false }
  }

  true
}
