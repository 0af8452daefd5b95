// Range-codes rows of residuals, each by the odds of its own scale.
//
// A symbol can't be decoded until the one before it has been. So a wide row's residuals are dealt
// in turn to 16 range coders, the lanes, which a vector works on at once. Flags go in the first
// lane, and so do the sizes of a row's events, after that row. What's written is:
//
//   n x u32   the number of words in each lane's message but the last
//   the rest  the messages

import cpu/simd
import cpu/simd512
import ./range_coder {
  Decoder, Encoder, Message, Precision, Share, Words, no_digit, word_at, word_bytes,
}
import ./scales { Residual, Scale, Slots, Split, event_symbol, slot_bits, slot_count }

const vector_lanes = 16

// A lane costs about eight bytes, which a narrow row wouldn't repay.
fn lanes_for(width: Size) -> Size {
  if width >= 128 { vector_lanes } else { 1 }
}

inline fn precision_of(scale: Scale) -> Precision { slot_bits + scales.low_bits(scale) }

// The low bits choose one of several copies of the table, side by side. That way one division
// decodes both them and the symbol.
inline fn share_of(slots: Slots, low: i32, scale: Scale) -> Share {
  Share {
    start: (low <<% slot_bits) | slots.start(),
    size: slots.size(),
    precision: precision_of(scale),
  }
}

const event_bits = 16

fn event_share(size: i32) -> Share { Share { start: size, size: 1, precision: event_bits } }

fn each_event(symbols: [i32], visit: fn(Int)) {
  var from: Size = 0
  while find_event(symbols[from..]) is some(distance) {
    visit(from + distance)
    from += distance + 1
  }
}

simd fn find_event(symbols: [i32]) -> Size? {
  for x, symbol in symbols {
    if symbol == event_symbol { return x }
  }

  none
}

pub type Chance = i32 where 0 < it < slot_count

inline fn flag_share(flag: Bool, chance: Chance) -> Share {
  Share {
    start: if flag { 0 } else { chance },
    size: if flag { chance } else { slot_count - chance },
    precision: slot_bits,
  }
}

// `symbols` and `digits` are scratch space for a row.
pub type Writer { lanes: List<Message>, symbols: List<i32> = [], digits: List<Int> = [] }

// `width` is that of the usual row.
pub fn Writer.new(width: Size) -> Writer {
  Writer { lanes: List.filled(lanes_for(width), Message()) }
}

pub fn Writer.put_row(edit self, residuals: [Residual], row_scales: [Scale]) {
  require residuals.size == row_scales.size

  @symbols.grow_to(residuals.size, 0)
  @digits.grow_to(residuals.size, no_digit)
  edit symbols = @symbols[..residuals.size]
  done = if @lanes.size == vector_lanes {
    put_vectors(edit @lanes, residuals, row_scales, edit symbols, edit @digits[..residuals.size])
  } else {
    0
  }

  for x in done..residuals.size {
    split = scales.split(residuals[x], row_scales[x])
    symbols[x] = split.symbol
    @lanes[x % @lanes.size].put(share_for(split, row_scales[x]))
  }

  each_event(symbols, x => @lanes[0].put(event_share(residuals[x] & 0xffff)))
}

inline fn share_for(split: Split, scale: Scale) -> Share {
  share_of(scales.slots_of(split.symbol, scale), split.low, scale)
}

// Encodes as much of a row as fills whole vectors, and returns how much that was. Here and in
// `get_vectors`, AVX2 only gets vector code if the work in 64 bits has loops of its own.
simd fn put_vectors(
  edit lanes: [Message],
  residuals: [Residual],
  row_scales: [Scale],
  edit symbols: [i32],
  edit digits: [Int],
) -> Size {
  require lanes.size == vector_lanes, residuals.size == digits.size, row_scales.size == digits.size
  require symbols.size == digits.size

  simd512.enable()
  simd.enable_gathers()
  var lows = [u64(0); vector_lanes], ranges = [u64(0); vector_lanes]
  for k, lane in lanes {
    (lows[k], ranges[k]) = (lane.encoder.low, lane.encoder.range)
  }

  var x: Size = 0
  while x + vector_lanes <= digits.size {
    var starts = [i32(0); vector_lanes], sizes = [i32(0); vector_lanes]
    for k in 0..vector_lanes {
      split = scales.split(residuals[x + k], row_scales[x + k])
      share = share_for(split, row_scales[x + k])
      (symbols[x + k], starts[k], sizes[k]) = (split.symbol, share.start, share.size)
    }

    for k in 0..vector_lanes {
      var encoder = Encoder { low: lows[k], range: ranges[k] }
      precision = precision_of(row_scales[x + k])
      digits[x + k] = encoder.put(Share { start: starts[k], size: sizes[k], precision })
      (lows[k], ranges[k]) = (encoder.low, encoder.range)
    }

    x += vector_lanes
  }

  for k, edit lane in lanes {
    lane.encoder = Encoder { low: lows[k], range: ranges[k] }
    lane.keep(digits[..x], k, vector_lanes)
  }

  x
}

// Writes a flag that's true `chance` times in 4,096.
pub fn Writer.put_flag(edit self, flag: Bool, chance: Chance) {
  @lanes[0].put(flag_share(flag, chance))
}

pub fn Writer.finish(self, edit out: List<u8>) {
  sizes_at = out.size
  out.grow_by(4 * (@lanes.size - 1), 0)
  for i, lane in @lanes {
    start = out.size
    lane.finish(edit out)
    if i < @lanes.size - 1 {
      out.store_le32(sizes_at + 4 * i, u32((out.size - start) / word_bytes))
    }
  }
}

// Any bytes decode to some residuals, and only `is_finished` tells whether a Writer wrote them.
//
// `symbols` is scratch space for a row.
pub type Reader { words: Words, lanes: List<Decoder>, ends: List<Int>, symbols: List<i32> = [] }

// Returns none if the lanes don't fit the bytes.
pub fn Reader.open(bytes: [u8], width: Size) -> Reader? {
  lane_count = lanes_for(width)
  words = try range_coder.words_of(try bytes.slice(4 * (lane_count - 1), bytes.size))
  var lanes = List<Decoder>(), ends = List<Int>(), at = 0
  for i in 0..lane_count {
    if at >= words.size { return none }
    lanes.push(Decoder(words, i32(at)))
    at = if i < lane_count - 1 { at + bytes.load_le32(4 * i) } else { words.size }
    ends.push(at)
  }

  Reader { words, lanes, ends }
}

pub fn Reader.get_row(edit self, row_scales: [Scale], edit residuals: [Residual]) {
  require residuals.size == row_scales.size

  @symbols.grow_to(residuals.size, 0)
  edit symbols = @symbols[..residuals.size]
  done = if @lanes.size == vector_lanes {
    get_vectors(edit @lanes, @words, row_scales, edit symbols, edit residuals)
  } else {
    0
  }

  for x in done..residuals.size {
    edit lane = @lanes[x % @lanes.size]
    point = lane.peek(precision_of(row_scales[x]))
    lane.skip(@words, share_at(point, row_scales[x]))
    split = split_at(point, row_scales[x])
    (symbols[x], residuals[x]) = (split.symbol, scales.join(split, row_scales[x]))
  }

  each_event(symbols, x => {
    size = @lanes[0].peek(event_bits)
    @lanes[0].skip(@words, event_share(size))
    residuals[x] = scales.wrapped(size)
  })
}

// Decodes as much of a row as fills whole vectors, and returns how much that was. It stops sooner
// if a guess is wrong, as it can be in words that aren't a message.
simd fn get_vectors(
  edit lanes: [Decoder],
  words: Words,
  row_scales: [Scale],
  edit symbols: [i32],
  edit residuals: [Residual],
) -> Size {
  require lanes.size == vector_lanes,
    symbols.size == row_scales.size,
    residuals.size == row_scales.size

  simd512.enable()
  simd.enable_gathers()
  var codes = [u64(0); vector_lanes], ranges = [u64(0); vector_lanes], ats = [i32(0); vector_lanes]
  for k, lane in lanes {
    (codes[k], ranges[k], ats[k]) = (lane.code, lane.range, lane.at)
  }

  var x: Size = 0
  while x + vector_lanes <= row_scales.size {
    var points = [i32(0); vector_lanes], next_words = [i32(0); vector_lanes]
    var starts = [i32(0); vector_lanes], sizes = [i32(0); vector_lanes]
    var any_wrong: u64 = 0
    for k in 0..vector_lanes {
      lane = Decoder { code: codes[k], range: ranges[k], at: ats[k] }
      precision = precision_of(row_scales[x + k])
      points[k] = lane.guess(precision)
      any_wrong |= if lane.is_in_part(points[k], precision) { 0 } else { 1 }
    }

    if any_wrong != 0 { break }

    for k in 0..vector_lanes {
      split = split_at(points[k], row_scales[x + k])
      share = share_at(points[k], row_scales[x + k])
      (symbols[x + k], residuals[x + k]) = (split.symbol, scales.join(split, row_scales[x + k]))
      (starts[k], sizes[k], next_words[k]) = (share.start, share.size, word_at(words, ats[k]))
    }

    for k in 0..vector_lanes {
      var lane = Decoder { code: codes[k], range: ranges[k], at: ats[k] }
      precision = precision_of(row_scales[x + k])
      lane.skip_with(next_words[k], Share { start: starts[k], size: sizes[k], precision })
      (codes[k], ranges[k], ats[k]) = (lane.code, lane.range, lane.at)
    }

    x += vector_lanes
  }

  for k, edit lane in lanes {
    lane = Decoder { code: codes[k], range: ranges[k], at: ats[k] }
  }

  x
}

inline fn split_at(point: i32, scale: Scale) -> Split {
  Split {
    symbol: scales.slots_around(point & (slot_count - 1), scale).symbol(),
    low: point >> slot_bits,
  }
}

inline fn share_at(point: i32, scale: Scale) -> Share {
  share_of(scales.slots_around(point & (slot_count - 1), scale), point >> slot_bits, scale)
}

pub fn Reader.get_flag(edit self, chance: Chance) -> Bool {
  point = @lanes[0].peek(slot_bits)
  flag = point < chance
  @lanes[0].skip(@words, flag_share(flag, chance))
  flag
}

pub fn Reader.is_finished(self) -> Bool {
  for i, lane in @lanes {
    if not lane.ends_at(@ends[i]) { return false }
  }

  true
}
