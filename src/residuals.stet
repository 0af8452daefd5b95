// Range-codes rows of residuals, each by the odds of its own scale.
//
// A symbol can't be decoded until the one before it has been, which would leave most of a processor
// idle. So a row's residuals are dealt in turn to four range coders, the lanes. What's written is:
//
//   4 x u32   the size of each lane's message, in bytes
//   the rest  those messages

import ./range_coder { Decoder, Encoder, Share, word_bytes }
import ./scales { Residual, Scale, Slots, Split, event_symbol, slot_bits, slot_count, tables }

const lane_count = 4
const sizes_bytes = 4 * lane_count

// An event's symbol is followed by its size, in this many bits.
const event_bits = 16

// The low bits choose one of several copies of the table, side by side. That way one division
// decodes both them and the symbol.
inline fn share_of(slots: Slots, low: u32, scale: Scale) -> Share {
  Share {
    start: (low << slot_bits) + slots.start,
    size: slots.size,
    precision: slot_bits + scales.low_bits(scale),
  }
}

inline fn event_share(size: u32) -> Share { Share { start: size, size: 1, precision: event_bits } }

pub type Chance = u32 where 0 < it < slot_count

inline fn flag_share(flag: Bool, chance: Chance) -> Share {
  Share {
    start: if flag { 0 } else { chance },
    size: if flag { chance } else { slot_count - chance },
    precision: slot_bits,
  }
}

pub type Writer { lanes: [Encoder; lane_count] }

pub fn Writer.new() -> Writer {
  Writer { lanes: [Encoder(), Encoder(), Encoder(), Encoder()] }
}

pub fn Writer.put_row(edit self, residuals: [Residual], row_scales: [Scale]) {
  require residuals.size == row_scales.size

  for edit lane in @lanes { lane.reserve(2 * residuals.size.ceil_div(lane_count)) }
  for x, residual in residuals { put(edit @lanes[x % lane_count], residual, row_scales[x]) }
}

inline fn put(edit lane: Encoder, residual: Residual, scale: Scale) {
  parts = scales.split(residual, scale)
  lane.put(share_of(tables[scales.table_index(scale)].slots[parts.symbol], u32(parts.low), scale))
  if parts.symbol == event_symbol { lane.put(event_share(u16.wrap(residual))) }
}

// Writes a flag that's true `chance` times in 4,096.
pub fn Writer.put_flag(edit self, flag: Bool, chance: Chance) {
  @lanes[0].reserve(1)
  @lanes[0].put(flag_share(flag, chance))
}

pub fn Writer.finish(self, edit out: List<u8>) {
  sizes_at = out.size
  out.grow_by(sizes_bytes, 0)
  for i, lane in @lanes {
    start = out.size
    lane.finish(edit out)
    out.store_le32(sizes_at + 4 * i, u32(out.size - start))
  }
}

// Any bytes decode to some residuals, and only `is_finished` tells whether a Writer wrote them.
pub type Reader { bytes: [u8], lanes: [Decoder; lane_count], ends: [Size; lane_count] }
  where bytes.size >= word_bytes

// Returns none unless the lanes' sizes add up to that of the bytes.
pub fn Reader.open(bytes: [u8]) -> Reader? {
  if bytes.size < sizes_bytes { return none }
  var lanes = [Decoder(bytes, 0); lane_count], ends: [Size; lane_count] = [0; lane_count]
  var at: Size = sizes_bytes
  for i in 0..lane_count {
    lanes[i] = Decoder(bytes, at)
    at += bytes.load_le32(4 * i)
    ends[i] = at
  }

  if at == bytes.size { Reader { bytes, lanes, ends } } else { none }
}

pub fn Reader.get_row(edit self, row_scales: [Scale], edit residuals: [Residual]) {
  require residuals.size == row_scales.size

  for x, scale in row_scales {
    residuals[x] = get(edit @lanes[x % lane_count], @bytes, scale)
  }
}

inline fn get(edit lane: Decoder, bytes: [u8], scale: Scale) -> Residual {
  require bytes.size >= word_bytes

  odds = tables[scales.table_index(scale)]
  point = lane.peek(slot_bits + scales.low_bits(scale))
  symbol = odds.symbols[point % slot_count]
  low = point >> slot_bits
  lane.skip(bytes, share_of(odds.slots[symbol], low, scale))
  if symbol != event_symbol { return scales.join(Split { symbol, low: i32(low) }, scale) }

  size = lane.peek(event_bits)
  lane.skip(bytes, event_share(size))
  scales.wrapped(i32(size))
}

pub fn Reader.get_flag(edit self, chance: Chance) -> Bool {
  flag = @lanes[0].peek(slot_bits) < chance
  @lanes[0].skip(@bytes, flag_share(flag, chance))
  flag
}

pub fn Reader.is_finished(self) -> Bool {
  for i, lane in @lanes {
    if not lane.ends_at(@ends[i]) { return false }
  }

  true
}
