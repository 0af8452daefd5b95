// How large a residual is expected to be, and the odds of each residual that follow from that.
//
// A residual is a count less its forecast. It's split into a bucket, whose odds are in a table, and
// some low bits, which are taken to be random. The split leaves a standard deviation of 3 to 5
// buckets, so a few small tables serve every scale.

// The logarithm of a standard deviation, in quarters of an octave. It runs from an eighth of a
// count to 19,456 counts.
pub const max_scale = 69
pub const scale_of_one_count = 12
pub type Scale = i32 where 0 <= it <= max_scale

// Residuals wrap at 16 bits, so any count can be reached from any forecast.
pub type Residual = i32 where -32_768 <= it <= 32_767

pub inline fn wrapped(n: i32) -> Residual { (n <<% 16) >> 16 }

// A residual of more than this many standard deviations is an event.
const event_deviations = 5

// 16 * 2^(quarters / 4), to the nearest whole number.
pub inline fn quarter_octaves(quarters: i32) -> i32 {
  require 0 <= quarters <= 4

  16 + ((quarters * 15) >> 2) + (quarters >> 2)
}

// The standard deviation, in 128ths of a count.
pub inline fn deviation(scale: Scale) -> i32 { quarter_octaves(scale & 3) << (scale >> 2) }

// The largest residual that passes for noise.
inline fn noise_limit(scale: Scale) -> i32 { ((event_deviations * deviation(scale)) >> 7) + 1 }

pub inline fn is_event(residual: i32, scale: Scale) -> Bool {
  limit = noise_limit(scale)
  (residual > limit) | (residual < -limit)
}

// The first scale whose standard deviation is at least this many 128ths of a count.
pub fn scale_for(wanted: Int) -> Scale {
  for scale in 0..max_scale {
    if deviation(i32(scale)) >= wanted { return i32(scale) }
  }

  max_scale
}

// Scales from here up use the last four tables, with one more low bit for each octave.
const first_shared_table = 18
const table_count = first_shared_table + 4

pub type LowBits = i32 where 0 <= it <= 12
type TableIndex = i32 where 0 <= it < table_count

pub inline fn low_bits(scale: Scale) -> LowBits { max(scale - first_shared_table, 0) >> 2 }
inline fn table_index(scale: Scale) -> TableIndex { scale - 4 * low_bits(scale) }

// A symbol is either `event_symbol`, or a bucket's number plus `zero_symbol`.
const symbol_count = 64
pub const event_symbol = 0
const zero_symbol = 32

pub type Symbol = i32 where 0 <= it < symbol_count

pub data Split { symbol: Symbol, low: i32 }

// Returns the symbol and the low bits of a residual. An event has no low bits to speak of, since
// its whole size is written later.
pub inline fn split(residual: Residual, scale: Scale) -> Split {
  claim (result.symbol == event_symbol) == is_event(residual, scale)
  claim if result.symbol != event_symbol { join(result, scale) == residual }
  claim 0 <= result.low < 1 << low_bits(scale)

  bits = low_bits(scale)
  centered = residual + ((i32(1) << bits) >> 1)
  if is_event(residual, scale) {
    Split { symbol: event_symbol, low: 0 }
  } else {
    Split { symbol: (centered >> bits) + zero_symbol, low: centered & ((i32(1) << bits) - 1) }
  }
}

// Undoes `split`, for a residual that isn't an event.
pub inline fn join(parts: Split, scale: Scale) -> Residual {
  bits = low_bits(scale)
  wrapped(((parts.symbol - zero_symbol) <<% bits) +% parts.low -% ((i32(1) << bits) >> 1))
}

// A table shares out 2^12 slots among the symbols.
pub const slot_bits = 12
pub const slot_count = 1 << slot_bits

// A symbol and the run of slots that it has, in one word.
pub type Slots = distinct i32

fn slots_from(symbol: Int, start: Int, size: Int) -> Slots {
  Slots(i32((size << 18) | (start << 6) | symbol))
}

pub inline fn Slots.symbol(self) -> Symbol { i32(self) & 63 }
pub inline fn Slots.start(self) -> i32 { (i32(self) >> 6) & 0xfff }
pub inline fn Slots.size(self) -> i32 { i32(self) >> 18 }

pub inline fn slots_of(symbol: Symbol, scale: Scale) -> Slots {
  by_symbol[table_index(scale) * symbol_count + symbol]
}

// Returns the run that has this slot in it.
pub inline fn slots_around(slot: i32, scale: Scale) -> Slots {
  require 0 <= slot < slot_count

  by_slot[table_index(scale) * slot_count + slot]
}

const by_symbol: [Slots; table_count * symbol_count] = list_by_symbol()
const by_slot: [Slots; table_count * slot_count] = list_by_slot()

// The symbol that a residual is written as has slots, and each of those leads back to it.
pub proof fn symbol_has_slots(residual: Residual, scale: Scale) {
  spec parts = split(residual, scale)
  spec slots = slots_of(parts.symbol, scale)
  claim slots.symbol() == parts.symbol, slots.size() > 0, slots.start() + slots.size() <= slot_count
  claim every slot in slots.start()..slots.start() + slots.size() {
    slots_around(i32(slot), scale) == slots
  }

  symbol_is_in_reach(residual, scale)
  table_is_sound(table_index(scale), parts.symbol)
}

// Any slot at all is in some symbol's run, so any bytes can be decoded.
pub proof fn slot_has_symbol(slot: i32, scale: Scale) {
  require 0 <= slot < slot_count
  claim 0 < slots_around(slot, scale).size() <= slot_count

  prove are_slots_taken
}

proof fn symbol_is_in_reach(residual: Residual, scale: Scale) {
  claim is_in_reach(split(residual, scale).symbol, table_index(scale)) by bits
}

proof fn table_is_sound(index: TableIndex, symbol: Symbol) {
  claim if is_in_reach(symbol, index) { owns_its_slots(symbol, index) }

  prove are_tables_sound
  prove check_tables()
}

// The tables come from floats, so the build checks them for the proof above.
const are_tables_sound: Bool = check_tables()
const are_slots_taken: Bool = check_slots()

fn check_slots() -> Bool {
  every i in 0..by_slot.size { is_run(by_slot[i]) }
}

fn is_run(slots: Slots) -> Bool { 0 < slots.size() <= slot_count }

fn check_tables() -> Bool {
  every index in 0..table_count {
    every symbol in 0..symbol_count {
      not is_in_reach(i32(symbol), i32(index)) or owns_its_slots(i32(symbol), i32(index))
    }
  }
}

fn is_in_reach(symbol: Symbol, index: TableIndex) -> Bool {
  symbol == event_symbol or (symbol - zero_symbol).abs() <= reach_of(index)
}

fn owns_its_slots(symbol: Symbol, index: TableIndex) -> Bool {
  slots = slots_of(symbol, index)
  (start, end) = (Int(slots.start()), Int(slots.start()) + slots.size())
  slots.symbol() == symbol
    and start < end <= slot_count
    and every slot in start..end { slots_around(i32(slot), index) == slots }
}

// The furthest bucket from zero. Rounding to a bucket can take a residual one past the limit.
fn reach_of(scale: Scale) -> Int { Int(noise_limit(scale)) + Int(scale >= first_shared_table) }

fn list_by_symbol() -> [Slots; table_count * symbol_count] {
  var all = [Slots(0); table_count * symbol_count]
  for index in 0..table_count {
    var start = 0
    for symbol, size in sizes_for(i32(index)) {
      all[index * symbol_count + symbol] =
        slots_from(symbol, if size > 0 { start } else { 0 }, size)
      start += size
    }
  }

  all
}

fn list_by_slot() -> [Slots; table_count * slot_count] {
  var all = [Slots(0); table_count * slot_count]
  for i, slots in by_symbol {
    start = i / symbol_count * slot_count + slots.start()
    all[start..start + slots.size()].fill(slots)
  }

  all
}

// How many slots each symbol gets.
fn sizes_for(scale: Scale) -> [Int; symbol_count] {
  reach = reach_of(scale)
  var total = 0.0
  for bucket in -reach..=reach { total += weight(bucket, scale) }

  var sizes = [0; symbol_count]
  sizes[event_symbol] = 1
  for bucket in -reach..=reach {
    size = (weight(bucket, scale) / total * F64(slot_count)).round().to_int() else panic("finite")
    sizes[bucket + zero_symbol] = max(size, 1)
  }

  // The likeliest symbol makes up for the rounding.
  sizes[zero_symbol] += slot_count - sizes.sum()
  sizes
}

// How likely a bucket is, by Student's t with 31 degrees of freedom. That has slightly longer tails
// than a normal curve, which allows for a scale that's a little off. These numbers are part of the
// file format, so they use only arithmetic that gives the same answer on every machine.
fn weight(bucket: Int, scale: Scale) -> F64 {
  var total = 0.0
  for sample in 0..8 {
    z = (F64(bucket) + (F64(sample) - 3.5) / 8.0) * 128.0 / F64(deviation(scale))
    var density = 1.0 / (1.0 + z * z / 31.0)
    for _ in 0..4 { density *= density }
    total += density
  }

  total
}
