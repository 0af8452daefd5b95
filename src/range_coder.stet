// A range coder that writes 32 bits at a time.
//
// A message is one long number, which is narrowed down by each symbol in turn. A symbol is a Share
// of the range that's left, so a likely one, with a large share, costs few bits.
//
// Neither direction branches on the data, since a word is due at times that a processor can't
// predict.

pub const word_bytes = 4

// A whole is cut into at most 2^30 parts, and the range never gets smaller, so no part is empty.
pub const max_precision = 30
const min_range: u64 = 1 << max_precision
const first_range: u64 = 1 << 32

pub type Precision = Int where 0 <= it <= max_precision

// The parts from `start` up to `start + size`, of a whole that has 2^precision of them.
pub data Share { start: u32, size: u32, precision: Precision }

// `digits` are the message in base 2^32, with the most significant first. A digit may be too large
// for that base, as the carries are put off until the end.
pub type Encoder { digits: List<u64> = [0], last: Size = 0, range: u64 = first_range }

pub fn Encoder.new() -> Encoder { Encoder {} }

// Makes room for this many more symbols.
pub fn Encoder.reserve(edit self, symbols: Size) { @digits.grow_to(@last + symbols + 1, 0) }

// There has to be room for the symbol.
pub inline fn Encoder.put(edit self, share: Share) {
  unit = @range >> share.precision
  @digits[@last] += unit * share.start
  narrowed = unit * share.size
  is_due = Int(narrowed < min_range)
  @last += is_due
  @range = narrowed << (32 * is_due)
}

// Adds the message to `out`, as little-endian words.
pub fn Encoder.finish(self, edit out: List<u8>) {
  start = out.size
  out.grow_by((@last + 1) * word_bytes, 0)
  var carry: u64 = 0
  for i in reverse 0..@last + 1 {
    sum = @digits[i] + carry
    out.store_le32(start + i * word_bytes, u32.wrap(sum))
    carry = sum >> 32
  }
}

// Decodes a message that's somewhere in a slice of bytes. Each call is given that same slice, so
// that several decoders can share it. Any bytes decode to something, and only `ends_at` tells
// whether they were a message.
//
// `code` is how far the message is from the bottom of the range.
pub type Decoder { code: u64, range: u64, at: Size }

pub fn Decoder.new(bytes: [u8], start: Size) -> Decoder {
  require bytes.size >= word_bytes

  Decoder { code: word_at(bytes, start), range: first_range, at: start + word_bytes }
}

// Returns the part that the message is in. It's in the next symbol's share.
pub inline fn Decoder.peek(self, precision: Precision) -> u32 { u32(@code / (@range >> precision)) }

// Moves past the symbol whose share has the part that `peek` returned.
pub inline fn Decoder.skip(edit self, bytes: [u8], share: Share) {
  require bytes.size >= word_bytes

  unit = @range >> share.precision
  rest = @code - unit * share.start
  narrowed = unit * share.size
  is_due = Int(narrowed < min_range)
  shift = 32 * is_due
  @code = (rest << shift) | (word_at(bytes, @at) >> (32 - shift))
  @range = narrowed << shift
  @at += word_bytes * is_due
}

// Whether the symbols so far are the whole of a message that ends at this offset.
pub fn Decoder.ends_at(self, end: Int) -> Bool { @at == end and @code == 0 }

// A word is loaded before it's known to be due, so this has to allow an offset past the end. If
// such a word is ever used, `ends_at` is false.
inline fn word_at(bytes: [u8], at: Size) -> u64 {
  require bytes.size >= word_bytes

  bytes.load_le32(min(at, bytes.size - word_bytes))
}
