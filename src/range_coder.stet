// A range coder that fits in a lane of a vector.
//
// A message is one long number, which is narrowed down by each symbol in turn. A symbol is a Share
// of the range that's left, so a likely one, with a large share, costs few bits. The number is
// written in 24-bit words, with the most significant byte first.
//
// The range stays between 2^28 and 2^52. So both directions can work in floats, which vectors can
// divide, and still have every sum, product and whole quotient come out exactly. Neither direction
// branches on the data, since a word is due at times that a processor can't predict.

pub const word_bytes = 3
const word_bits = 24
const word_range = 1 << word_bits
const min_range = 1 << 28
const first_range = word_range * word_range

// No symbol narrows the range by more than one word can make up.
pub const max_precision = word_bits
pub type Precision = i32 where 0 <= it <= max_precision

// The parts from `start` up to `start + size`, of a whole that has 2^precision of them.
pub data Share { start: i32, size: i32, precision: Precision }

// The size of one part of a range. The float that it multiplies by is 2^-precision.
inline fn unit_of(range: F64, precision: Precision) -> F64 {
  (range * F64(F32.from_bits(u32(127 - precision) << 23))).floor()
}

// `low` is how far the bottom of the range has moved since the last digit.
pub data Encoder { low: F64 = 0.0, range: F64 = F64(first_range) }

pub const no_digit = -1.0

// Returns the message's next digit if one is due, and otherwise `no_digit`.
pub inline fn Encoder.put(edit self, share: Share) -> F64 {
  unit = unit_of(@range, share.precision)
  low = @low + unit * F64(share.start)
  narrowed = unit * F64(share.size)
  is_due = narrowed < F64(min_range)
  @low = if is_due { 0.0 } else { low }
  @range = if is_due { narrowed * F64(word_range) } else { narrowed }
  if is_due { low } else { no_digit }
}

// The first `size` digits are the message's words so far. A digit may be too large for a word, as
// the carries are put off until the end.
pub type Message { pub encoder: Encoder = Encoder {}, digits: List<F64> = [0.0], size: Size = 1 }

pub fn Message.new() -> Message { Message {} }

pub fn Message.put(edit self, share: Share) { @keep([@encoder.put(share)], 1) }

// Keeps the digits that the encoder returned, which are every `stride`th of these items.
pub inline fn Message.keep(edit self, returned: [F64], stride: Size) {
  require stride > 0

  @digits.grow_to(@size + returned.size.ceil_div(stride), 0.0)
  var size: Int = @size
  for i in 0..returned.size by stride {
    @digits[size] = returned[i]
    size += Int(returned[i] >= 0.0)
  }

  @size = size
}

// Adds the whole message to `out`.
pub fn Message.finish(self, edit out: List<u8>) {
  start = out.size
  out.grow_by((@size + 1) * word_bytes, 0)
  var carry = 0
  for i in reverse 0..@size + 1 {
    digit = if i < @size { @digits[i] } else { @encoder.low }
    sum = carry + (digit.to_int() else panic("a digit is less than 2^52"))
    edit word = out[start + i * word_bytes..][..word_bytes]
    word.store_be16(0, u16.wrap(sum >> 8))
    word[2] = u8.wrap(sum)
    carry = sum >> word_bits
  }
}

// One or more messages, with each word in an item of its own.
pub type Words = List<i32> where 0 < it.size <= 1 << 29

// Returns none unless the bytes are a whole number of words.
pub fn words_of(bytes: [u8]) -> Words? {
  if bytes.size % word_bytes != 0 { return none }
  Words.of(List.filled_by(bytes.size / word_bytes, i => {
    (i32(bytes.load_be16(i * word_bytes)) << 8) | i32(bytes[i * word_bytes + 2])
  }))
}

// Decodes one message. Each call is given the same Words, so that several decoders can share them.
// Any words decode to something, and only `ends_at` tells whether they were a message.
//
// `code` is how far the message is from the bottom of the range, and `at` is its next word.
pub data Decoder { code: F64, range: F64, at: i32 }

pub fn Decoder.new(words: Words, start: i32) -> Decoder {
  code = F64(word_at(words, start)) * F64(word_range) + F64(word_at(words, start + 1))
  Decoder { code, range: F64(first_range), at: start + 2 }
}

// Returns the part that the message is in. It's in the next symbol's share. If the words aren't a
// message, it can be a little beyond the whole, but it never reaches this clamp.
pub inline fn Decoder.peek(self, precision: Precision) -> i32 {
  i32((@code / unit_of(@range, precision)).to_int_clamped(0, 2 << max_precision))
}

// Moves past the symbol whose share has the part that `peek` returned.
pub inline fn Decoder.skip(edit self, words: Words, share: Share) {
  @skip_with(word_at(words, @at), share)
}

// The same, for a caller that has already loaded the word at `at`.
pub inline fn Decoder.skip_with(edit self, next_word: i32, share: Share) {
  unit = unit_of(@range, share.precision)
  rest = @code - unit * F64(share.start)
  narrowed = unit * F64(share.size)
  refilled = rest * F64(word_range) + F64(next_word)
  is_due = narrowed < F64(min_range)
  @code = if is_due { refilled } else { rest }
  @range = if is_due { narrowed * F64(word_range) } else { narrowed }
  @at +%= if is_due { 1 } else { 0 }
}

// Whether the symbols so far are the whole of a message that ends before this word.
pub fn Decoder.ends_at(self, end: Int) -> Bool { @at == end and @code == 0.0 }

// A word is loaded before it's known to be due, so this has to allow one past the end. If such a
// word is ever used, `ends_at` is false.
pub inline fn word_at(words: Words, at: i32) -> i32 { words[at.clamp(0, i32(words.size - 1))] }
