// A range coder that fits in a lane of a vector.
//
// A message is one long number, which is narrowed down by each symbol in turn. A symbol is a Share
// of the range that's left, so a likely one, with a large share, costs few bits. The number is
// written in 24-bit words, with the most significant byte first.
//
// The range stays between 2^28 and 2^52. The operators wrap because vectors have no cheap test for
// overflow, but only words that aren't a message can make them. Neither direction branches on the
// data, since a word is due at times that a processor can't predict.

pub const word_bytes = 3
const word_bits = 24
const word_range = 1 << word_bits
const min_range = 1 << 28
const first_range = word_range * word_range

// No symbol narrows the range by more than one word can make up.
pub const max_precision = word_bits
pub type Precision = i32 where 0 <= it <= max_precision

// The parts from `start` up to `start + size`, of a whole that has 2^precision of them.
pub data Share { start: i32, size: i32, precision: Precision }

// The size of some parts of a range.
inline fn span_of(range: u64, precision: Precision, parts: i32) -> u64 {
  (range >> precision) *% u64(u32.wrap(parts))
}

// `low` is how far the bottom of the range has moved since the last digit.
pub data Encoder { low: u64 = 0, range: u64 = first_range }

pub const no_digit = -1

// Returns the message's next digit if one is due, and otherwise `no_digit`.
pub inline fn Encoder.put(edit self, share: Share) -> Int {
  low = @low +% span_of(@range, share.precision, share.start)
  narrowed = span_of(@range, share.precision, share.size)
  is_due = narrowed < min_range
  @low = if is_due { 0 } else { low }
  @range = if is_due { narrowed <<% word_bits } else { narrowed }
  if is_due { Int.wrap(low) } else { no_digit }
}

// The first `size` digits are the message's words so far. A digit may be too large for a word, as
// the carries are put off until the end.
pub type Message { pub encoder: Encoder = Encoder {}, digits: List<Int> = [0], size: Size = 1 }

pub fn Message.new() -> Message { Message {} }

pub fn Message.put(edit self, share: Share) { @keep([@encoder.put(share)], 1) }

// Keeps the digits that the encoder returned, which are every `stride`th of these items.
pub inline fn Message.keep(edit self, returned: [Int], stride: Size) {
  require stride > 0

  @digits.grow_to(@size + returned.size.ceil_div(stride), 0)
  var size: Int = @size
  for i in 0..returned.size by stride {
    @digits[size] = returned[i]
    size += Int(returned[i] >= 0)
  }

  @size = size
}

// Adds the whole message to `out`.
pub fn Message.finish(self, edit out: List<u8>) {
  start = out.size
  out.grow_by((@size + 1) * word_bytes, 0)
  var carry = 0
  for i in reverse 0..@size + 1 {
    sum = carry + if i < @size { @digits[i] } else { Int(@encoder.low) }
    edit word = out[start + i * word_bytes..][..word_bytes]
    word.store_be16(0, u16.wrap(sum >> 8))
    word[2] = u8.wrap(sum)
    carry = sum >> word_bits
  }
}

// One or more messages, with each word in an item of its own.
pub type Words = List<i32> where 0 < it.size <= 1 << 29

// Returns none unless the bytes are a whole number of words.
pub fn words_of(bytes: [u8]) -> Words? {
  if bytes.size % word_bytes != 0 { return none }
  Words.of(List.filled_by(bytes.size / word_bytes, i => {
    (i32(bytes.load_be16(i * word_bytes)) << 8) | i32(bytes[i * word_bytes + 2])
  }))
}

// Decodes one message. Each call is given the same Words, so that several decoders can share them.
// Any words decode to something, and only `ends_at` tells whether they were a message.
//
// `code` is how far the message is from the bottom of the range, and `at` is its next word.
pub data Decoder { code: u64, range: u64, at: i32 }

pub fn Decoder.new(words: Words, start: i32) -> Decoder {
  code = u64(word_at(words, start)) * word_range + u64(word_at(words, start + 1))
  Decoder { code, range: first_range, at: start + 2 }
}

const max_part = (1 << max_precision) - 1

// Returns the part that the message is in. It's in the next symbol's share. If the words aren't a
// message, it can be beyond the whole.
pub inline fn Decoder.peek(self, precision: Precision) -> i32 {
  i32(min(@code / (@range >> precision), max_part))
}

// Does the work of `peek` in floats, which vectors can divide. That's exact for numbers of this
// size, but the prover can't see why, so the answer has to be confirmed by `is_in_part`.
pub inline fn Decoder.guess(self, precision: Precision) -> i32 {
  i32((to_float(@code) / to_float(@range >> precision)).to_int_clamped(0, max_part))
}

// For a number below 2^52. AVX2 has no instruction for this.
inline fn to_float(n: u64) -> F64 { F64.from_bits(n | F64(1 << 52).bits()) - F64(1 << 52) }

pub inline fn Decoder.is_in_part(self, part: i32, precision: Precision) -> Bool {
  @code -% span_of(@range, precision, part) < @range >> precision
}

// Moves past the symbol whose share has the part that `peek` returned.
pub inline fn Decoder.skip(edit self, words: Words, share: Share) {
  @skip_with(word_at(words, @at), share)
}

// The same, for a caller that has already loaded the word at `at`.
pub inline fn Decoder.skip_with(edit self, next_word: i32, share: Share) {
  rest = @code -% span_of(@range, share.precision, share.start)
  narrowed = span_of(@range, share.precision, share.size)
  refilled = (rest <<% word_bits) +% u64(u32.wrap(next_word))
  is_due = narrowed < min_range
  @code = if is_due { refilled } else { rest }
  @range = if is_due { narrowed <<% word_bits } else { narrowed }
  @at +%= if is_due { 1 } else { 0 }
}

// Whether the symbols so far are the whole of a message that ends before this word.
pub fn Decoder.ends_at(self, end: Int) -> Bool { @at == end and @code == 0 }

// A word is loaded before it's known to be due, so this has to allow one past the end. If such a
// word is ever used, `ends_at` is false.
pub inline fn word_at(words: Words, at: i32) -> i32 { words[at.clamp(0, i32(words.size - 1))] }
