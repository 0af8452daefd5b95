// A range coder that fits in a lane of a vector.
//
// A message is one long number, which is narrowed down by each symbol in turn. A symbol is a Share
// of the range that's left, so a likely one, with a large share, costs few bits. The number is
// written in 24-bit words, with the most significant byte first.
//
// The range stays between 2^28 and 2^52. The operators wrap because vectors have no cheap test for
// overflow, but only words that aren't a message can make them. Neither direction branches on the
// data, since a word is due at times that a processor can't predict.

import ./interval { Interval, is_valid_share, number_in, whole_interval }

pub const word_bytes = 3
const word_bits = 24
const word_range = 1 << word_bits
const min_range = 1 << 28
const first_range = word_range * word_range

// No symbol narrows the range by more than one word can make up.
pub const max_precision = word_bits
pub type Precision = i32 where 0 <= it <= max_precision

// The parts from `start` up to `start + size`, of a whole that has 2^precision of them.
pub data Share { start: i32, size: i32, precision: Precision }

// The size of some parts of a range.
inline fn span_of(range: u64, precision: Precision, parts: i32) -> u64 {
  claim if 0 <= parts and (range >> precision) * parts < 1 << 64 {
    result == (range >> precision) * parts
  }

  (range >> precision) *% u64(u32.wrap(parts))
}

// `low` is how far the bottom of the range has moved since the last digit.
pub data Encoder { low: u64 = 0, range: u64 = first_range }

pub const no_digit = -1

// The number that some digits spell, and how many there are.
pub spec data Digits { number: Int, count: Int }

pub spec fn Digits.with_digit(self, digit: Int) -> Digits {
  if digit < 0 {
    self
  } else {
    Digits { number: @number * word_range + digit, count: @count + 1 }
  }
}

// Adds the digits of one lane's first turns.
pub spec fn Digits.with_turns(self, returned: [Int], lane: Int, lanes: Int, turns: Int) -> Digits {
  if turns <= 0 { return self }
  digit = returned.get((turns - 1) * lanes + lane) else no_digit
  @with_turns(returned, lane, lanes, turns - 1).with_digit(digit)
}

pub spec fn Encoder.interval(self, digits: Digits) -> Interval {
  Interval { bottom: digits.number * word_range + @low, range: @range, words: digits.count + 1 }
}

pub spec fn Encoder.has_room(self) -> Bool { @low + @range <= 1 << 52 }

// Whether an encoder's step narrows its interval by the share, whatever digits came before.
pub spec fn encodes(before: Encoder, share: Share, after: Encoder, digit: Int) -> Bool {
  every digits: Digits {
    narrowed = before.interval(digits).narrowed(share)
    if before.has_room() and narrowed.is_valid() {
      after.has_room() and after.interval(digits.with_digit(digit)) == narrowed
    }
  }
}

// Returns the message's next digit if one is due, and otherwise `no_digit`.
pub inline fn Encoder.put(edit self, share: Share) -> Int {
  claim encodes(old self, share, self, result)

  proof if @range >= min_range and is_valid_share(share) { interval.share_fits(@range, share) }
  low = @low +% span_of(@range, share.precision, share.start)
  narrowed = span_of(@range, share.precision, share.size)
  is_due = narrowed < min_range
  @low = if is_due { 0 } else { low }
  @range = if is_due { narrowed <<% word_bits } else { narrowed }
  if is_due { Int.wrap(low) } else { no_digit }
}

// The first `size` digits are the message's words so far. A digit may be too large for a word, as
// the carries are put off until the end.
pub type Message { pub encoder: Encoder = Encoder {}, digits: List<Int> = [0], size: Size = 1 }
  claim @size <= @digits.size

pub spec fn Message.kept(self) -> Digits {
  Digits { number: number_of(@digits, @size), count: @size }
}

pub spec fn Message.interval(self) -> Interval { @encoder.interval(@kept()) }
pub spec fn Message.is_valid(self) -> Bool { @encoder.has_room() and @interval().is_valid() }

spec fn number_of(digits: [Int], count: Int) -> Int {
  if count <= 0 {
    0
  } else {
    number_of(digits, count - 1) * word_range + (digits.get(count - 1) else 0)
  }
}

pub fn Message.new() -> Message {
  claim result.is_valid() and result.interval() == whole_interval()

  Message {}
}

pub fn Message.put(edit self, share: Share) {
  claim if (old self).is_valid() and is_valid_share(share) {
    @is_valid() and @interval() == (old self).interval().narrowed(share)
  }

  digit = @encoder.put(share)
  @keep([digit], 0, 1)
}

// Keeps the digits that the encoder returned, when this lane and the others took turns.
pub inline fn Message.keep(edit self, returned: [Int], lane: Size, lanes: Size) {
  require lane < lanes
  claim @kept() == (old self).kept().with_turns(returned, lane, lanes, returned.size / lanes)
  claim @encoder == old @encoder

  turns = returned.size / lanes
  @digits.grow_to(@size + turns, 0)
  var size: Int = @size
  for turn in 0..turns {
    invariant Digits { number: number_of(@digits, size), count: size }
      == (old self).kept().with_turns(returned, lane, lanes, turn)

    digit = returned[turn * lanes + lane]
    @digits[size] = digit
    size += Int(digit >= 0)
  }

  @size = size
}

pub fn Message.word_count(self) -> Int {
  claim result == @interval().words

  @size + 1
}

// Adds the whole message to `out`.
pub fn Message.finish(self, edit out: List<u8>) {
  // It's the bottom of the interval, with the most significant byte first.
  claim out.size == old out.size + @interval().words * word_bytes and (old out).is_prefix_of(out)
  claim if @is_valid() { big_endian(out[old out.size..]) == @interval().bottom }

  start = out.size
  out.grow_by((@size + 1) * word_bytes, 0)
  var carry: i128 = 0
  for i in reverse 0..@size + 1 {
    // The digits above, the carry and the bytes written so far add up to the whole number.
    invariant {
      written = out[start + i * word_bytes..]
      above = if i <= @size { number_of(@digits, i) } else { @interval().bottom }
      (above + carry) * pow256(written.size) + big_endian(written) == @interval().bottom
    }

    digit: i128 = if i < @size { @digits[i] } else { @encoder.low }
    sum = carry + digit
    at = start + i * word_bytes
    spec written = out[at + word_bytes..]
    out[at] = u8.wrap(sum >> 16)
    out[at + 1] = u8.wrap(sum >> 8)
    out[at + 2] = u8.wrap(sum)
    carry = sum >> word_bits
    proof carry_is_kept(number_of(@digits, i), sum, out[at], out[at + 1], out[at + 2], written)
  }
}

proof fn carry_is_kept(above: Int, sum: Int, a: u8, b: u8, c: u8, rest: [u8]) {
  require sum == (sum >> 24) * word_range + a * 65_536 + b * 256 + c
  claim (above + (sum >> 24)) * pow256(rest.size + 3) + big_endian([a, b, c] + rest)
    == (above * word_range + sum) * pow256(rest.size) + big_endian(rest)
}

// One or more messages, with each word in an item of its own.
pub type Word = i32 where 0 <= it < word_range
pub type Words = List<Word> where 0 < it.size <= 1 << 29

// Returns none unless the bytes are a whole number of words.
pub fn words_of(bytes: [u8]) -> Words? {
  claim (result is not none) == (bytes.size % 3 == 0 and 0 < bytes.size <= 3 << 29)
  claim if result is some(words) { are_words_of(words, bytes) }

  if bytes.size % word_bytes != 0 { return none }
  Words.of(List.filled_by(bytes.size / word_bytes, i => word_in(bytes, i * word_bytes)))
}

inline fn word_in(bytes: [u8], at: Int) -> Word {
  require 0 <= at, at + word_bytes <= bytes.size
  claim result == bytes[at] * 65_536 + bytes[at + 1] * 256 + bytes[at + 2]

  (i32(bytes.load_be16(at)) << 8) | i32(bytes[at + 2])
}

pub spec fn are_words_of(words: [Word], bytes: [u8]) -> Bool {
  bytes.size == 3 * words.size and every i, word in words {
    word == bytes[3 * i] * 65_536 + bytes[3 * i + 1] * 256 + bytes[3 * i + 2]
  }
}

pub proof fn words_spell_their_bytes(words: [Word], bytes: [u8], start: Int, count: Int) {
  require are_words_of(words, bytes), 0 <= start, 0 <= count, start + count <= words.size
  decreases count
  claim number_in(words, start, count) == big_endian(bytes[3 * start..3 * (start + count)])

  if count > 0 { words_spell_their_bytes(words, bytes, start, count - 1) }
}

// Decodes one message. Each call is given the same Words, so that several decoders can share them.
// Any words decode to something, and only `ends_at` tells whether they were a message.
//
// `code` is how far the message is from the bottom of the range, and `at` is its next word.
pub data Decoder { code: u64, range: u64, at: i32 }

// This holds whatever the words are, so `peek` never divides by zero.
pub spec fn Decoder.has_range(self) -> Bool { min_range <= @range < 1 << 52 }

// The interval that the symbols so far have left, of the message that begins at `start`.
pub spec fn Decoder.interval(self, words: [Word], start: Int) -> Interval {
  count = @at - start
  Interval { bottom: number_in(words, start, count) - @code, range: @range, words: count }
}

// Whether the message's next symbol can be the one with this share.
pub spec fn Decoder.has_next(self, words: [Word], start: Int, share: Share) -> Bool {
  @interval(words, start).narrowed(share).holds(words, start)
}

pub proof fn next_share_is_found(decoder: Decoder, words: [Word], start: Int, share: Share) {
  require decoder.has_next(words, start, share)

  spec unit = decoder.range >> share.precision
  claim min_range <= decoder.range < 1 << 52, is_valid_share(share), decoder.code < decoder.range
  claim unit * share.start <= decoder.code < unit * share.start + unit * share.size
  claim unit > 0 and share.start <= decoder.code / unit < share.start + share.size
}

pub fn Decoder.new(words: Words, start: i32) -> Decoder {
  claim if 0 <= start and start + 2 <= words.size {
    result.interval(words, start) == whole_interval()
  }

  code = u64(word_at(words, start)) * word_range + u64(word_at(words, start + 1))
  Decoder { code, range: first_range, at: start + 2 }
}

const max_part = (1 << max_precision) - 1

// Returns the part that the message is in. It's in the next symbol's share. If the words aren't a
// message, it can be beyond the whole.
pub inline fn Decoder.peek(self, precision: Precision) -> i32 {
  claim result == min(@code / (@range >> precision), max_part)

  i32(min(@code / (@range >> precision), max_part))
}

// Does the work of `peek` in floats, which vectors can divide. That's exact for numbers of this
// size, but the prover can't see why, so the answer has to be confirmed by `is_in_part`.
pub inline fn Decoder.guess(self, precision: Precision) -> i32 {
  i32((to_float(@code) / to_float(@range >> precision)).to_int_clamped(0, max_part))
}

// For a number below 2^52. AVX2 has no instruction for this.
inline fn to_float(n: u64) -> F64 { F64.from_bits(n | F64(1 << 52).bits()) - F64(1 << 52) }

pub inline fn Decoder.is_in_part(self, part: i32, precision: Precision) -> Bool {
  claim if result and 0 <= part <= max_part and precision >= 12 and @code < @range < 1 << 52 {
    (@range >> precision) > 0 and part == @code / (@range >> precision)
  }

  @code -% span_of(@range, precision, part) < @range >> precision
}

// Whether a decoder's step narrows its interval by the share, if that's one that can be next.
pub spec fn skips(words: [Word], before: Decoder, share: Share, after: Decoder) -> Bool {
  every start: Int {
    if before.has_next(words, start, share) {
      after.interval(words, start) == before.interval(words, start).narrowed(share)
    }
  }
}

// Moves past the symbol whose share has the part that `peek` returned.
pub inline fn Decoder.skip(edit self, words: Words, share: Share) {
  claim skips(words, old self, share, self)

  @skip_with(word_at(words, @at), share)
}

// The same, for a caller that has already loaded the word at `at`.
pub inline fn Decoder.skip_with(edit self, next_word: Word, share: Share) {
  claim if (old self).has_range() and 0 < share.size <= 1 << share.precision { @has_range() }
  claim every words: Words {
    if next_word == word_at(words, old @at) { skips(words, old self, share, self) }
  }

  proof if @has_range() and 0 < share.size <= 1 << share.precision {
    interval.share_fits(@range, Share { ..share, start: 0 })
  }

  rest = @code -% span_of(@range, share.precision, share.start)
  narrowed = span_of(@range, share.precision, share.size)
  refilled = (rest <<% word_bits) +% u64(u32.wrap(next_word))
  is_due = narrowed < min_range
  @code = if is_due { refilled } else { rest }
  @range = if is_due { narrowed <<% word_bits } else { narrowed }
  @at +%= if is_due { 1 } else { 0 }
}

// Whether the symbols so far are the whole of a message that ends before this word.
pub fn Decoder.ends_at(self, end: Int) -> Bool { @at == end and @code == 0 }

// A word is loaded before it's known to be due, so this has to allow one past the end. If such a
// word is ever used, `ends_at` is false.
pub inline fn word_at(words: Words, at: i32) -> Word { words[at.clamp(0, i32(words.size - 1))] }
