import random

fn encoded(shares: [Share]) -> List<u8> {
  var message = Message(), out = List<u8>()
  for share in shares { message.put(share) }
  message.finish(edit out)
  out
}

// Whether the bytes are a message of just these symbols.
fn decodes_to(bytes: [u8], shares: [Share]) -> Bool {
  words = words_of(bytes) else return false
  var decoder = Decoder(words, 0)
  for share in shares {
    if not (share.start <= decoder.peek(share.precision) < share.start + share.size) {
      return false
    }

    decoder.skip(words, share)
  }

  decoder.ends_at(words.size)
}

fn share_from(precision: Precision, a: u32, b: u32) -> Share {
  whole = Int(1) << precision
  start = Int(a) % whole
  Share { start: i32(start), size: i32(1 + Int(b) % (whole - start)), precision }
}

test "a message, worked by hand" {
  expect encoded([]) == [0, 0, 0, 0, 0, 0]

  // The top half, and then the second quarter of that, begin at 0.101 in binary.
  shares = [Share { start: 1, size: 1, precision: 1 }, Share { start: 1, size: 1, precision: 2 }]
  expect encoded(shares) == [0b1010_0000, 0, 0, 0, 0, 0]

  // This leaves a range of 2^24, so a third word is due.
  expect encoded([Share { start: 0x123456, size: 1, precision: 24 }])
    == [0x12, 0x34, 0x56, 0, 0, 0, 0, 0, 0]
}

test "a float's quotient is right at the very edge of a part" (
  size: u32,
  part: u32,
  precision: Precision,
) {
  unit = (Int(1) << (52 - precision)) - 1 - Int(size) % (1 << 27)
  point = Int(part) % (Int(1) << precision)
  for code in [unit * point, unit * (point + 1) - 1] {
    decoder = Decoder { code: u64(code), range: u64(unit << precision), at: 0 }
    expect decoder.peek(precision) == point and decoder.guess(precision) == point
    expect decoder.is_in_part(i32(point), precision)
    expect not decoder.is_in_part(i32(point + 1), precision)
    expect point == 0 or not decoder.is_in_part(i32(point - 1), precision)
  }
}

test "any symbols are decoded" (choices: List<(Precision, u32, u32)>) {
  shares = choices.map(((precision, a, b)) => share_from(precision, a, b))
  expect decodes_to(encoded(shares), shares)
}

test "a long message is decoded" (seed: u32) {
  var rng = random.new(seed), shares = List<Share>()
  for _ in 0..2000 {
    shares.push(
      share_from(i32(rng.between(0, max_precision)), u32.wrap(rng.next()), u32.wrap(rng.next()))
    )
  }

  expect decodes_to(encoded(shares), shares)
}

test "a carry passes through many words" {
  // Each middle half keeps the range astride one half, so the words so far are 7fffff, ffffff…
  var shares = List.filled(200, Share { start: 1, size: 2, precision: 2 })
  expect encoded(shares)[..8] == [0x7f, 0xff, 0xff, 0xff, 0xff, 0xff, 0xff, 0xff]

  shares.push(Share { start: 1, size: 1, precision: 1 })
  expect encoded(shares)[..8] == [0x80, 0, 0, 0, 0, 0, 0, 0]
  expect decodes_to(encoded(shares), shares)
}

test "a symbol costs what its share says" {
  // Three quarters is 0.415 bits, so 10,000 of them are 519 bytes.
  size = encoded(List.filled(10_000, Share { start: 1, size: 3, precision: 2 })).size
  expect 519 <= size <= 519 + 8
}

test "a message with a word too few or too many is noticed" {
  shares = List.filled(40, Share { start: 0, size: 1, precision: 7 })
  bytes = encoded(shares)
  expect not decodes_to(bytes[..bytes.size - word_bytes], shares)
  expect not decodes_to(concat([bytes, [0, 0, 0]]), shares)
}
