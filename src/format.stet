// The kinds of file that can be packed, and how each stores its counts.

must not panic

import ./edition { Edition }

// The old formats are unpacked, but no longer written.
pub table Format | version: u16 | is_fits: Bool | edition: Edition {
  old_raw        | 1            | false         | :first
  old_fits       | 2            | true          | :first
  raw            | 3            | false         | :second
  fits           | 4            | true          | :second
}

// Whether a file in this format stores the raw read as these bytes.
pub spec fn Format.stores(self, raw: [u8], stored: [u8]) -> Bool {
  opaque

  claim if not @is_fits { result == (stored == raw) }

  if not @is_fits { return stored == raw }
  stored.size == raw.size
    and raw.size % 2 == 0
    and every i in 0..raw.size / 2 { is_fits_count(raw, stored, 2 * i) }
}

// In FITS, a count is the big-endian signed value plus 32,768.
spec fn is_fits_count(raw: [u8], stored: [u8], at: Int) -> Bool {
  if not (0 <= at and at + 2 <= min(raw.size, stored.size)) { return false }
  high = if stored[at] < 128 { Int(stored[at]) } else { stored[at] - 256 }
  raw[at] + 256 * raw[at + 1] == 256 * high + stored[at + 1] + 32_768
}

pub simd fn raw_from_fits(stored: [u8]) -> List<u8> {
  claim result.size == stored.size
  claim if stored.size % 2 == 0 {
    every format: Format {
      if format.is_fits { format.stores(result, stored) }
    }
  }

  var raw = copy stored
  for i in 0..raw.size / 2 {
    (raw[2 * i], raw[2 * i + 1]) = (raw[2 * i + 1], raw[2 * i] +% 128)
  }

  raw
}

// Gives a raw read back as the original file had it.
pub fn Format.store(self, take raw: List<u8>) -> List<u8> {
  claim every stored: List<u8> {
    if @stores(old raw, stored) { result == stored }
  }

  if not @is_fits { return raw }
  var bytes = raw
  make_fits(edit bytes)
  bytes
}

simd fn make_fits(edit bytes: [u8]) {
  claim every i in 0..bytes.size / 2 { is_fits_count(old bytes, bytes, 2 * i) }

  for i in 0..bytes.size / 2 {
    (bytes[2 * i], bytes[2 * i + 1]) = (bytes[2 * i + 1] -% 128, bytes[2 * i])
  }
}
