// The layout of a packed file. It's only ever added to, and nothing in it refers to what comes
// later, so a file that's cut anywhere still has every record before the cut. Numbers are
// little-endian.
//
//   header    "RAMP", then a u16 each for the version, width, height and channels, and a seal
//   records   one for each piece of the original, in order, and then one that ends it:
//     u32       0 for a read, 1 for the end, 2 for the first read of a ramp, or 3 for other bytes
//     u64       the size of the contents
//     u32       their CRC-32C
//     u32       a seal
//     contents  a packed read, or bytes as they were. The end has those of an unfinished piece
//
// Versions 1 and 3 hold a raw file, and only have the first two kinds of record. Versions 2 and 4
// hold a FITS file. The later two only differ in how reads are forecast.
//
// A seal is the CRC-32C of the fields before it, carried on from the seal before. So a record
// that's lost or out of place is noticed, and a damaged size isn't mistaken for a file that stops
// early.

must not panic

import crc
import ./detector { Detector }
import ./format { Format }

const magic = "RAMP"
pub const header_bytes = 16
const record_head_bytes = 20

pub type Seal = distinct u32

pub data Header { format: Format, detector: Detector, seal: Seal }
pub type HeaderProblem = cut_short | foreign | other_version(u16) | damaged

// Whether the bytes are this header, as the top of this file lays it out.
pub spec fn Header.is_written_as(self, bytes: [u8]) -> Bool {
  bytes.size == 16
    and bytes[..4] == "RAMP"
    and bytes.load_le16(4)
      == (if @format.is_fits { 2 } else { 1 }) + (if @format.edition is :first { 0 } else { 2 })
    and bytes.load_le16(6) == @detector.width
    and bytes.load_le16(8) == @detector.height
    and bytes.load_le16(10) == @detector.channels
    and bytes.load_le32(12) == u32(@seal)
    and u32(@seal) == crc.crc32c(0, bytes[..12])
}

// Returns the header, and its seal.
pub fn header(format: Format, detector: Detector) -> (List<u8>, Seal) {
  claim Header { format, detector, seal: result.1 }.is_written_as(result.0)

  var bytes = copy magic.bytes
  bytes.put_le16(format.version)
  for n in [detector.width, detector.height, detector.channels] { bytes.put_le16(u16(n)) }
  seal = crc.crc32c(0, bytes)
  bytes.put_le32(seal)
  (bytes, Seal(seal))
}

pub fn parse_header(bytes: [u8]) -> Header fails HeaderProblem {
  // A header is read back, whatever follows it, and nothing else is taken for one.
  claim every written: Header {
    if bytes.size >= 16 and written.is_written_as(bytes[..16]) { succeeds and result == written }
  }

  claim if succeeds { bytes.size >= 16 and result.is_written_as(bytes[..16]) }

  // One that's cut is seen to be cut.
  claim every written: Header, whole: List<u8> {
    if written.is_written_as(whole) and bytes.size < 16 and bytes.is_prefix_of(whole) {
      fails :cut_short
    }
  }

  if not magic.bytes.starts_with(bytes.first_items(magic.size)) { fail :foreign }
  if bytes.size < header_bytes { fail :cut_short }
  seal = bytes.load_le32(12)
  if crc.crc32c(0, bytes[..12]) != seal { fail :damaged }
  version = bytes.load_le16(4)
  format =
    Format.all.first_where(known => known.version == version) else fail :other_version(version)
  detector =
    Detector.checked(bytes.load_le16(6), bytes.load_le16(8), bytes.load_le16(10)) else fail :damaged
  Header { format, detector, seal: Seal(seal) }
}

// A `first_read` is forecast from nothing, as the first one in a file is.
pub table Kind | code: u32 {
  read         | 0
  end          | 1
  first_read   | 2
  verbatim     | 3
}

pub fn Kind.is_used_by(self, format: Format) -> Bool { format.is_fits or self is :read | :end }

// A record as it was written.
pub spec data Written { kind: Kind, contents: List<u8>, seal: Seal, bytes: List<u8> }

// Whether it's laid out as the top of this file says, and comes after the record with this seal.
pub spec fn Written.follows(self, previous: Seal) -> Bool {
  opaque

  claim if result { @bytes.size == 20 + @contents.size }

  @bytes.size == 20 + @contents.size
    and @bytes.size <= 1 << 48
    and @bytes.load_le32(0) == @kind.code
    and @bytes.load_le64(4) == @contents.size
    and @bytes.load_le32(12) == crc.crc32c(0, @contents)
    and @bytes.load_le32(16) == u32(@seal)
    and u32(@seal) == crc.crc32c(u32(previous), @bytes[..16])
    and @bytes[20..] == @contents
}

// Returns the record that follows the one with this seal, and its own seal.
pub fn record(kind: Kind, contents: [u8], previous: Seal) -> (List<u8>, Seal) {
  claim Written { kind, contents, seal: result.1, bytes: result.0 }.follows(previous)

  var bytes = List<u8>()
  bytes.put_le32(kind.code)
  bytes.put_le64(u64(contents.size))
  bytes.put_le32(crc.crc32c(0, contents))
  seal = crc.crc32c(u32(previous), bytes)
  bytes.put_le32(seal)
  bytes.extend(contents)
  (bytes, Seal(seal))
}

pub data Record { kind: Kind, contents: [u8], seal: Seal }

pub fn Record.size(self) -> Int { record_head_bytes + @contents.size }

// The record as it must have been written, given the bytes that it was parsed from.
pub spec fn Record.written(self, bytes: [u8]) -> Written {
  Written { kind: @kind, contents: @contents, seal: @seal, bytes: bytes.first_items(@size()) }
}

// `needs` has the least number of bytes that could be a whole record.
pub type Parsed = whole(Record) | needs(Int) | damaged

// Parses the record that the bytes begin with.
pub fn parse_record(bytes: [u8], previous: Seal) -> Parsed {
  // Nothing is taken for a record unless both of its checksums are right.
  claim if result is :whole(parsed) {
    parsed.size() <= bytes.size and parsed.written(bytes).follows(previous)
  }

  claim every written: Written {
    if written.follows(previous) and written.bytes.is_prefix_of(bytes) {
      result is :whole(parsed)
        and parsed.kind == written.kind
        and parsed.contents == written.contents
        and parsed.seal == written.seal
    }
  }

  claim every written: Written {
    if written.follows(previous)
        and bytes.size < written.bytes.size
        and bytes.is_prefix_of(written.bytes) {
      result is :needs(size) and bytes.size < size <= written.bytes.size
    }
  }

  if bytes.size < record_head_bytes { return :needs(record_head_bytes) }
  seal = bytes.load_le32(16)
  if crc.crc32c(u32(previous), bytes[..16]) != seal { return :damaged }
  kind: Kind = match bytes.load_le32(0) {
    0 => :read
    1 => :end
    2 => :first_read
    3 => :verbatim
    else => return :damaged
  }

  size = Size.of(bytes.load_le64(4)) else return :damaged
  end = record_head_bytes + size
  if bytes.size < end { return :needs(end) }
  contents = bytes[record_head_bytes..end]
  if crc.crc32c(0, contents) != bytes.load_le32(12) { return :damaged }
  :whole(Record { kind, contents, seal: Seal(seal) })
}
