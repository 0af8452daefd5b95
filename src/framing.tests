const array = Detector { width: 2048, height: 512, channels: 32 }

fn resealed(fields: [u8], previous: u32) -> List<u8> {
  concat([fields, crc.crc32c(previous, fields).le_bytes()])
}

test "a header, worked by hand" {
  (format, version) = each(
    (Format.old_raw, u8(1)),
    (Format.old_fits, u8(2)),
    (Format.raw, u8(3)),
    (Format.fits, u8(4)),
  )
  (bytes, seal) = header(format, array)
  expect bytes == resealed(concat(["RAMP", [version, 0, 0, 8, 0, 2, 32, 0]]), 0)
  expect parse_header(bytes) == Header { format, detector: array, seal }
}

test "a header that can't be used says why" {
  bytes = header(each(Format.all), array).0
  for size in 0..header_bytes { expect parse_header(bytes[..size]) fails :cut_short }
  expect parse_header("SIMPLE  =") fails :foreign
  expect parse_header(resealed(concat(["RAMP", [5, 0, 1, 0, 1, 0, 1, 0]]), 0)) fails :other_version(
    5
  )
  expect parse_header(resealed(concat(["RAMP", [1, 0, 4, 0, 1, 0, 3, 0]]), 0)) fails :damaged
  expect parse_header(resealed(concat(["RAMP", [1, 0, 4, 0, 1, 0, 0, 0]]), 0)) fails :damaged
  for at in magic.size..header_bytes {
    var changed = copy bytes
    changed[at] ^= 1
    expect parse_header(changed) fails :damaged
  }
}

test "a record is read back, whatever follows it" (
  kind: Kind,
  contents: List<u8>,
  previous: Seal,
  rest: List<u8>,
) {
  (bytes, seal) = record(kind, contents, previous)
  expect parse_record(concat([bytes, rest]), previous) is :whole(parsed)
    and parsed == Record { kind, contents, seal }
    and parsed.size() == bytes.size
}

test "a record that's cut short needs more, and isn't damaged" {
  bytes = record(:read, "counts", Seal(5)).0
  for size in 0..bytes.size {
    expect parse_record(bytes[..size], Seal(5)) is :needs(needed) and size < needed <= bytes.size
  }
}

test "any flipped bit is damage" {
  bytes = record(:read, "counts", Seal(5)).0
  for bit in 0..bytes.size * 8 {
    var changed = copy bytes
    changed[bit / 8] ^= u8(1) << (bit % 8)
    expect parse_record(changed, Seal(5)) is :damaged
  }
}

test "a record is damaged anywhere but in its place" {
  expect parse_record(record(:end, [], Seal(5)).0, Seal(6)) is :damaged
}

test "a well-sealed record of an impossible kind or size is damaged" {
  expect parse_record(resealed(concat([[4], [0; 15]]), 5), Seal(5)) is :damaged
  expect parse_record(resealed(concat([[0; 4], [255; 12]]), 5), Seal(5)) is :damaged
}
