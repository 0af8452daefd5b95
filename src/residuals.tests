import random

fn written(rows: [List<(Residual, Scale)>], width: Size) -> List<u8> {
  var writer = Writer(width)
  for row in rows {
    writer.put_row(row.map(item => item.0), row.map(item => item.1))
  }

  writer.finish()
}

// With one lane, and with a vector of them.
fn reads_back(rows: [List<(Residual, Scale)>]) -> Bool {
  reads_back_at(rows, 1) and reads_back_at(rows, 2048)
}

fn reads_back_at(rows: [List<(Residual, Scale)>], width: Size) -> Bool {
  bytes = written(rows, width)
  var reader = Reader.open(bytes, width) else return false
  for row in rows {
    var residuals = List.filled(row.size, Residual(0))
    reader.get_row(row.map(item => item.1), edit residuals)
    if residuals != row.map(item => item.0) { return false }
  }

  reader.is_finished()
}

test "any residuals at any scales are read back" (rows: List<List<(Residual, Scale)>>) {
  expect reads_back(rows)
}

test "a row of nothing but events is read back" {
  extremes: List<Residual> = [-32_768, 32_767, -2, 2]
  expect reads_back([List.filled_by(101, x => (extremes[x % 4], Scale(0)))])
}

test "noise costs within a twentieth of a bit of its entropy" {
  scale: Scale = i32(each(16, 19, 25, 30, 50))
  deviation = F64(scales.deviation(scale)) / 128.0
  var rng = random.new(1), row = List<(Residual, Scale)>()
  for _ in 0..20_000 {
    residual = (rng.normal() * deviation).round().to_int() else panic("finite")
    row.push((Residual(residual), scale))
  }

  // The entropy of a normal curve is log2(deviation * sqrt(2 pi e)).
  entropy = (deviation * 4.1327).ln() / F64(2).ln()
  expect F64(written([row], 1).size * 8) / 20_000.0 < entropy + 0.05
  expect reads_back([row])
}

test "lanes that don't fit the bytes are refused" {
  bytes = written([[(5, 20)]], 2048)
  for size in 0..=bytes.size - 2 * word_bytes { expect Reader.open(bytes[..size], 2048) is none }
  expect Reader.open(concat([bytes, [0]]), 2048) is none
  expect Reader.open(concat([[255; 4], bytes[4..]]), 2048) is none
}

test "any bytes can be read without a panic" (seed: u32, row_scales: List<Scale>, fill: u8?) {
  var rng = random.new(seed), bytes = List<u8>()
  for _ in 1..vector_lanes { bytes.put_le32(4) }
  bytes.extend(if fill is some(byte) { List.filled(192, byte) } else { rng.bytes(192) })
  var reader = Reader.open(bytes, 2048) else panic("the lanes fit")
  var residuals = List.filled(row_scales.size, Residual(0))
  for _ in 0..20 {
    reader.get_row(row_scales, edit residuals)
    _ = reader.get_flag(100)
  }
}

// The slow loop would give the same residuals, so no other test would notice if it took over.
test "the vector loop decodes a real row by itself" (seed: u32) {
  var rng = random.new(seed), row = List<(Residual, Scale)>()
  for _ in 0..320 {
    row.push((Residual(rng.between(-50, 50)), Scale(rng.between(0, 69))))
  }

  var reader = Reader.open(written([row], 2048), 2048) else panic("it was just written")
  var symbols = List.filled(320, i32(0)), residuals = List.filled(320, Residual(0))
  row_scales = row.map(item => item.1)
  expect get_vectors(
    edit reader.lanes,
    reader.words,
    proof_only([]),
    row_scales,
    edit symbols,
    edit residuals,
  ) == 320
}
