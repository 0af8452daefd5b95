import random

fn written(rows: [List<(Residual, Scale)>]) -> List<u8> {
  var writer = Writer(), out = List<u8>()
  for row in rows {
    writer.put_row(row.map(item => item.0), row.map(item => item.1))
  }

  writer.finish(edit out)
  out
}

fn reads_back(rows: [List<(Residual, Scale)>]) -> Bool {
  bytes = written(rows)
  var reader = Reader.open(bytes) else return false
  for row in rows {
    var residuals = List.filled(row.size, Residual(0))
    reader.get_row(row.map(item => item.1), edit residuals)
    if residuals != row.map(item => item.0) { return false }
  }

  reader.is_finished()
}

test "any residuals at any scales are read back" (rows: List<List<(Residual, Scale)>>) {
  expect reads_back(rows)
}

test "a row of nothing but events is read back" {
  extremes: List<Residual> = [-32_768, 32_767, -2, 2]
  expect reads_back([List.filled_by(101, x => (extremes[x % 4], Scale(0)))])
}

test "noise costs within a twentieth of a bit of its entropy" {
  scale: Scale = i32(each(16, 19, 25, 30, 50))
  deviation = F64(scales.deviation(scale)) / 128.0
  var rng = random.new(1), row = List<(Residual, Scale)>()
  for _ in 0..20_000 {
    residual = (rng.normal() * deviation).round().to_int() else panic("finite")
    row.push((Residual(residual), scale))
  }

  // The entropy of a normal curve is log2(deviation * sqrt(2 pi e)).
  entropy = (deviation * 4.1327).ln() / F64(2).ln()
  expect F64(written([row]).size * 8) / 20_000.0 < entropy + 0.05
  expect reads_back([row])
}

test "bytes whose sizes don't add up are refused" {
  bytes = written([[(5, 20)]])
  for size in 0..bytes.size { expect Reader.open(bytes[..size]) is none }
  expect Reader.open(concat([bytes, [0]])) is none
}

test "any bytes can be read without a panic" (seed: u32, row_scales: List<Scale>, fill: u8?) {
  var rng = random.new(seed), bytes = List<u8>()
  for _ in 0..lane_count { bytes.put_le32(8) }
  bytes.extend(if fill is some(byte) { List.filled(32, byte) } else { rng.bytes(32) })
  var reader = Reader.open(bytes) else panic("the sizes add up")
  var residuals = List.filled(row_scales.size, Residual(0))
  for _ in 0..20 { reader.get_row(row_scales, edit residuals) }
}
