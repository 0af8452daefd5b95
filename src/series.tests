// Returns the size of what was written, and expects it to be read back.
fn round_trip(rows: [[Residual; 3]]) -> Int {
  var written = Series(3), writer = Writer(3)
  for row in rows { written.put(row, edit writer) }
  bytes = writer.finish()

  var series = Series(3), reader = Reader.open(bytes, 3) else panic("it's whole words")
  for row in rows {
    series.get(edit reader)
    expect series.values == row[..]
  }

  expect reader.is_finished()
  bytes.size
}

test "any rows are read back" (rows: List<[Residual; 3]>) { _ = round_trip(rows) }

test "numbers that don't change cost almost nothing" {
  expect round_trip(List.filled(1000, [Residual(5), -900, 0])) - round_trip([]) < 20
}
