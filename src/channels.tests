const eight_counts: Scale = scales.scale_of_one_count + 12

// Noise that adds up to nothing, around an offset.
fn misses_around(offset: i32) -> List<Miss> {
  noise: List<i32> = [-9, 4, 0, 9, -4, 2, -2, 0]
  List.filled_by(64, x => Miss(offset + noise[x % 8]))
}

fn measured(misses: [Miss], previous: Residual) -> Residual {
  row_scales = List.filled(misses.size, eight_counts)
  measure_trusted(misses, row_scales, List.filled(misses.size, false), previous, :second)
}

test "an offset is found, however far it has moved" (offset: Residual) {
  if offset.abs() > 2 { expect measured(misses_around(offset), 0) == offset }
}

test "a cosmic ray doesn't move the offset" {
  var misses = misses_around(20)
  misses[each(0..64)] += 5000
  expect measured(misses, 0) == 20
}

test "a bright star doesn't move the offset" {
  var misses = misses_around(20), row_scales = List.filled(64, eight_counts)
  misses[8..24].fill(45)
  row_scales[8..24].fill(eight_counts + 8)
  expect measure(misses, row_scales, 0, :second) == 20
}

test "pixels that have just filled don't move the offset, though they're most of the channel" {
  var misses = misses_around(20)
  misses[..48].fill(-700)
  expect measured(misses, 13) == 20
}

test "suspects don't move the offset, so long as nine pixels are left" {
  var misses = misses_around(40), suspects = List.filled(64, false)
  misses[9..].fill(each(0, -700))
  suspects[9..].fill(true)
  expect measure_trusted(misses, List.filled(64, eight_counts), suspects, 0, :second) == 39
}

test "a change that's within the noise isn't worth writing" {
  expect measured(misses_around(22), 20) == 20
  expect measured(misses_around(23), 20) == 23
}

test "a very narrow channel has no offset" { expect measured(misses_around(20)[..8], 0) == 0 }

test "each pixel gets its own channel's offset" {
  var offsets = Offsets(2, :second), writer = Writer(128), row = List.filled(128, Residual(0))
  offsets.put(
    misses_around(20) + misses_around(-7),
    List.filled(128, eight_counts),
    List.filled(128, false),
    edit writer,
  )
  offsets.spread(edit row)
  expect row == List.filled(64, Residual(20)) + List.filled(64, Residual(-7))
}
