import crc

test deviation {
  0                      => 16
  scale_of_one_count     => 128
  scale_of_one_count + 1 => 152
  scale_of_one_count + 2 => 184
  scale_of_one_count + 3 => 216
  scale_of_one_count + 4 => 256
  max_scale              => 2_490_368
}

test scale_for {
  0       => 0
  128     => 12
  129     => 13
  1 << 40 => max_scale
}

test "an event is more than five standard deviations, and a count" {
  eight_counts: Scale = scale_of_one_count + 12
  expect not is_event(41, eight_counts) and not is_event(-41, eight_counts)
  expect is_event(42, eight_counts) and is_event(-42, eight_counts)
}

test "each table gives every slot to exactly one symbol" {
  scale: Scale = i32(each(0..table_count))
  var next = 0
  for symbol in 0..symbol_count {
    slots = slots_of(i32(symbol), scale)
    expect slots.symbol() == symbol and (slots.size() == 0 or slots.start() == next)
    for slot in next..next + slots.size() { expect slots_around(i32(slot), scale) == slots }
    next += slots.size()
  }

  expect next == slot_count
}

test "every residual at every scale has slots, and is joined again" {
  set_time_limit(120s)
  for number in 0..=max_scale {
    scale: Scale = i32(number)
    limit = Int(noise_limit(scale))
    for residual in max(-limit - 2, -32_768)..=min(limit + 2, 32_767) {
      parts = split(Residual(residual), scale)
      expect slots_of(parts.symbol, scale).size() > 0
      expect (parts.symbol == event_symbol) == (residual.abs() > limit)
      if parts.symbol != event_symbol { expect join(parts, scale) == residual }
    }
  }
}

test "the odds are those of version 1 of the format" {
  expect crc.crc32(0, by_symbol.flat_map(entry => copy u32(i32(entry)).le_bytes()[..]))
    == 3_771_107_352
}
