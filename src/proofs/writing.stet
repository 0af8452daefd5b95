// Why a Writer's lanes follow its tape.

part of residuals

spec fn tape_of(lanes: [Message]) -> Tape { Tape { lanes: lanes.map(lane => lane.interval()) } }

spec fn are_valid(lanes: [Message]) -> Bool {
  every k in 0..lanes.size { lanes[k].is_valid() }
}

// Whether the first `count` symbols tell which residuals are events.
spec fn marks_events(
  symbols: [i32],
  residuals: [Residual],
  row_scales: [Scale],
  count: Int,
) -> Bool {
  count <= symbols.size and every x in 0..count {
    (symbols[x] == event_symbol) == item_at(residuals, row_scales, x).is_event()
  }
}

// Whether the lanes will be at this tape, once they have these encoders and have kept their digits.
spec fn are_at(
  tape: Tape,
  lanes: [Message],
  encoders: Encoders,
  digits: [Int],
  turns: Int,
) -> Bool {
  lanes.size == 16 and tape.lanes.size == 16 and every k in 0..16 {
    encoders.at(k).has_room()
      and encoders.at(k).interval(lanes[k].kept().with_turns(digits, k, 16, turns)) == tape.lanes[k]
  }
}

proof fn later_turns_are_ignored(kept: Digits, a: [Int], b: [Int], lane: Int, turns: Int) {
  require 0 <= lane < 16, 16 * turns <= a.size, 16 * turns <= b.size
  require every i in 0..16 * turns { a[i] == b[i] }
  decreases turns
  claim kept.with_turns(a, lane, 16, turns) == kept.with_turns(b, lane, 16, turns)

  if turns > 0 { later_turns_are_ignored(kept, a, b, lane, turns - 1) }
}

proof fn vector_is_written(
  start: Tape,
  lanes: [Message],
  residuals: [Residual],
  row_scales: [Scale],
  x: Int,
  before: Encoders,
  digits_before: [Int],
  after: Encoders,
  digits: [Int],
) {
  require start.is_valid(), x >= 0, x % 16 == 0, x + 16 <= digits.size
  require digits_before.size == digits.size, every i in 0..x { digits[i] == digits_before[i] }
  require are_at(start.with_symbols(residuals, row_scales, x), lanes, before, digits_before, x / 16)
  require every k in 0..16 {
    encodes(before.at(k), item_at(residuals, row_scales, x + k).share(), after.at(k), digits[x + k])
  }

  spec end = start.with_symbols(residuals, row_scales, x + 16)
  claim are_at(end, lanes, after, digits, (x + 16) / 16)

  vector_is_dealt(start, residuals, row_scales, x, 16)
  prove every k in 0..16 {
    after.at(k).has_room()
      and after.at(k).interval(lanes[k].kept().with_turns(digits, k, 16, x / 16 + 1))
        == end.lanes[k]
  } by {
    later_turns_are_ignored(lanes[k].kept(), digits, digits_before, k, x / 16)
  }
}
