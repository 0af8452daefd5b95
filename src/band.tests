import random

type Few = Int where 1 <= it <= 5
type Width = Int where 1 <= it <= 45

// What a pixel does between two reads.
type Move = stay | climb(u8) | fall(u8) | leap(u16) | empty | clip

fn moved(count: u16, move: Move) -> u16 {
  match move {
    :stay => count
    :climb(step) => count +% u16(step)
    :fall(step) => count -% u16(step)
    :leap(to) => to
    :empty => 0
    :clip => 65_535
  }
}

// Bands this small would often be kept raw, so this codes them as well.
test "any counts are restored, in a band of any shape" (
  channels: Few,
  channel_width: Width,
  height: Few,
  moves: List<Move>,
  seed: u8,
) {
  detector = Detector { width: channels * channel_width, height, channels }
  var rng = random.new(seed), counts = List.filled(detector.pixels(), u16(0))
  var encoder = Band(detector), decoder = Band(detector)
  var packer = Band(detector), unpacker = Band(detector)
  var curve = Curve()
  for _ in 0..8 {
    for edit count in counts { count = moved(count, rng.choice(moves) else :stay) }
    raw = counts.flat_map(count => copy count.le_bytes()[..])
    _ = curve.put(packer.ramps.survey(raw))
    expect decoder.decode(encoder.encode(raw, curve), curve) == raw
    expect unpacker.unpack(packer.pack(raw, curve), curve) == raw
    expect decoder == encoder and unpacker == packer
  }
}
