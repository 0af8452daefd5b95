// The rules by which reads are forecast. They're part of the format, so a file has to be unpacked
// by those that it was packed by. format.stet says which edition each version has.
//
// In the first edition, every pixel has the same say in what its band expects, and it's only kept
// to read old files. The second adds rules for dead, saturated, hot and bright pixels.
//
// The survey of the curve has no editions, since only the packer makes it, and writes its outcome.

pub type Edition = first | second

// All that differs between the editions, and which of them has each rule.
pub table Rule       | in_first: Bool | in_second: Bool {
  // A pixel that's too slow to be surveyed isn't bent by the curve (Pixel.forecast).
  straight_when_slow | false          | true

  // A small jump is forgotten if a far larger one comes right after it (Pixel.facing).
  dwarfed_jumps      | false          | true

  // Offsets are measured without bright or pinned pixels, or any that just jumped (Row.single_out).
  suspects           | false          | true

  // A channel keeps its offset when most of its pixels fill at once (channels.measure).
  steady_offsets     | false          | true

  // From read 2 on, the noise that a band expects is that of its healthy pixels (Ramps.learn_row).
  healthy_mood       | false          | true

  // The noise of read 2 is measured from neighbors' first slopes (Ramps.look_at_sky).
  first_noise        | false          | true

  // Pixels that are far steeper than the sky are told apart as bright (Ramps.outlook).
  brightness         | false          | true

  // Bright pixels are coded by a smaller scale while they're quieter than expected (Ramps.outlook).
  relief             | false          | true

  // Still pixels are coded as if they'll stay so, while that has been paying off (Ramps.outlook).
  pinning            | false          | true
}

// This is asked in vector loops, so it mustn't branch.
pub inline fn Edition.has(self, rule: Rule) -> Bool {
  ((self is :first) & rule.in_first) | ((self is :second) & rule.in_second)
}
