// A pixel's last two counts, as the camera sent them.
//
// A forecast rests on the curve and the channel's offset, which are measured from other pixels.
// Nothing here is, so it shows what the pixel itself has done. That has two uses:
//
// - The packer and the unpacker both forecast by it. It tells which pixels are still, which have
//   leapt, and whether a jump dwarfs the last. So it's part of the format, and a change to
//   `is_still` or `extra_gain` changes the packed bytes.
// - When other pixels fill, a forecast is too low for one that hasn't, which then seems to jump.
//   `speeds_up` tells that from a cosmic ray, and only affects which rays are listed.

import ./pixel { Count }

pub data History { before_last: Count = 0, last: Count = 0 }

pub inline fn History.after(self, count: Count) -> History {
  History { before_last: @last, last: count }
}

// A dead or clipped pixel is always still, and a healthy one is by chance.
pub inline fn History.is_still(self) -> Bool { @last == @before_last }

// A History in the four bytes that are kept between reads.
pub inline fn History.word(self) -> i32 {
  claim History.from_word(result) == self

  (@before_last - 32_768) * 65_536 + @last
}

pub inline fn History.from_word(word: i32) -> History {
  History { before_last: (word >> 16) + 32_768, last: word & 0xffff }
}

// How much more the pixel gained than in the read before. A fall counts as no gain, so that a pixel
// that stops falling hasn't sped up.
pub inline fn History.extra_gain(self, count: Count) -> i32 { count - @last - @last_gain() }

inline fn History.last_gain(self) -> i32 { max(@last - @before_last, 0) }

// Photon noise makes a gain differ from the last by about its square root.
const min_roots = 3

// Whether the pixel gained clearly more than in the read before. Rounding alone can add one count
// to a steady gain.
pub fn History.speeds_up(self, count: Count) -> Bool {
  excess = Int(@extra_gain(count)) - 1
  excess > 0 and excess * excess > min_roots * min_roots * Int(@last_gain())
}
