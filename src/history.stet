// A pixel's last two counts, as the camera sent them.
//
// A forecast rests on the curve and the channel's offset, which are measured from other pixels.
// When those fill, it's too low for a pixel that hasn't, and that pixel seems to jump. Nothing here
// comes from other pixels, so it can tell such a jump from a cosmic ray.

import ./pixel { Count }

pub data History { before_last: Count = 0, last: Count = 0 }

pub inline fn History.after(self, count: Count) -> History {
  History { before_last: @last, last: count }
}

// A dead or clipped pixel is always still, and a healthy one is by chance.
pub inline fn History.is_still(self) -> Bool { @last == @before_last }

// A History in the four bytes that are kept between reads.
pub inline fn History.word(self) -> i32 {
  claim History.from_word(result) == self

  (@before_last - 32_768) * 65_536 + @last
}

pub inline fn History.from_word(word: i32) -> History {
  History { before_last: (word >> 16) + 32_768, last: word & 0xffff }
}

// How much more the pixel gained than in the read before. A fall counts as no gain, so that a pixel
// that stops falling hasn't sped up.
pub inline fn History.extra_gain(self, count: Count) -> i32 { count - @last - @last_gain() }

inline fn History.last_gain(self) -> i32 { max(@last - @before_last, 0) }

// Photon noise makes a gain differ from the last by about its square root.
const min_roots = 3

// Whether the pixel gained clearly more than in the read before. Rounding alone can add one count
// to a steady gain.
pub fn History.speeds_up(self, count: Count) -> Bool {
  excess = Int(@extra_gain(count)) - 1
  excess > 0 and excess * excess > min_roots * min_roots * Int(@last_gain())
}
