// What a range-coded message means, in numbers of any size. Only proofs use this.

import ./range_coder { Share, Word }

// The numbers that a message may yet turn out to be, as far as its first `words` words go.
pub spec data Interval { bottom: Int, range: Int, words: Int }

pub spec fn whole_interval() -> Interval { Interval { bottom: 0, range: 1 << 48, words: 2 } }

pub spec fn Interval.is_valid(self) -> Bool {
  (1 << 28) <= @range < 1 << 52
    and @words >= 2
    and @bottom >= 0
    and @bottom + @range <= pow256(3 * @words)
}

pub spec fn is_valid_share(share: Share) -> Bool {
  share.start >= 0 and share.size > 0 and share.start + share.size <= 1 << share.precision
}

// What's left after one more symbol. It's empty unless both are valid.
pub spec fn Interval.narrowed(self, share: Share) -> Interval {
  opaque

  claim result.is_valid() == (@is_valid() and is_valid_share(share))
  claim @words <= result.words <= @words + 1

  if not (@is_valid() and is_valid_share(share)) { return Interval { ..self, range: 0 } }
  unit = @range >> share.precision
  proof share_fits(@range, share)
  bottom = @bottom + unit * share.start
  range = unit * share.size
  if range >= 1 << 28 { return Interval { bottom, range, words: @words } }
  Interval { bottom: bottom * (1 << 24), range: range * (1 << 24), words: @words + 1 }
}

pub proof fn share_fits(range: Int, share: Share) {
  require range >= 1 << 28, is_valid_share(share)

  spec unit = range >> share.precision
  claim unit >= 16, unit * share.start >= 0, unit * share.size >= 16
  claim unit * share.start + unit * share.size <= range
}

// The number that a run of words spells.
pub spec fn number_in(words: [Word], start: Int, count: Int) -> Int {
  if count <= 0 { return 0 }
  number_in(words, start, count - 1) * (1 << 24) + (words.get(start + count - 1) else 0)
}

// Whether the message that begins at `start` is in the interval.
pub spec fn Interval.holds(self, words: [Word], start: Int) -> Bool {
  opaque

  @is_valid()
    and 0 <= start
    and start + @words <= words.size
    and 0 <= number_in(words, start, @words) - @bottom < @range
}

pub proof fn narrowing_keeps_inside(outer: Interval, share: Share, words: [Word], start: Int) {
  about outer.narrowed(share).holds(words, start)
  claim if outer.narrowed(share).holds(words, start) { outer.holds(words, start) }
}
