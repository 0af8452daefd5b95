// A sample of a band's live pixels, which tells how bright the sky is, and at first how noisy.

import ./detector { Detector }
import ./gains { age_with_slope, spreads_per_scale }
import ./pixel { Slope, Unrest, max_unrest, min_unrest, one_count }
import ./row { Pixels }
import ./scales

const min_pairs = 32
const max_pairs = 128

// This finds enough pairs if a fiftieth of the band is alive.
const max_tries = 2048

// The slopes of two adjacent pixels, which nearly always share their channel's offset.
data Pair { left: Slope, right: Slope }

// The pairs are sorted by their left slopes.
pub type Sky { pairs: List<Pair> } where pairs.size >= min_pairs

// Returns none if the band has too few pixels whose counts are changing.
pub fn Sky.sample(detector: Detector, rows: [Pixels]) -> Sky? {
  require rows.size == detector.height

  var pairs = List<Pair>()
  for i in 0..min(detector.pixels() / 4, max_tries) {
    // Steps of the golden ratio spread any number of tries evenly.
    at = (i * 40_503 % 65_536) * detector.pixels() / 65_536
    (pixels, x) = (rows[at / detector.width], at % detector.width)
    if x + 1 >= pixels.size() { continue }
    if pixels.history(x).is_still() or pixels.history(x + 1).is_still() { continue }
    pairs.push(Pair { left: pixels.at(x).slope, right: pixels.at(x + 1).slope })
    if pairs.size == max_pairs { break }
  }

  if pairs.size < min_pairs { return none }
  pairs.sort_by_int(pair => pair.left)
  Sky { pairs }
}

// An eighth of the pixels are fainter than this.
fn Sky.slope(self) -> Slope { max(@pairs[@pairs.size / 8].left, 0) }

// A pixel that's steeper than this is bright. Below it, photon noise is much like the sky's.
pub fn Sky.bright_slope(self) -> i32 { 2 * @slope() + 80 * one_count }

// The unrest for read 2, from the slopes of reads 0 and 1. Neighbors' slopes differ by their noise,
// and a miss in read 2 has a standard deviation of at most 1.8 times the median difference. They
// may differ in rate too, so this can be too high, which only hides small rays until it's
// corrected.
pub fn Sky.first_unrest(self) -> Unrest {
  bright = @bright_slope()
  faint = @pairs[..max(@pairs.count(pair => pair.left <= bright), 1)]
  median = faint.map(pair => (Int(pair.left) - pair.right).abs()).sorted()[faint.size / 2]

  // In 128ths of a count, that's twice the median and a count.
  spread = spreads_per_scale * scales.scale_for(median + 128)
  (spread - gains.for_pixel(age_with_slope, @slope()).spread()).clamp(min_unrest, max_unrest)
}
