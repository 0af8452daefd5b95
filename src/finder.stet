// Lists the cosmic rays in a band. It only watches, so it has no effect on what's packed.

import ./edition { Edition }
import ./gains { Gains }
import ./pixel { Reading }
import ./row { Pixels, Row }

// A cosmic ray that raised the pixel in column x of row y by this many counts.
pub data Ray { x: Int, y: Int, step: Int }

// It has the rays of the latest read.
pub type Finder { pub readonly rays: List<Ray> = [] }

pub fn Finder.new() -> Finder { Finder {} }

inline fn is_hit(pixels: Pixels, x: Size, reading: Reading, edition: Edition) -> Bool {
  require x < pixels.size()
  claim result == pixels.facing(x, reading, edition).is_hit_by_ray(reading, pixels.history(x))

  // Whatever is a ray by the pixel's state as it's kept is found.
  claim result or not pixels.at(x).is_hit_by_ray(reading, pixels.history(x))

  // The first test is just for speed, as nearly every pixel fails it.
  pixels.at(x).jumps(reading)
    and pixels.facing(x, reading, edition).is_hit_by_ray(reading, pixels.history(x))
}

// The rays among the first `count` pixels of row y. Each is judged by its own history.
pub spec fn rays_in(
  y: Size,
  pixels: Pixels,
  row: Row,
  shared: Gains,
  edition: Edition,
  count: Size,
) -> [Ray] {
  require count <= pixels.size(), row.has_width(pixels.size())
  claim every ray in result {
    ray.y == y and 0 <= ray.x < count and is_hit(pixels, ray.x, row.reading(ray.x, shared), edition)
  }

  if count == 0 { return [] }
  x = count - 1
  (known, reading) = (pixels.at(x), row.reading(x, shared))
  before = rays_in(y, pixels, row, shared, edition, x)
  if is_hit(pixels, x, reading, edition) {
    before + [Ray { x, y, step: known.step(reading) }]
  } else {
    before
  }
}

// Lists the rays in row y. This has to come before the pixels learn from the row.
pub fn Finder.scan_row(
  edit self,
  y: Size,
  pixels: Pixels,
  row: Row,
  shared: Gains,
  edition: Edition,
) {
  require row.has_width(pixels.size())
  spec earlier = if y == 0 { [] } else { old @rays }
  claim @rays == earlier + rays_in(y, pixels, row, shared, edition, pixels.size())

  if y == 0 { @rays.clear() }
  for x in 0..pixels.size() {
    reading = row.reading(x, shared)
    if is_hit(pixels, x, reading, edition) {
      @rays.push(Ray { x, y, step: pixels.at(x).step(reading) })
    }
  }
}
