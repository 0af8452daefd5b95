// Lists the cosmic rays in a band. It only watches, so it has no effect on what's packed.

import ./detector { Detector }
import ./gains { Gains }
import ./history { History }
import ./row { Pixels, Row }

// A cosmic ray that raised the pixel in column x of row y by this many counts.
pub data Ray { x: Int, y: Int, step: Int }

pub type Finder {
  pub readonly rays: List<Ray> = [],            // in the latest read
  pub readonly histories: List<List<History>>,  // by row
}

pub spec fn Finder.fits(self, detector: Detector) -> Bool {
  @histories.size == detector.height
    and every y in 0..@histories.size { @histories[y].size == detector.width }
}

pub fn Finder.new(detector: Detector) -> Finder {
  Finder { histories: List.filled(detector.height, List.filled(detector.width, History {})) }
}

// The rays among the first `count` pixels of row y. Each is judged by its own history.
pub spec fn rays_in(
  y: Size,
  pixels: Pixels,
  row: Row,
  shared: Gains,
  past: [History],
  count: Size,
) -> [Ray] {
  require count <= pixels.size(), count <= past.size, row.has_width(pixels.size())
  claim every ray in result {
    ray.y == y
      and 0 <= ray.x < count
      and pixels.at(ray.x).is_hit_by_ray(row.reading(ray.x, shared), past[ray.x])
  }

  if count == 0 { return [] }
  x = count - 1
  (known, reading) = (pixels.at(x), row.reading(x, shared))
  before = rays_in(y, pixels, row, shared, past, x)
  if known.is_hit_by_ray(reading, past[x]) {
    before + [Ray { x, y, step: known.step(reading) }]
  } else {
    before
  }
}

// Lists the rays in row y, and adds its counts to the pixels' histories. This has to come before
// the pixels learn from the row.
pub fn Finder.scan_row(edit self, y: Size, pixels: Pixels, row: Row, shared: Gains) {
  require y < @histories.size, @histories[y].size == pixels.size(), row.has_width(pixels.size())
  spec past = (old @histories)[y]
  spec earlier = if y == 0 { [] } else { old @rays }
  claim @rays == earlier + rays_in(y, pixels, row, shared, past, past.size)
  claim @histories.size == old @histories.size and @histories[y].size == past.size
  claim every i in 0..@histories.size { i == y or @histories[i] == (old @histories)[i] }
  claim every x in 0..past.size {
    @histories[y][x] == past[x].after(u16(row.reading(x, shared).count))
  }

  if y == 0 { @rays.clear() }
  edit histories = @histories[y]
  for x in 0..pixels.size() {
    invariant @rays == earlier + rays_in(y, pixels, row, shared, past, x)
    invariant histories.size == past.size and every i in x..past.size { histories[i] == past[i] }

    reading = row.reading(x, shared)
    if pixels.at(x).is_hit_by_ray(reading, histories[x]) {
      @rays.push(Ray { x, y, step: pixels.at(x).step(reading) })
    }

    histories[x] = histories[x].after(u16(reading.count))
  }
}
