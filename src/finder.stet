// Lists the cosmic rays in a band. It only watches, so it has no effect on what's packed.

import ./gains { Gains }
import ./row { Pixels, Row }

// A cosmic ray that raised the pixel in column x of row y by this many counts.
pub data Ray { x: Int, y: Int, step: Int }

// It has the rays of the latest read.
pub type Finder { pub readonly rays: List<Ray> = [] }

pub fn Finder.new() -> Finder { Finder {} }

// The rays among the first `count` pixels of row y. Each is judged by its own history.
pub spec fn rays_in(y: Size, pixels: Pixels, row: Row, shared: Gains, count: Size) -> [Ray] {
  require count <= pixels.size(), row.has_width(pixels.size())
  claim every ray in result {
    ray.y == y
      and 0 <= ray.x < count
      and pixels.at(ray.x).is_hit_by_ray(row.reading(ray.x, shared), pixels.history(ray.x))
  }

  if count == 0 { return [] }
  x = count - 1
  (known, reading) = (pixels.at(x), row.reading(x, shared))
  before = rays_in(y, pixels, row, shared, x)
  if known.is_hit_by_ray(reading, pixels.history(x)) {
    before + [Ray { x, y, step: known.step(reading) }]
  } else {
    before
  }
}

// Lists the rays in row y. This has to come before the pixels learn from the row.
pub fn Finder.scan_row(edit self, y: Size, pixels: Pixels, row: Row, shared: Gains) {
  require row.has_width(pixels.size())
  spec earlier = if y == 0 { [] } else { old @rays }
  claim @rays == earlier + rays_in(y, pixels, row, shared, pixels.size())

  if y == 0 { @rays.clear() }
  for x in 0..pixels.size() {
    invariant @rays == earlier + rays_in(y, pixels, row, shared, x)

    reading = row.reading(x, shared)
    if pixels.at(x).is_hit_by_ray(reading, pixels.history(x)) {
      @rays.push(Ray { x, y, step: pixels.at(x).step(reading) })
    }
  }
}
