// Lists the cosmic rays in a band. It only watches, so it has no effect on what's packed.

import ./detector { Detector }
import ./gains { Gains }
import ./history { History }
import ./row { Pixels, Row }

// A cosmic ray that raised the pixel in column x of row y by this many counts.
pub data Ray { x: Int, y: Int, step: Int }

pub type Finder {
  pub readonly rays: List<Ray> = [],            // in the latest read
  pub readonly histories: List<List<History>>,  // by row
}

pub fn Finder.new(detector: Detector) -> Finder {
  Finder { histories: List.filled(detector.height, List.filled(detector.width, History {})) }
}

// Lists the rays in row y, and adds its counts to the pixels' histories. This has to come before
// the pixels learn from the row.
pub fn Finder.scan_row(edit self, y: Size, pixels: Pixels, row: Row, shared: Gains) {
  if y == 0 { @rays.clear() }
  edit histories = @histories[y]
  for x in 0..pixels.size() {
    reading = row.reading(x, shared)
    if pixels.at(x).is_hit_by_ray(reading, histories[x]) {
      @rays.push(Ray { x, y, step: pixels.at(x).step(reading) })
    }

    histories[x] = histories[x].after(u16(reading.count))
  }
}
