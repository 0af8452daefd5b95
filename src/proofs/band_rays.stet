// Why each pixel of a band is judged by its own counts, and a ray leaves its slope alone.

part of band

pub spec fn Band.history_at(self, x: Int, y: Int) -> History? {
  pixels = try @ramps.rows.get(y)
  if 0 <= x < pixels.size() { pixels.history(x) } else { none }
}

pub spec fn Band.slope_at(self, x: Int, y: Int) -> Int? {
  pixels = try @ramps.rows.get(y)
  if 0 <= x < pixels.size() { Int(pixels.at(x).slope) } else { none }
}

pub spec fn Band.listed(self) -> [Ray] {
  if @finder is some(finder) { finder.rays } else { [] }
}

// Whether `after` is the band once it has seen the raw read.
pub spec fn Band.has_watched(self, raw: [u8], after: Band) -> Bool {
  opaque

  claim if result { raw.size == @ramps.detector.read_bytes() }

  raw.size == @ramps.detector.read_bytes() and @has_watched_rows(raw, @ramps.detector.height, after)
}

// The same, for the first rows of the read.
pub spec fn Band.has_watched_rows(self, raw: [u8], rows: Int, after: Band) -> Bool {
  detector = @ramps.detector
  after.ramps.detector == detector
    and (after.finder is none) == (@finder is none)
    and (every y in max(rows, 0)..detector.height { after.ramps.rows[y] == @ramps.rows[y] })
    and (every y in 0..detector.height {
      every x in 0..detector.width { @has_history(raw, x, y, y < rows, after) }
    })
    and (rows == 0 or every ray in after.listed() { ray.y < rows and @is_borne_out(ray, after) })
}

// Whether the pixel's count has been added to its history, or else its history is as it was.
pub spec fn Band.has_history(self, raw: [u8], x: Int, y: Int, is_added: Bool, after: Band) -> Bool {
  @history_at(x, y) is some(past)
    and after.history_at(x, y) is some(now)
    and if is_added {
      now.before_last == past.last and now.last == @ramps.detector.count_at(raw, x, y)
    } else {
      now == past
    }
}

// Whether the ray's pixel sped up, and kept its slope.
pub spec fn Band.is_borne_out(self, ray: Ray, after: Band) -> Bool {
  0 <= ray.x < @ramps.detector.width
    and 0 <= ray.y < @ramps.detector.height
    and @history_at(ray.x, ray.y) is some(past)
    and after.history_at(ray.x, ray.y) is some(now)
    and past.speeds_up(now.last)
    and after.slope_at(ray.x, ray.y) == @slope_at(ray.x, ray.y)
}

// What `learn_row` does.
spec fn Band.learns_row(self, y: Size, row: Row, after: Band) -> Bool {
  detector = @ramps.detector
  after.ramps.differs_only_in_row(@ramps, y)
    and (after.finder is none) == (@finder is none)
    and row.counts.size == detector.width
    and (every i in 0..detector.height {
      every x in 0..detector.width {
        @history_at(x, i) is some(past)
          and after.history_at(x, i) == if i == y { past.after(row.counts[x]) } else { past }
      }
    })
    and every ray in after.listed() {
      (y > 0 and @listed().has(ray))
        or (ray.y == y and @is_borne_out(ray, after) and @ramps.rows[y].at(ray.x).age >= 2)
    }
}

// One pass of the loop in `encode` or `decode`, which may write row y of the raw read.
proof fn row_is_watched(
  start: Band,
  y: Size,
  before: Band,
  forecast: Band,
  row: Row,
  after: Band,
  raw_before: [u8],
  raw: [u8],
) {
  spec detector = start.ramps.detector
  spec (top, bottom) = (y * 2 * detector.width, (y + 1) * 2 * detector.width)

  require y < detector.height, start.has_watched_rows(raw_before, y, before)
  require forecast.finder == before.finder, forecast.ramps.differs_only_in_row(before.ramps, y)
  require forecast.ramps.rows[y].has_histories_of(before.ramps.rows[y])
  require every x in 0..detector.width {
    if forecast.ramps.rows[y].at(x).age >= 2 { forecast.slope_at(x, y) == before.slope_at(x, y) }
  }

  require forecast.learns_row(y, row, after)
  require 0 <= top <= bottom <= raw.size, raw_before.size == raw.size
  require raw[..top] == raw_before[..top], row.has_counts(raw[top..bottom])

  claim start.has_watched_rows(raw, y + 1, after)

  prove every i in 0..y {
    every x in 0..detector.width {
      detector.count_at(raw, x, i) == detector.count_at(raw_before, x, i)
    }
  }

  // The earlier rows' rays still hold, and so do this row's.
  prove every ray in after.listed() { ray.y < y + 1 and start.is_borne_out(ray, after) }
}
