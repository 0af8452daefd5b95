// Why the rays of an exposure are those of its bands, in the right places.

part of exposure

spec fn Exposure.has_bands_of(self, other: Exposure) -> Bool {
  @layout == other.layout
    and @curve == other.curve
    and @lists_rays == other.lists_rays
    and every i in 0..@layout.band_count() { @band_at(i) == other.band_at(i) }
}

spec fn Layout.has_sizes_of(self, bands: [List<u8>]) -> Bool {
  bands.size == @band_count()
    and every i in 0..bands.size { bands[i].size == @band_shape(i).read_bytes() }
}

spec fn Layout.has_band(self, raw: [u8], i: Int, band: [u8]) -> Bool {
  if not (0 <= i < @band_count()) { return false }
  (start, end) = (@detector.row_start(@top(i)), @detector.row_start(@top(i + 1)))
  start <= end <= raw.size and raw[start..end] == band
}

// Whether each of the first bands of `after` has seen its part of a read.
spec fn Exposure.has_watched_bands(self, bands: [List<u8>], after: Exposure) -> Bool {
  after.layout == @layout and bands.size <= after.bands.size and every i in 0..bands.size {
    @band_at(i) is some(band) and band.has_watched(bands[i], after.bands[i])
  }
}

spec fn Exposure.has_watched(self, raw: [u8], after: Exposure) -> Bool {
  after.layout == @layout
    and raw.size == @layout.detector.read_bytes()
    and after.bands.size == @layout.band_count()
    and every i in 0..after.bands.size {
      @band_at(i) is some(band) and band.has_watched(@layout.band_of(raw, i), after.bands[i])
    }
}

// All that the first bands list, in order.
spec fn Exposure.rays_of_bands(self, count: Int) -> [Ray] {
  if not (0 < count <= @bands.size) { return [] }
  i = count - 1
  @rays_of_bands(i) + @bands[i].listed().map(ray => moved_down(ray, @layout.top(i)))
}

spec fn Exposure.slope_at(self, ray: Ray) -> Int? {
  @band_at(ray.y / @layout.band_rows)?.slope_at(ray.x, ray.y % @layout.band_rows)
}

proof fn ray_is_borne_out(
  start: Exposure,
  middle: Exposure,
  before: Exposure,
  after: Exposure,
  first: [u8],
  second: [u8],
  third: [u8],
  ray: Ray,
  count: Int,
) {
  spec layout = start.layout

  require start.has_watched(first, middle), middle.has_watched(second, before)
  require before.has_watched(third, after), after.rays_of_bands(count).has(ray)
  decreases count

  claim sped_up(layout.detector, first, second, third, ray)
  claim before.slope_at(ray) == after.slope_at(ray)

  spec i = count - 1
  if after.rays_of_bands(i).has(ray) {
    ray_is_borne_out(start, middle, before, after, first, second, third, ray, i)
  } else {
    if after.bands[i].listed().first_where(each => moved_down(each, layout.top(i)) == ray)
          is some(own)
        and start.band_at(i) is some(band) {
      unfold band.has_watched(layout.band_of(first, i), middle.bands[i])
      unfold middle.bands[i].has_watched(layout.band_of(second, i), before.bands[i])
      unfold before.bands[i].has_watched(layout.band_of(third, i), after.bands[i])
      prove before.bands[i].is_borne_out(own, after.bands[i])
      prove band.has_history(layout.band_of(first, i), own.x, own.y, true, middle.bands[i])
      prove middle.bands[i].has_history(
        layout.band_of(second, i),
        own.x,
        own.y,
        true,
        before.bands[i],
      )
      prove before.bands[i].has_history(
        layout.band_of(third, i),
        own.x,
        own.y,
        true,
        after.bands[i],
      )
      count_is_in_band(layout, first, i, own.x, own.y)
      count_is_in_band(layout, second, i, own.x, own.y)
      count_is_in_band(layout, third, i, own.x, own.y)
    }
  }
}

proof fn count_is_in_band(layout: Layout, raw: [u8], i: Size, x: Int, y: Int) {
  require i < layout.band_count(), raw.size == layout.detector.read_bytes()
  require 0 <= x < layout.detector.width, 0 <= y < layout.band_shape(i).height

  spec row = layout.top(i) + y
  claim row / layout.band_rows == i and row % layout.band_rows == y and row < layout.detector.height
  claim layout.band_shape(i).count_at(layout.band_of(raw, i), x, y)
    == layout.detector.count_at(raw, x, row)

  prove (y + 1) * layout.detector.width <= layout.band_shape(i).height * layout.detector.width
}
