// Packs or unpacks the reads of one exposure, in order. A packed read is:
//
//   u32       the CRC-32C of the raw read
//   n x u32   the size of each part but the last
//   the rest  the parts: the changes to the curve, and then each band from the top

part proofs/exposure, proofs/exposure_rays

import crc
import parallel
import ./band { Band, is_packed, restores }
import ./curve { Curve, Survey }
import ./detector { Detector }
import ./edition { Edition }
import ./finder { Ray }
import ./ramps { Ramps }

// A band has the fewest whole rows that make this many pixels, apart from the last.
const usual_band_pixels = 1 << 17

// The most bands that a forged read can get memory for, beyond those that it really holds.
const max_spare_bands = 16

// Tests ask for smaller bands.
pub type BandPixels = Int where 1 <= it <= usual_band_pixels

// How an array is cut into bands, and the rules that they follow.
type Layout { detector: Detector, band_rows: Size, edition: Edition } where band_rows > 0
  claim @band_rows * @detector.width <= band.max_pixels

fn Layout.band_count(self) -> Size { @detector.height.ceil_div(@band_rows) }

// The first row of band i, or the height if that's past the last band.
fn Layout.top(self, i: Size) -> Size {
  claim result == min(i * @band_rows, @detector.height)

  if i < @band_count() { i * @band_rows } else { @detector.height }
}

fn Layout.band_shape(self, i: Size) -> Detector {
  require i < @band_count()
  claim result.read_bytes() == @detector.row_start(@top(i + 1)) - @detector.row_start(@top(i))
  claim result.pixels() <= band.max_pixels

  Detector { ..@detector, height: @top(i + 1) - @top(i) }
}

fn Layout.band_of(self, raw: [u8], i: Size) -> [u8] {
  require i < @band_count(), raw.size == @detector.read_bytes()

  raw[@detector.row_start(@top(i))..@detector.row_start(@top(i + 1))]
}

// One Exposure either packs or unpacks. It learns the same from a read either way.
pub type Exposure {
  layout: Layout,
  lists_rays: Bool,
  bands: List<Band> = [],
  curve: Curve = Curve(),
}
  claim @layout.has_bands(@bands)

// Listing rays doubles the work.
pub fn Exposure.new(
  detector: Detector,
  band_pixels: BandPixels = usual_band_pixels,
  lists_rays: Bool = false,
  edition: Edition = :second,
) -> Exposure {
  Exposure {
    layout: Layout { detector, band_rows: band_pixels.ceil_div(detector.width), edition },
    lists_rays,
  }
}

// Whether two exposures have learned the same, whether or not they list rays.
pub spec fn Exposure.is_in_step_with(self, other: Exposure) -> Bool {
  @layout == other.layout
    and @curve == other.curve
    and every i in 0..@layout.band_count() { @ramps_of(i) == other.ramps_of(i) }
}

// Every read is restored exactly. A packer and an unpacker that are in step stay so, and they start
// that way, so this holds for each read of an exposure in turn.
pub fn is_restored(edit packer: Exposure, edit unpacker: Exposure, raw: [u8]) -> Bool {
  proved require packer.is_in_step_with(unpacker)
  claim result and packer.is_in_step_with(unpacker)

  packed = packer.pack(raw)
  unpacker.unpack(packed) == raw
}

pub proof fn exposures_start_in_step(
  detector: Detector,
  band_pixels: BandPixels,
  lists_rays: Bool,
  edition: Edition,
) {
  claim Exposure(detector, band_pixels, false, edition)
    .is_in_step_with(Exposure(detector, band_pixels, lists_rays, edition))
}

pub fn Exposure.pack(edit self, raw: [u8]) -> List<u8> {
  require raw.size == @layout.detector.read_bytes()
  claim (old self).packs(raw, result, self)

  @make_bands(@layout.band_count())
  var survey = Survey()
  for part in parallel.filled_by(
    @bands.size,
    i => @bands[i].ramps.survey(@layout.band_of(raw, i)),
  ) {
    survey.add(part)
  }

  curve_changes = @curve.put(survey)
  var parts = pack_bands(edit @bands, @layout, raw, @curve)
  parts.insert(0, curve_changes)
  packed = join_parts(crc.crc32c(0, raw), parts)
  prove (old self).packs_as(raw, packed, parts, self)
  packed
}

fn pack_bands(edit bands: [Band], layout: Layout, raw: [u8], curve: Curve) -> List<List<u8>> {
  require raw.size == layout.detector.read_bytes()
  proved require layout.has_bands(bands)
  claim never panics
  claim layout.has_bands(bands) and result.size == bands.size
  claim every i in 0..bands.size {
    is_packed((old bands)[i].ramps, layout.band_of(raw, i), curve, result[i], bands[i].ramps)
  }

  map_bands(edit bands, (i, edit band) => band.pack(layout.band_of(raw, i), curve))
}

// Returns none if the bytes aren't this exposure's next read. Then no more can be unpacked.
pub fn Exposure.unpack(edit self, packed: [u8]) -> List<u8>? {
  claim never panics
  claim every written: List<u8>, after: Exposure {
    if (old self).packs(written, packed, after) {
      result == written and after.is_in_step_with(self)
    }
  }

  claim if result is some(raw) { (old self).has_watched(raw, self) }
  claim if result is some(raw) { packed.le32(0) == crc.crc32c(0, raw) }

  checksum = try packed.le32(0)
  parts = try split_parts(packed, 1 + @layout.band_count())
  if not @curve.get(parts[0]) { return none }
  spec start = self
  prove every written: List<u8>, after: Exposure {
    if (old self).packs(written, packed, after) {
      start.packs_bands(written, parts[1..], after) and @curve == after.curve
    }
  }

  raw = joined(try @unpack_bands(parts[1..]), @layout)
  if crc.crc32c(0, raw) == checksum { raw } else { none }
}

// A header can claim an array of gigabytes. So in the first read, the bands are made a few at a
// time, and only while those before them have unpacked. Later reads take just one pass.
fn Exposure.unpack_bands(edit self, parts: [[u8]]) -> List<List<u8>>? {
  require parts.size == @layout.band_count()
  claim @layout == old @layout and @curve == old @curve
  claim if result is some(bands) {
    bands.size == parts.size and (old self).has_watched_bands(bands, self)
  }

  claim every written: List<u8>, after: Exposure {
    if (old self).packs_bands(written, parts, after) and after.curve == @curve {
      result is some(bands) and bands.size == parts.size and @has_unpacked(bands, written, after)
    }
  }

  var unpacked = List<List<u8>>()
  while unpacked.size < parts.size {
    invariant @layout == old @layout and @curve == old @curve and unpacked.size <= @bands.size
    invariant every i in unpacked.size..parts.size { @band_at(i) == (old self).band_at(i) }
    invariant (old self).has_watched_bands(unpacked, self)
    invariant every written: List<u8>, after: Exposure {
      if (old self).packs_bands(written, parts, after) and after.curve == @curve {
        @has_unpacked(unpacked, written, after)
      }
    }

    done = unpacked.size
    @make_bands(min(done + max_spare_bands, parts.size))
    spec before = @bands
    batch = unpack_batch(edit @bands[done..], parts[done..], @curve)
    prove every i in done..@bands.size {
      restores(before[i].ramps, parts[i], @curve, batch[i - done], @bands[i].ramps)
        and if batch[i - done] is some(raw) { before[i].has_watched(raw, @bands[i]) }
    }

    unpacked.append(try all_of(batch))
  }

  unpacked
}

fn unpack_batch(edit bands: [Band], parts: [[u8]], curve: Curve) -> List<List<u8>?> {
  require bands.size <= parts.size
  claim result.size == bands.size
  claim every i in 0..bands.size {
    bands[i].ramps.detector == (old bands)[i].ramps.detector
      and restores((old bands)[i].ramps, parts[i], curve, result[i], bands[i].ramps)
      and if result[i] is some(raw) { (old bands)[i].has_watched(raw, bands[i]) }
  }

  map_bands(edit bands, (i, edit band) => band.unpack(parts[i], curve))
}

// Returns none if any of the items is.
fn all_of(take items: List<List<u8>?>) -> List<List<u8>>? {
  claim result is not none or any i in 0..items.size { items[i] is none }
  claim if result is some(all) {
    all.size == items.size and every i in 0..items.size { items[i] == all[i] }
  }

  var all = List<List<u8>>()
  for item in take items { all.push(try item) }
  all
}

fn joined(bands: [List<u8>], layout: Layout) -> List<u8> {
  claim every raw: List<u8> {
    if bands.size == layout.band_count() and layout.begins_with(raw, bands) { result == raw }
  }

  claim if layout.has_sizes_of(bands) { layout.begins_with(result, bands) }

  var all = List<u8>()
  all.reserve(layout.detector.read_bytes())
  for i, band in bands {
    invariant every raw: List<u8> {
      if bands.size == layout.band_count() and layout.begins_with(raw, bands) {
        all == raw[..layout.detector.row_start(layout.top(i))]
      }
    }

    invariant if layout.has_sizes_of(bands) {
      all.size == layout.detector.row_start(layout.top(i))
        and every j in 0..i { layout.has_band(all, j, bands[j]) }
    }

    all.extend(band)
  }

  all
}

// The cosmic rays in the latest read, from the top left.
pub fn Exposure.rays(self) -> List<Ray> {
  require @lists_rays
  claim result == @rays_of_bands(@bands.size)

  var all = List<Ray>()
  for i, band in @bands {
    finder = band.finder else panic("the bands list rays if the exposure does")
    all.append(finder.rays.map(ray => moved_down(ray, @layout.top(i))))
  }

  all
}

fn moved_down(ray: Ray, rows: Size) -> Ray { Ray { ..ray, y: ray.y + rows } }

// Whatever bytes three reads in a row were unpacked from, each ray in the third is at a pixel whose
// own three counts sped up, and that read left its slope as it was.
pub fn rays_are_borne_out(edit exposure: Exposure, packed: [[u8]; 3]) -> ProofOnly<Bool> {
  claim result

  detector = exposure.layout.detector
  spec start = exposure
  first = exposure.unpack(packed[0]) else return proof_only(true)
  spec middle = exposure
  second = exposure.unpack(packed[1]) else return proof_only(true)
  spec before = exposure
  third = exposure.unpack(packed[2]) else return proof_only(true)
  rays = exposure.rays()
  prove every ray in rays {
    sped_up(detector, first, second, third, ray) and before.slope_at(ray) == exposure.slope_at(ray)
  } by {
    ray_is_borne_out(
      start, middle, before, exposure, first, second, third, ray, exposure.bands.size,
    )
  }

  proof_only(
    every ray in rays {
      sped_up(detector, first, second, third, ray)
        and before.slope_at(ray) == exposure.slope_at(ray)
    }
  )
}

// The rule in README.md.
spec fn sped_up(detector: Detector, first: [u8], second: [u8], third: [u8], ray: Ray) -> Bool {
  a = detector.count_at(first, ray.x, ray.y)
  b = detector.count_at(second, ray.x, ray.y)
  c = detector.count_at(third, ray.x, ray.y)
  last_gain = max(b - a, 0)
  excess = c - b - last_gain - 1
  0 <= ray.x < detector.width
    and 0 <= ray.y < detector.height
    and excess > 0
    and excess * excess > 9 * last_gain
}

// Makes any of the first `count` bands that don't exist yet.
fn Exposure.make_bands(edit self, count: Size) {
  require count <= @layout.band_count()
  claim @bands.size == max(old @bands.size, count) and @has_bands_of(old self)

  for i in @bands.size..count {
    invariant @bands.size == i and @layout.has_bands(@bands) and @has_bands_of(old self)

    @bands.push(Band(@layout.band_shape(i), @lists_rays, @layout.edition))
  }
}

inline fn map_bands<T: Owned>(edit bands: [Band], f: pure fn(Int, edit Band) -> T) -> List<T> {
  bounds = List.filled_by(bands.size + 1, i => i)
  parallel.map_parts(edit bands, bounds, (i, edit one) => f(i, edit one[0]))
}

fn join_parts(checksum: u32, parts: [List<u8>]) -> List<u8> {
  require parts.size > 0
  claim result.le32(0) == checksum and has_parts(result, parts)

  var packed = List<u8>()
  packed.put_le32(checksum)
  for i in 1..parts.size {
    invariant packed.size == 4 * i
      and packed.le32(0) == checksum
      and has_sizes(packed, parts, i - 1)

    packed.put_le32(u32(parts[i - 1].size))
  }

  for i, part in parts {
    invariant packed.size == part_start(parts, i) and packed.le32(0) == checksum
    invariant every j in 0..i { has_part(packed, parts, j) }

    packed.extend(part)
  }

  packed
}

fn split_parts(packed: [u8], count: Size) -> List<[u8]>? {
  require count > 0
  claim if result is some(parts) { parts.size == count }
  claim every written: List<List<u8>> {
    if written.size == count and has_parts(packed, written) {
      result is some(parts) and every i in 0..count { parts[i] == written[i] }
    }
  }

  var parts = List<[u8]>(), at = 4 * count
  for i in 0..count {
    invariant parts.size == i
    invariant every written: List<List<u8>> {
      if written.size == count and has_parts(packed, written) {
        at == part_start(written, i) and every j in 0..i { parts[j] == written[j] }
      }
    }

    end = if i < count - 1 { at + try packed.le32(4 + 4 * i) } else { packed.size }
    parts.push(try packed.slice(at, end))
    at = end
  }

  parts
}
