// Packs or unpacks the reads of one exposure, in order. A packed read is:
//
//   u32       the CRC-32C of the raw read
//   n x u32   the size of each part but the last
//   the rest  the parts: the changes to the curve, and then each band from the top

import crc
import parallel
import ./band { Band }
import ./curve { Curve, Survey }
import ./detector { Detector, count_bytes }
import ./finder { Ray }

// A band has the fewest whole rows that make this many pixels, apart from the last.
const usual_band_pixels = 1 << 17

// The most bands that a forged read can get memory for, beyond those that it really holds.
const max_spare_bands = 16

// One Exposure either packs or unpacks. It learns the same from a read either way.
pub type Exposure {
  detector: Detector,
  band_rows: Size,
  lists_rays: Bool,
  bands: List<Band> = [],
  curve: Curve = Curve(),
} where band_rows > 0

// Tests ask for smaller bands. Listing rays doubles the work.
pub fn Exposure.new(
  detector: Detector,
  band_pixels: Size = usual_band_pixels,
  lists_rays: Bool = false,
) -> Exposure {
  Exposure { detector, band_rows: band_pixels.ceil_div(detector.width), lists_rays }
}

pub fn Exposure.pack(edit self, raw: [u8]) -> List<u8> {
  require raw.size == @detector.read_bytes()

  @make_bands(@band_count())
  band_bytes = @band_rows * @detector.width * count_bytes
  rows = raw.chunks(band_bytes).list()
  var survey = Survey()
  for part in parallel.filled_by(rows.size, i => @bands[i].ramps.survey(rows[i])) {
    survey.add(part)
  }

  curve_changes = @curve.put(survey)

  var parts = map_bands(edit @bands, (i, edit band) => band.pack(rows[i], @curve))
  parts.insert(0, curve_changes)

  var packed = List<u8>()
  packed.put_le32(crc.crc32c(0, raw))
  for part in parts[..parts.size - 1] { packed.put_le32(u32(part.size)) }
  for part in parts { packed.extend(part) }
  packed
}

// Returns none if the bytes aren't this exposure's next read. Then no more can be unpacked.
pub fn Exposure.unpack(edit self, packed: [u8]) -> List<u8>? {
  checksum = try packed.le32(0)
  parts = try split_parts(packed[4..], 1 + @band_count())
  if not @curve.get(parts[0]) { return none }
  unpacked = try @unpack_bands(parts[1..])
  var raw = List<u8>()
  raw.reserve(@detector.read_bytes())
  for rows in unpacked { raw.extend(rows) }
  if crc.crc32c(0, raw) == checksum { raw } else { none }
}

// A header can claim an array of gigabytes. So in the first read, the bands are made a few at a
// time, and only while those before them have unpacked. Later reads take just one pass.
fn Exposure.unpack_bands(edit self, parts: [[u8]]) -> List<List<u8>>? {
  var unpacked = List<List<u8>>()
  while unpacked.size < @band_count() {
    done = unpacked.size
    @make_bands(min(done + max_spare_bands, @band_count()))
    batch = map_bands(edit @bands[done..], (i, edit band) => band.unpack(parts[done + i], @curve))
    for rows in take batch { unpacked.push(try rows) }
  }

  unpacked
}

// The cosmic rays in the latest read, from the top left.
pub fn Exposure.rays(self) -> List<Ray> {
  require @lists_rays

  var all = List<Ray>()
  for i, band in @bands {
    finder = band.finder else panic("the bands list rays if the exposure does")
    for ray in finder.rays { all.push(Ray { ..ray, y: i * @band_rows + ray.y }) }
  }

  all
}

fn Exposure.band_count(self) -> Size { @detector.height.ceil_div(@band_rows) }

// Makes any of the first `count` bands that don't exist yet.
fn Exposure.make_bands(edit self, count: Size) {
  for i in @bands.size..count {
    height = min(@band_rows, @detector.height - i * @band_rows)
    @bands.push(Band(Detector { ..@detector, height }, @lists_rays))
  }
}

fn map_bands<T: Owned>(edit bands: [Band], f: pure fn(Int, edit Band) -> T) -> List<T> {
  bounds = List.filled_by(bands.size + 1, i => i)
  parallel.map_parts(edit bands, bounds, (i, edit one) => f(i, edit one[0]))
}

fn split_parts(bytes: [u8], count: Size) -> List<[u8]>? {
  var parts = List<[u8]>(), at = 4 * (count - 1)
  for i in 0..count - 1 {
    end = at + try bytes.le32(4 * i)
    parts.push(try bytes.slice(at, end))
    at = end
  }

  parts.push(try bytes.slice(at, bytes.size))
  parts
}
