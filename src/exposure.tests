import random
import ./camera { Camera, Scene }

const small = Detector { width: 64, height: 32, channels: 2 }

// Tests turn on one effect at a time.
const calm = Scene { stars: 0.0, droop: 0.0, channel_noise: 0.0, row_noise: 0.0, rays: 0.0 }

fn reads_of(detector: Detector, scene: Scene, count: Size) -> List<List<u8>> {
  var camera = Camera(detector, scene, 1), reads = List<List<u8>>()
  for _ in 0..count { reads.push(camera.read()) }
  reads
}

// Returns the size of each packed read, and expects each to be restored.
fn round_trip(detector: Detector, reads: [List<u8>], band_pixels: Size = 1024) -> List<Int> {
  var packer = Exposure(detector, band_pixels), unpacker = Exposure(detector, band_pixels)
  var sizes = List<Int>()
  for raw in reads {
    packed = packer.pack(raw)
    expect unpacker.unpack(packed) == raw
    sizes.push(packed.size)
  }

  sizes
}

// What a count costs in the last 20 of 30 reads. On the small array, about 0.15 bits of that is
// the read's checksum and sizes.
fn bits_per_count(scene: Scene, detector: Detector = small) -> F64 {
  sizes = round_trip(detector, reads_of(detector, scene, 30), detector.pixels())
  F64(sizes[10..].sum() * 8) / F64(20 * detector.pixels())
}

type Few = Int where 1 <= it <= 5

test "an array is restored however it's cut into bands" (height: Few, band_rows: Few) {
  detector = Detector { width: 60, height, channels: 3 }
  _ = round_trip(detector, reads_of(detector, Scene {}, 4), band_rows * 60 - 1)
}

test "a field of stars is restored, long after its pixels stop aging" {
  detector = Detector { width: 36, height: 21, channels: 3 }
  _ = round_trip(detector, reads_of(detector, Scene { stars: 0.02, rays: 0.01 }, 100), 300)
}

test "a dark exposure costs little more than its read noise" {
  // Noise of 7 counts has an entropy of 4.86 bits, and a forecast from 20 reads adds 0.15.
  expect bits_per_count(Scene { ..calm, sky: 0.0 }) < 5.25
}

test "a bright exposure costs little more than its photon noise" {
  // With the read noise of two reads, a step varies by 24.5 counts, which is 6.66 bits.
  expect bits_per_count(Scene { ..calm, sky: 1000.0 }) < 7.0
}

test "a channel's offset costs little, even if it's far above the noise" {
  drifting = Scene { ..calm, channel_noise: 200.0, row_noise: 20.0 }
  expect bits_per_count(drifting) - bits_per_count(calm) < 0.25
}

test "the way that ramps flatten is learned" {
  var exposure = Exposure(small)
  for raw in reads_of(small, Scene { ..calm, sky: 1200.0, droop: 0.2 }, 30) {
    _ = exposure.pack(raw)
  }

  // A pixel that's 60% full is at 36,400 counts, and has lost 24% of its rise. Its slope was first
  // measured when it had lost 1%.
  kept = exposure.curve.responses[36_400 / 512].rise(1_000_000)
  expect 740_000 < kept < 800_000
}

test "stars whose ramps flatten cost little more than straight ones" {
  // On the small array, writing the curve would cost about as much as it saves.
  larger = Detector { ..small, height: 192 }
  crowded = Scene { ..calm, stars: 0.05, sky: 300.0 }
  expect bits_per_count(Scene { ..crowded, droop: 0.3 }, larger)
    < bits_per_count(crowded, larger) + 0.15
}

test "a cosmic ray costs a few bytes, once" {
  extra_bits = bits_per_count(Scene { ..calm, rays: 0.005 }) - bits_per_count(calm)
  expect extra_bits / 0.005 < 40.0
}

test "the rays that are listed are those that hit" {
  detector = Detector { width: 128, height: 48, channels: 2 }
  var camera = Camera(detector, Scene { stars: 0.0, rays: 0.001 }, 1)
  var exposure = Exposure(detector, 2048, lists_rays: true), hits = 0, found = 0, imagined = 0
  for read in 0..40 {
    _ = exposure.pack(camera.read())
    if read < 3 { continue }
    hits += camera.hits.size
    for ray in exposure.rays() {
      if camera.hits.first_where(hit => hit.pixel == ray.y * 128 + ray.x) is some(hit) {
        expect (F64(ray.step) - hit.charge).abs() < 80.0
        found += 1
      } else {
        imagined += 1
      }
    }
  }

  expect hits > 200 and found * 100 >= hits * 99
  expect imagined * 20 < hits
}

// README.md gives these numbers.
test "a flat field that fills has few false rays" {
  set_time_limit(120s)
  detector = Detector { width: 512, height: 512, channels: 8 }
  var camera = Camera(detector, Scene { sky: 1200.0 }, 1)
  var exposure = Exposure(detector, lists_rays: true), hits = 0, found = 0, imagined = 0
  for _ in 0..60 {
    _ = exposure.pack(camera.read())
    rays = exposure.rays()
    real = rays.count(ray => camera.hits.any(hit => hit.pixel == ray.y * 512 + ray.x))
    hits += camera.hits.size
    found += real
    imagined += rays.size - real
  }

  expect (hits, found, imagined) == (1573, 984, 70)
}

// Returns each ray that's listed and its read, given each pixel's counts.
fn rays_in(detector: Detector, ramps: [List<Int>]) -> List<(Int, Ray)> {
  var exposure = Exposure(detector, 2 * detector.width, lists_rays: true), all = List<(Int, Ray)>()
  for read in 0..ramps[0].size {
    _ = exposure.pack(ramps.flat_map(ramp => copy u16(ramp[read]).le_bytes()[..]))
    for ray in exposure.rays() { all.push((read, ray)) }
  }

  all
}

// From nine columns up, pixels that fill also pass for an offset of their channel.
type ChannelWidth = Int where 1 <= it <= 20

// The rate needn't be whole, so rounding can make one gain a count larger than the last.
fn flattening_ramp(usual_rate: F64, edit rng: random.Rng) -> List<Int> {
  var level = F64(rng.below(20_000)), rate = usual_rate * (0.8 + 0.4 * rng.float())
  var counts = List<Int>()
  ceiling = rng.choice([65_535, 30_000, rng.between(20_000, 65_535)]) else panic("there are three")
  for _ in 0..40 {
    counts.push(level.round().to_int_clamped(0, ceiling))
    level += rate
    if rng.below(10) == 0 { rate *= rng.float() }
  }

  counts
}

test "no ramp that climbs steadily, flattens or stops is listed, whatever the others do" (
  channels: Few,
  channel_width: ChannelWidth,
  height: Few,
  rate: u16,
  seed: u8,
) {
  detector = Detector { width: channels * channel_width, height, channels }
  var rng = random.new(seed), ramps = List<List<Int>>()
  for _ in 0..detector.pixels() { ramps.push(flattening_ramp(F64(rate), edit rng)) }
  expect rays_in(detector, ramps) == []
}

type Rate = Int where 0 <= it <= 3000
const least_step = 400
type Step = Int where least_step <= it <= 10_000

test "a ray in a steady ramp is listed, in faint and in bright pixels" (
  width: ChannelWidth,
  height: Few,
  rate: Rate,
  step: Step,
  seed: u8,
) {
  detector = Detector { width, height, channels: 1 }
  var rng = random.new(seed)
  var ramps = List.filled(detector.pixels(), List.filled_by(16, read => 5000 + rate * read))
  (read, x, y) = (rng.between(2, 15), rng.below(width), rng.below(height))
  for edit count in ramps[y * width + x][read..] { count += step }

  // The curve is fitted to a band's top row, so it can take up part of a ray in a bright pixel
  // there.
  most_lost = if y % 2 == 0 and rate >= 128 { rate / 2 } else { 0 }
  listed = rays_in(detector, ramps)
  if listed.first() is some((_, ray)) {
    expect listed == [(read, Ray { x, y, step: ray.step })] and step - most_lost <= ray.step <= step
  } else {
    expect step - most_lost < least_step
  }
}

test "a small jump doesn't hide a ray in the next read" {
  var ramp = List.filled_by(16, read => 5000 + 50 * read)
  for edit count in ramp[10..] { count -= 300 }
  for edit count in ramp[11..] { count += 5000 }
  expect rays_in(Detector { width: 1, height: 1, channels: 1 }, [ramp])
    == [(11, Ray { x: 0, y: 0, step: 5000 })]
}

test "a pixel that comes back after one wild read lists nothing more" {
  wild = each(0, 20_000)
  var ramp = List.filled_by(16, read => 5000 + 50 * read)
  ramp[10] = wild
  expect rays_in(Detector { width: 1, height: 1, channels: 1 }, [ramp])
    .all(((read, _)) => read == 10)
}

test "a garbled read is soon forgotten" {
  var reads = reads_of(small, calm, 20), rng = random.new(1)
  reads[6] = rng.bytes(small.read_bytes())
  expect round_trip(small, reads, small.pixels())[12..].all(size => size * 8 < 7 * small.pixels())
}

test "a field that has filled soon costs little more than its read noise" {
  expect bits_per_count(Scene { ..calm, sky: 12_000.0 }) < 6.0
}

test "a field that has been clipped costs almost nothing" {
  expect bits_per_count(Scene { ..calm, sky: 12_000.0, full_well: 90_000.0 }) < 0.2
}

test "a read of random bytes grows only by its checksum and sizes" {
  var reads = reads_of(small, calm, 8), rng = random.new(1)
  reads[4] = rng.bytes(small.read_bytes())
  expect round_trip(small, reads)[4] == small.read_bytes() + 4 + 2 * 4
}

// A file's own checksums catch accidents before they get this far, but not forgeries.
test "a changed byte never gives a wrong read" (position: u16, byte: u8, is_wide: Bool) {
  detector = Detector { width: if is_wide { 136 } else { 32 }, height: 4, channels: 2 }
  reads = reads_of(detector, Scene { sky: 3000.0, droop: 0.3 }, 5)
  var packer = Exposure(detector, 2 * detector.width)
  var unpacker = Exposure(detector, 2 * detector.width)
  for raw in reads[..4] { expect unpacker.unpack(packer.pack(raw)) == raw }
  var packed = packer.pack(reads[4])
  packed[Int(position) % packed.size] = byte
  expect (unpacker.unpack(packed) else reads[4]) == reads[4]
}

test "a packed read of the wrong size is refused" {
  detector = Detector { width: 4, height: 4, channels: 1 }
  var packer = Exposure(detector, 8)
  packed = packer.pack(reads_of(detector, Scene {}, 1)[0])
  for size in 0..=packed.size + 1 {
    var unpacker = Exposure(detector, 8)
    expect (unpacker.unpack(concat([packed, [0]])[..size]) is none) == (size != packed.size)
  }
}

test "no memory is taken for pixels until a read has a part for each band" {
  var unpacker = Exposure(Detector { width: 65_535, height: 65_535, channels: 1 })
  expect unpacker.unpack([0; 1000]) is none
  expect unpacker.bands.is_empty()
}

// The first read of a dark array with a row in each band, as its parts.
fn dark_parts(detector: Detector) -> List<List<u8>> {
  var packer = Exposure(detector, detector.width)
  packed = packer.pack(List.filled(detector.read_bytes(), u8(0)))
  parts = split_parts(packed, 1 + detector.height) else panic("it was just packed")
  parts.map(part => copy part)
}

test "memory is taken for only a few bands after the first that's forged" {
  detector = Detector { width: 40, height: 100, channels: 1 }
  good = each(0, 1, 15, 16, 17, 70)
  var parts = dark_parts(detector), packed: List<u8> = [0, 0, 0, 0]
  parts[1 + good] = each([], [0, 0, 0, 0, 0, 0])
  for part in parts[..parts.size - 1] { packed.put_le32(u32(part.size)) }
  for part in parts { packed.extend(part) }

  var unpacker = Exposure(detector, detector.width)
  expect unpacker.unpack(packed) is none
  expect good < unpacker.bands.size <= good + 16
}

test "an array with many bands is restored" {
  detector = Detector { width: 40, height: each(15, 16, 17, 32, 50), channels: 1 }
  _ = round_trip(detector, reads_of(detector, Scene {}, 3), detector.width)
}

test "a read is restored whether or not either side lists rays" {
  var packer = Exposure(small, 300, each(false, true))
  var unpacker = Exposure(small, 300, each(false, true))
  var reads = reads_of(small, Scene { rays: 0.01 }, 6), rng = random.new(1)
  reads[3] = rng.bytes(small.read_bytes())  // This one is kept raw.
  for raw in reads { expect is_restored(edit packer, edit unpacker, raw) }
}

test "an unpacker lists the packer's rays, in every band" {
  var packer = Exposure(small, 300, lists_rays: true)
  var unpacker = Exposure(small, 300, lists_rays: true)
  var rows = Set<Int>()
  for raw in reads_of(small, Scene { rays: 0.02 }, 20) {
    expect is_restored(edit packer, edit unpacker, raw)
    expect unpacker.rays() == packer.rays()
    for ray in unpacker.rays() { rows.add(ray.y) }
  }

  expect rows.size == small.height
}
