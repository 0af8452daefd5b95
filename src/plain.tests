// A slow and plain unpacker, which takes one pixel at a time, in whole Ints. A round trip would
// still pass if the real packer and unpacker shared a slip, so this also has to restore what they
// write. All that it takes from them is two constant tables: the odds, and the gains.

import random
import ./camera { Camera, Scene }
import ./detector { Detector }
import ./exposure { Exposure }
import ./gains
import ./scales

type Lane { words: List<Int>, next: Int, code: Int, range: Int }

fn lanes_of(bytes: [u8]) -> List<Lane> {
  var lanes = List<Lane>(), at = 16
  for i in 0..4 {
    end = at + bytes.load_le32(4 * i)
    words = bytes[at..end].load_le32s(word => Int(word))
    lanes.push(Lane { words, next: 1, code: words[0], range: 1 << 32 })
    at = end
  }

  lanes
}

fn Lane.peek(self, whole: Int) -> Int { @code / (@range / whole) }

fn Lane.skip(edit self, start: Int, size: Int, whole: Int) {
  @code -= @range / whole * start
  @range = @range / whole * size
  if @range < 1 << 30 {
    @code = @code * (1 << 32) + @words[@next]
    @range *= 1 << 32
    @next += 1
  }
}

fn Lane.residual(edit self, scale: Int) -> Int {
  var shape = scale, bucket_size = 1
  while shape >= 22 { (shape, bucket_size) = (shape - 4, bucket_size * 2) }
  point = @peek(4096 * bucket_size)
  all = scales.tables[shape].slots
  symbol =
    all.find_where(slots => point % 4096 < slots.start + slots.size) else panic("a full table")
  @skip(point / 4096 * 4096 + all[symbol].start, all[symbol].size, 4096 * bucket_size)
  if symbol > 0 {
    return (symbol - 32) * bucket_size + point / 4096 - bucket_size / 2
  }

  event = @peek(65_536)
  @skip(event, 1, 65_536)
  signed(event)
}

fn signed(n: Int) -> Int { (n + 32_768).floor_mod(65_536) - 32_768 }
fn nearest(n: Int, divisor: Int) -> Int { (n + divisor / 2).floor_div(divisor) }

const quarters = [16, 19, 23, 27, 32]
fn deviation(scale: Int) -> Int { quarters[scale % 4] * (1 << (scale / 4)) }

type Series { values: List<Int>, chance: Int = 2048, usual: Int = 512 }

fn Series.update(edit self, edit lanes: [Lane]) {
  var changed = List<Int>(), scale = 0
  for i in 0..@values.size {
    if lanes[0].peek(4096) < @chance {
      lanes[0].skip(0, @chance, 4096)
      @chance += (4096 - @chance) / 16
      changed.push(i)
    } else {
      lanes[0].skip(@chance, 4096 - @chance, 4096)
      @chance -= @chance / 16
    }
  }

  while scale < 71 and deviation(scale) < @usual * 5 / 4 { scale += 1 }
  for n, i in changed {
    change = lanes[n % 4].residual(scale)
    @values[i] = signed(@values[i] + change)
    @usual = (15 * @usual + min(signed(change).abs() * 128, 4 * @usual + 128)) / 16
  }
}

const top = 65_535 * 256

type Ramp { level: Int = 0, slope: Int = 0, noise: Int = 0, age: Int = 0, jumped: Bool = false }

// What's the same for each pixel of a row.
type Setting { droops: [Int], unrest: Int, shared: gains.Gains }

// Returns the pixel's count and its surprise.
fn Ramp.next(edit self, edit lane: Lane, offset: Int, setting: Setting) -> (Int, Int) {
  droop = setting.droops[(@level + @slope.floor_div(2)).clamp(0, top) / (512 * 256)]
  rise = @slope - (@slope.floor_div(64) * droop).floor_div(16)
  trust = gains.for_pixel(i32(@age), i32(rise))
  var expected = (nearest(@level + rise, 256) + offset).clamp(0, 65_535)
  var scale = nearest(setting.unrest + @noise + trust.spread(), 8).clamp(0, 71)
  is_clipped = @level == top and @age > 0
  if is_clipped { (expected, scale) = (65_535, 0) }

  count = (expected + lane.residual(scale)).floor_mod(65_536)
  seen = (count - offset) * 256
  miss = seen - @level - rise
  var surprise = min(miss.abs() / (1 << (scale / 4)) * quarters[4 - scale % 4] / 16, 384)
  if is_clipped { surprise = 51 }
  if @age >= 2 {
    @noise = (@noise + nearest(4 * (surprise - 51) - @noise, 128)).clamp(-128, 127)
  }

  jumps = @age >= 2 and (count - expected).abs() > 5 * deviation(scale) / 128 + 1
  shared_slope = nearest(offset * setting.shared.slope(), 16)
  if @age < 2 or (jumps and @jumped) {
    boost = 256 * 1024 / max(1024 - droop, 128)
    @slope = if @age == 0 { 0 } else { nearest(seen - @level + shared_slope, 256) * boost }
    @level = seen
    @age = min(@age + 1, 2)
  } else if jumps {
    @level = seen
  } else {
    sixteenths = nearest(miss, 16).clamp(-131_072, 131_072)
    @level += rise + nearest(sixteenths * trust.level(), 16)
    @slope += nearest(sixteenths * trust.slope(), 256) + shared_slope
    @age = min(@age + 1, 63)
  }

  @level = if count == 65_535 {
    top
  } else {
    (@level + offset * setting.shared.level()).clamp(0, top)
  }

  @slope = @slope.clamp(-(1 << 24), (1 << 24) - 1)
  @jumped = jumps
  (count, surprise)
}

// An exposure with one band.
type Unpacker {
  detector: Detector,
  ramps: List<Ramp>,
  droops: Series = Series { values: List.filled(128, 0) },
  reads: Int = 0,
  unrest: Int = 192,
  calm: Int = 767,
}

fn Unpacker.unpack(edit self, packed: [u8]) -> List<u8> {
  curve_end = 8 + packed.load_le32(4)
  if curve_end > 8 {
    var curve_lanes = lanes_of(packed[8..curve_end])
    @droops.update(edit curve_lanes)
  }

  width = @detector.width
  var lanes = lanes_of(packed[curve_end..]), raw = List<u8>()
  var offsets = Series { values: List.filled(@detector.channels, 0) }
  for y in 0..@detector.height {
    offsets.update(edit lanes)
    memory = [63, 6, 3, 2, 1][[16, 28, 44, 128].count(edge => @unrest - @calm >= edge)]
    shared = gains.for_pixel(i32(min(@reads, memory)), 0)
    setting = Setting { droops: @droops.values, unrest: @unrest, shared }
    var surprises = 0
    for x in 0..width {
      at = y * width + x
      if y > 0 and @reads == 0 { @ramps[at].level = @ramps[at - width].level }
      if y > 0 and @reads == 1 { @ramps[at].slope = @ramps[at - width].slope }
      @ramps[at].age = min(@ramps[at].age, memory)
      offset = offsets.values[x * @detector.channels / width]
      (count, surprise) = @ramps[at].next(edit lanes[x % 4], offset, setting)
      raw.put_le16(u16(count))
      surprises += min(surprise, 160)
    }

    change = 92 * (surprises - 51 * width) / (surprises + 51 * (width + 64))
    @unrest = (@unrest + change).clamp(-256, 767)
  }

  if @reads >= 2 { @calm = max(min(@calm + 2, @unrest), 96) }
  @reads += 1
  raw
}

// The plain unpacker can't learn from a band that was kept raw, so these all have to shrink.
fn expect_restored(detector: Detector, reads: [List<u8>]) {
  var packer = Exposure(detector)
  var plain = Unpacker { detector, ramps: List.filled(detector.pixels(), Ramp {}) }
  for raw in reads { expect plain.unpack(packer.pack(raw)) == raw }
}

table Sky | rate: F64 | full_well: F64 {
  dark    | 0.0       | 50_000.0
  faint   | 12.0      | 50_000.0
  filling | 1500.0    | 50_000.0
  clipped | 4000.0    | 90_000.0
}

test "a plain unpacker restores what the real packer writes" (sky: Sky, seed: u8) {
  set_time_limit(120s)

  // A width that's no multiple of a vector's, or of the number of lanes.
  detector = Detector { width: 39, height: 12, channels: 3 }
  scene = Scene { sky: sky.rate, full_well: sky.full_well, stars: 0.005, rays: 0.005 }
  var camera = Camera(detector, scene, seed), rng = random.new(seed), reads = List<List<u8>>()
  for _ in 0..70 { reads.push(camera.read()) }

  // Garble the end of one read.
  reads[rng.between(3, 69)][850..].copy_from(rng.bytes(86))
  expect_restored(detector, reads)
}
