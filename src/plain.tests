// A slow and plain unpacker, which takes one pixel at a time, in whole Ints. A round trip would
// still pass if the real packer and unpacker shared a slip, so this also has to restore what they
// write. All that it takes from them is two constant tables: the odds, and the gains.

import random
import ./band { Band }
import ./camera { Camera, Scene }
import ./detector { Detector }
import ./edition { Edition }
import ./exposure { Exposure }
import ./gains
import ./scales

type Lane { words: List<Int>, next: Int, code: Int, range: Int }

fn lanes_of(bytes: [u8], count: Size) -> List<Lane> {
  var lanes = List<Lane>(), at = 4 * (count - 1)
  for i in 0..count {
    end = if i < count - 1 { at + 3 * bytes.load_le32(4 * i) } else { bytes.size }
    words =
      bytes[at..end].chunks(3).map(word => Int(word[0]) * 65_536 + Int(word[1]) * 256 + word[2])
    lanes.push(Lane { words, next: 2, code: words[0] * (1 << 24) + words[1], range: 1 << 48 })
    at = end
  }

  lanes
}

fn Lane.peek(self, whole: Int) -> Int { @code / (@range / whole) }

fn Lane.skip(edit self, start: Int, size: Int, whole: Int) {
  @code -= @range / whole * start
  @range = @range / whole * size
  if @range < 1 << 28 {
    @code = @code * (1 << 24) + @words[@next]
    @range *= 1 << 24
    @next += 1
  }
}

// Returns none for an event.
fn Lane.residual(edit self, scale: Int) -> Int? {
  var shape = scale, bucket_size = 1
  while shape >= 22 { (shape, bucket_size) = (shape - 4, bucket_size * 2) }
  point = @peek(4096 * bucket_size)
  var symbol = 0, start = 0
  loop {
    size = scales.slots_of(i32(symbol), i32(shape)).size()
    if point % 4096 < start + size {
      @skip(point / 4096 * 4096 + start, size, 4096 * bucket_size)
      break
    }

    (symbol, start) = (symbol + 1, start + size)
  }

  if symbol == 0 { none } else { (symbol - 32) * bucket_size + point / 4096 - bucket_size / 2 }
}

fn Lane.event(edit self) -> Int {
  size = @peek(65_536)
  @skip(size, 1, 65_536)
  size
}

fn residuals(edit lanes: [Lane], row_scales: [Int]) -> List<Int> {
  var first_pass = List<Int?>(), all = List<Int>()
  for x, scale in row_scales { first_pass.push(lanes[x % lanes.size].residual(scale)) }
  for residual in first_pass { all.push(signed(residual else lanes[0].event())) }
  all
}

fn signed(n: Int) -> Int { (n + 32_768).floor_mod(65_536) - 32_768 }
fn nearest(n: Int, divisor: Int) -> Int { (n + divisor / 2).floor_div(divisor) }

const quarters = [16, 19, 23, 27, 32]
fn deviation(scale: Int) -> Int { quarters[scale % 4] * (1 << (scale / 4)) }

type Series { values: List<Int>, chance: Int = 2048, usual: Int = 512 }

fn Series.update(edit self, edit lanes: [Lane]) {
  var changed = List<Int>(), scale = 0
  for i in 0..@values.size {
    if lanes[0].peek(4096) < @chance {
      lanes[0].skip(0, @chance, 4096)
      @chance += (4096 - @chance) / 16
      changed.push(i)
    } else {
      lanes[0].skip(@chance, 4096 - @chance, 4096)
      @chance -= @chance / 16
    }
  }

  while scale < 69 and deviation(scale) < @usual * 5 / 4 { scale += 1 }
  for n, change in residuals(edit lanes, List.filled(changed.size, scale)) {
    @values[changed[n]] = signed(@values[changed[n]] + change)
    @usual = (15 * @usual + min(change.abs() * 128, 4 * @usual + 128)) / 16
  }
}

const top = 65_535 * 256

type Ramp {
  level: Int = 0,
  slope: Int = 0,
  noise: Int = 0,
  age: Int = 0,
  jumped: Bool = false,
  last: Int = 0,
  before_last: Int = 0,
}

// What's the same for each pixel of a row.
type Setting {
  edition: Edition,
  droops: [Int],
  unrest: Int,
  shared: gains.Gains,
  pins: Bool,
  bright: Int,
  relief: Int,
}

data Guess { droop: Int, rise: Int, trust: gains.Gains, is_clipped: Bool, scale: Int }

fn Ramp.guess(self, setting: Setting) -> Guess {
  zone = (@level + @slope.floor_div(2)).clamp(0, top) / (512 * 256)
  droop = if setting.edition is :second and @slope < 128 * 256 { 0 } else { setting.droops[zone] }
  rise = @slope - (@slope.floor_div(64) * droop).floor_div(16)
  trust = gains.for_pixel(i32(@age), i32(rise))
  is_clipped = @level == top and @age > 0
  scale = if is_clipped {
    0
  } else {
    nearest(setting.unrest + @noise + trust.spread(), 8).clamp(0, 69)
  }

  Guess { droop, rise, trust, is_clipped, scale }
}

fn Ramp.is_pinned(self, setting: Setting) -> Bool { setting.pins and @last == @before_last }

fn Ramp.coding_scale(self, setting: Setting) -> Int {
  if @is_pinned(setting) { return 0 }
  max(@guess(setting).scale - (if @slope > setting.bright { setting.relief } else { 0 }), 0)
}

// What a pixel's read tells its band.
data Report { surprise: Int, was_still: Bool, was_bright: Bool, repeats: Bool, leaps: Bool }

fn Ramp.next(edit self, residual: Int, offset: Int, setting: Setting) -> Report {
  Guess { droop, rise, trust, is_clipped, scale } = @guess(setting)
  expected = if is_clipped {
    65_535
  } else {
    (nearest(@level + rise, 256) + offset).clamp(0, 65_535)
  }

  count = ((if @is_pinned(setting) { @last } else { expected }) + residual).floor_mod(65_536)
  was_bright = @slope > setting.bright and @last != @before_last
  seen = (count - offset) * 256
  miss = seen - @level - rise
  var surprise = min(miss.abs() / (1 << (scale / 4)) * quarters[4 - scale % 4] / 16, 384)
  if is_clipped { surprise = 51 }
  if @age >= 2 {
    @noise = (@noise + nearest(4 * (surprise - 51) - @noise, 128)).clamp(-128, 127)
  }

  jumps = @age >= 2 and (count - expected).abs() > 5 * deviation(scale) / 128 + 1
  shared_slope = nearest(offset * setting.shared.slope(), 16)
  (step, last_gain) = (count - expected, @last - @before_last)
  dwarfs_last = setting.edition is :second
    and step > 4 * (last_gain - rise.floor_div(256)).abs()
    and 2 * (count - @last - max(last_gain, 0)) > step
  if @age < 2 or (jumps and @jumped and not dwarfs_last) {
    boost = 256 * 1024 / max(1024 - droop, 128)
    @slope = if @age == 0 { 0 } else { nearest(seen - @level + shared_slope, 256) * boost }
    @level = seen
    @age = min(@age + 1, 2)
  } else if jumps {
    @level = seen
  } else {
    sixteenths = nearest(miss, 16).clamp(-131_072, 131_072)
    @level += rise + nearest(sixteenths * trust.level(), 16)
    @slope += nearest(sixteenths * trust.slope(), 256) + shared_slope
    @age = min(@age + 1, 63)
  }

  @level = if count == 65_535 {
    top
  } else {
    (@level + offset * setting.shared.level()).clamp(0, top)
  }

  @slope = @slope.clamp(-(1 << 24), (1 << 24) - 1)
  @jumped = jumps
  report = Report {
    surprise: min(surprise, 160),
    was_bright,
    was_still: @last == @before_last,
    repeats: count == @last,
    leaps: (count - @last - max(@last - @before_last, 0)) * 128 > deviation(scale),
  }

  (@before_last, @last) = (@last, count)
  report
}

fn correction(reports: [Report]) -> Int {
  total = reports.sum(report => report.surprise)
  92 * (total - 51 * reports.size) / (total + 51 * (reports.size + 64))
}

// An exposure with one band.
type Unpacker {
  detector: Detector,
  edition: Edition,
  ramps: List<Ramp>,
  droops: Series = Series { values: List.filled(128, 0) },
  reads: Int = 0,
  unrest: Int = 192,
  calm: Int = 767,
  ceiling: Int = 767,
  verdict: Int = 0,
  faith: Int = 0,
  bright: Int = 1 << 24,
  relief: Int = 0,
}

fn Unpacker.end_row(edit self, y: Int, reports: [Report]) {
  if @edition is :first or @reads < 2 {
    @unrest = (@unrest + correction(reports)).clamp(-256, 767)
    return
  }

  stayed = reports.count(report => report.was_still and report.repeats)
  stirred = reports.count(report => report.was_still and not report.repeats)
  glare = correction(reports.filter(report => report.was_bright))
  heard = reports.filter(
    report => (not report.was_still or stirred > stayed) and (not report.was_bright or glare > 0)
  )
  @relief = max(-glare / 8, 0)
  var wanted = (@unrest + correction(heard)).clamp(-256, 767)
  @verdict += (wanted * 65_536 - @verdict) / (y + 1)
  if 96 < @calm < 767 { wanted = max(wanted, min(@unrest, @calm - 12)) }
  if 8 * reports.count(report => report.leaps) <= reports.size {
    wanted = min(wanted, max(@unrest, @ceiling))
  }

  @unrest = wanted
  @faith = (@faith + stayed - 7 * stirred).clamp(-32, 32)
}

fn Unpacker.look_at_sky(edit self) {
  var sampled = List<Int>()
  for i in 0..min(@ramps.size / 4, 2048) {
    at = i * 40_503 % 65_536 * @ramps.size / 65_536
    if (at + 1) % @detector.width == 0 or sampled.size == 128 { continue }
    if @ramps[at..at + 2].all(ramp => ramp.last != ramp.before_last) { sampled.push(at) }
  }

  @bright = 1 << 24
  if sampled.size < 32 { return }
  sky = max(sampled.map(at => @ramps[at].slope).sorted()[sampled.size / 8], 0)
  @bright = 2 * sky + 80 * 256
  if @reads > 1 { return }
  faint = sampled.filter(at => @ramps[at].slope <= @bright)
  differences = faint.map(at => (@ramps[at].slope - @ramps[at + 1].slope).abs()).sorted()
  var scale = 0
  while scale < 69 and deviation(scale) < differences[faint.size / 2] + 128 { scale += 1 }
  @unrest = (8 * scale - gains.for_pixel(2, i32(sky)).spread()).clamp(-256, 767)
  @ceiling = max(@unrest, 96) + 96
}

fn Unpacker.unpack(edit self, packed: [u8]) -> List<u8> {
  curve_end = 8 + packed.load_le32(4)
  if curve_end > 8 {
    var curve_lanes = lanes_of(packed[8..curve_end], 1)
    @droops.update(edit curve_lanes)
  }

  width = @detector.width
  var lanes = lanes_of(packed[curve_end..], if width < 128 { 1 } else { 16 }), raw = List<u8>()
  var offsets = Series { values: List.filled(@detector.channels, 0) }
  for y in 0..@detector.height {
    offsets.update(edit lanes)
    memory = [63, 6, 3, 2, 1][[16, 28, 44, 128].count(edge => @unrest - @calm >= edge)]
    shared = gains.for_pixel(i32(min(@reads, memory)), 0)
    setting = Setting {
      edition: @edition,
      droops: @droops.values,
      unrest: @unrest,
      shared,
      pins: @faith > 0,
      bright: @bright,
      relief: @relief,
    }

    for at in y * width..(y + 1) * width {
      if y > 0 and @reads == 0 { @ramps[at].level = @ramps[at - width].level }
      if y > 0 and @reads == 1 { @ramps[at].slope = @ramps[at - width].slope }
      @ramps[at].age = min(@ramps[at].age, memory)
    }

    row_scales = @ramps[y * width..(y + 1) * width].map(ramp => ramp.coding_scale(setting))
    var reports = List<Report>()
    for x, residual in residuals(edit lanes, row_scales) {
      offset = offsets.values[x * @detector.channels / width]
      reports.push(@ramps[y * width + x].next(residual, offset, setting))
      raw.put_le16(u16(@ramps[y * width + x].last))
    }

    @end_row(y, reports)
  }

  verdict = if @edition is :first { @unrest } else { @verdict / 65_536 }
  if @reads >= 2 {
    @calm = max(min(@calm + 2, verdict), 96)
    @ceiling = @calm + 96
  }

  if @edition is :second and @reads >= 1 { @look_at_sky() }
  @reads += 1
  raw
}

// The plain unpacker can't measure offsets, so where a band was kept raw, it learns from the coding
// that was too long.
fn expect_restored(detector: Detector, edition: Edition, reads: [List<u8>]) {
  var packer = Exposure(detector, edition: edition)
  var plain = Unpacker { detector, edition, ramps: List.filled(detector.pixels(), Ramp {}) }
  for raw in reads {
    var band = copy packer.bands.get(0) else Band(detector, false, edition)
    var packed = packer.pack(raw)
    if packed.ends_with(raw) {
      coded = band.encode(raw, packer.curve)
      expect coded.size >= raw.size
      packed = packed[..packed.size - raw.size] + coded
    }

    expect plain.unpack(packed) == raw
  }
}

table Sky | rate: F64 | full_well: F64 {
  dark    | 0.0       | 50_000.0
  faint   | 12.0      | 50_000.0
  filling | 1500.0    | 50_000.0
  clipped | 4000.0    | 90_000.0
}

type DeadColumns = Int where 0 <= it <= 30

fn expect_field_restored(
  sky: Sky,
  is_wide: Bool,
  edition: Edition,
  dead_columns: DeadColumns,
  seed: u8,
) {
  // These have one lane and 16, and neither width is a multiple of a vector's.
  (width, height) = if is_wide { (135, 6) } else { (39, 12) }
  detector = Detector { width, height, channels: 3 }
  scene = Scene { sky: sky.rate, full_well: sky.full_well, stars: 0.005, rays: 0.005 }
  var camera = Camera(detector, scene, seed), rng = random.new(seed), reads = List<List<u8>>()
  for _ in 0..70 { reads.push(camera.read()) }

  for edit raw in reads {
    for y in 0..height { raw[detector.row_start(y)..][..2 * dead_columns].fill(32) }
  }

  // Garble the end of one read.
  reads[rng.between(3, 69)][detector.read_bytes() - 86..].copy_from(rng.bytes(86))
  expect_restored(detector, edition, reads)
}

test "a plain unpacker restores what the real packer writes" (
  sky: Sky,
  is_wide: Bool,
  edition: Edition,
  dead_columns: DeadColumns,
  seed: u8,
) {
  set_time_limit(120s)

  expect_field_restored(sky, is_wide, edition, dead_columns, seed)
}

test "a plain unpacker keeps in step after a band that was kept raw" {
  expect_field_restored(:clipped, is_wide: true, :first, dead_columns: 2, seed: 5)
  expect_field_restored(:clipped, is_wide: false, :second, dead_columns: 4, seed: 0)
}
