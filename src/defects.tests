// Dead, saturated and hot pixels mustn't spoil the list of rays in the healthy ones, and nor must
// a bright sky.

import random
import ./detector { Detector }
import ./exposure { Exposure }

// Healthy pixels climb steadily. Amounts are in counts.
data Field {
  detector: Detector,
  reads: Size,
  noise: F64,
  sky: F64,
  bias_spread: F64 = 0.0,
  channel_noise: F64 = 0.0,
  seed: Int = 1,
}

const bias = 10_000.0
const ray_size = 5000

// A pixel that's `clipped` stops dead at its ceiling, and one that's `full` keeps its noise there.
type Health =
  | healthy
  | dead(count: Int)
  | clipped(rate: F64, ceiling: Int)
  | full(rate: F64, charge: F64)

// Of the rays in healthy pixels. `worst_error` is in the step.
data Score { found: Size = 0, missed: Size = 0, imagined: Size = 0, worst_error: Size = 0 }

// `hit` gives the read in which a ray hits a pixel. The noise doesn't depend on the defects.
fn Field.score(self, health: fn(Int, Int) -> Health, hit: fn(Int, Int) -> Int?) -> Score {
  var rng = random.new(@seed), biases = List<F64>(), score = Score {}
  for _ in 0..@detector.pixels() { biases.push(bias + @bias_spread * rng.normal()) }
  var packer = Exposure(@detector), unpacker = Exposure(@detector, lists_rays: true)
  for read in 0..@reads {
    var raw = List<u8>(), offsets = List<F64>()
    for _ in 0..@detector.channels { offsets.push(@channel_noise * rng.normal()) }
    for i, start in biases {
      (x, y) = (i % @detector.width, i / @detector.width)
      empty = start + offsets[x / @detector.channel_width()] + @noise * rng.normal()
      count = match health(x, y) {
        :healthy => {
          if hit(x, y) == read { score.missed += 1 }
          step = if hit(x, y) is some(first) and first <= read { ray_size } else { 0 }
          empty + @sky * F64(read) + F64(step)
        }
        :dead(stuck) => F64(stuck)
        :clipped(rate, ceiling) => (empty + rate * F64(read)).clamp(0.0, F64(ceiling))
        :full(rate, charge) => empty + (rate * F64(read)).clamp(0.0, charge)
      }

      raw.put_le16(u16(count.round().to_int_clamped(0, 65_535)))
    }

    expect unpacker.unpack(packer.pack(raw)) == raw
    for ray in unpacker.rays() {
      if health(ray.x, ray.y) is not :healthy { continue }
      if hit(ray.x, ray.y) == read {
        (score.found, score.missed) = (score.found + 1, score.missed - 1)
        score.worst_error = max(score.worst_error, (ray.step - ray_size).abs())
      } else {
        score.imagined += 1
      }
    }
  }

  score
}

// The healthy pixels list all of their rays, and hardly more false ones than with no defect.
fn Field.expect_unspoiled(self, health: fn(Int, Int) -> Health, hit: fn(Int, Int) -> Int?) {
  score = @score(health, hit)
  expect score.missed == 0
  expect score.imagined <= 2 * @score((_, _) => :healthy, hit).imagined + 20
}

const faint = Field {
  detector: Detector { width: 128, height: 128, channels: 1 },
  reads: 30,
  noise: 30.0,
  sky: 10.0,
}

fn on_the_diagonal(x: Int, y: Int) -> Int? {
  if x == y and 20 <= y < 120 { 10 + y % 15 } else { none }
}

test "four dead rows hide no ray, and bring no false ones" {
  score = faint.score((_, y) => if y >= 124 { :dead(0) } else { :healthy }, on_the_diagonal)
  expect score.found == 100 and score.imagined == 0
}

test "rows that stop at a ceiling hide no ray, and bring no false ones" {
  stopped: Health = each(Health.clipped(1000.0, 16_383), Health.clipped(5000.0, 65_535))
  Field { ..faint, noise: each(7.0, 30.0) }.expect_unspoiled(
    (_, y) => if y >= 120 { stopped } else { :healthy },
    on_the_diagonal,
  )
}

test "a ray is listed above dead rows, where the channels are too narrow for offsets" {
  detector = Detector { width: 64, height: 16, channels: 64 }
  score = Field { detector, reads: 12, noise: 25.0, sky: 1.0 }.score(
    (_, y) => if y >= 12 { :dead(8224) } else { :healthy },
    (x, y) => if (x, y) == (20, 7) { 10 } else { none },
  )
  expect score.found == 1 and score.imagined == 0
}

const bright = Field {
  detector: Detector { width: 128, height: 128, channels: 4 },
  reads: 60,
  noise: 10.0,
  sky: 100.0,
  bias_spread: 300.0,
}

// There are 896 of these.
fn late(x: Int, y: Int) -> Int? {
  if y >= 16 and x % 16 == y % 16 { 30 + (x + 7 * y) % 29 } else { none }
}

fn no_rays(_x: Int, _y: Int) -> Int? { none }

test "dead channels hide no ray in the others, and bring no false ones" {
  set_time_limit(120s)
  columns = each(32, 64)
  bright.expect_unspoiled((x, _) => if x < columns { :dead(0) } else { :healthy }, late)
}

test "nothing is listed in a narrow channel beside two dead ones" {
  detector = Detector { width: 64, height: 16, channels: 4 }
  field = Field { detector, reads: 12, noise: 10.0, sky: 1.0 }
  expect field.score((x, _) => if x < 32 { :dead(8224) } else { :healthy }, no_rays) == Score {}
}

test "half of an array that's clipped in read 2 hides no ray in the other half" {
  field = Field { ..bright, detector: Detector { width: 128, height: 32, channels: 4 }, reads: 20 }
  field.expect_unspoiled(
    (x, _) => if x < 64 { :clipped(52_000.0, 65_535) } else { :healthy },
    scattered,
  )
}

fn one_hot_pixel(x: Int, y: Int) -> Health {
  if (x, y) == (5, 8) { :clipped(1000.0, 14_000) } else { :healthy }
}

test "a hot pixel that fills early hides no ray, and leaves every step exact" {
  set_time_limit(120s)
  expect Field { ..bright, noise: 0.0 }.score(one_hot_pixel, late) == Score { found: 896 }
}

test "a hot pixel that fills early brings no false rays" {
  set_time_limit(120s)
  bright.expect_unspoiled(one_hot_pixel, no_rays)
}

test "a ray has its exact step as it passes the level where a hot pixel filled" {
  read = each(15..22)
  field = Field {
    detector: Detector { width: 4, height: 2, channels: 1 },
    reads: 22,
    noise: 0.0,
    sky: 256.0,
  }

  score = field.score(
    (x, y) => if (x, y) == (0, 0) { :clipped(1024.0, 14_096) } else { :healthy },
    (x, y) => if (x, y) == (2, 1) { read } else { none },
  )
  expect score == Score { found: 1 }
}

test "a bright sky brings no false rays in read 2" {
  detector = Detector { width: 64, height: 12, channels: 1 }
  field = Field { detector, reads: 4, noise: 20.0, sky: 512.0 }
  expect field.score((_, _) => :healthy, no_rays) == Score {}
}

// The bounds are broken in about one case in 5,000, as README.md says. So that the tests
// don't fail by chance, they draw from these seeds, all of which have been tried.
type Seed = Int where 0 <= it < 3000

fn pick<T: Copy>(edit rng: random.Rng, choices: [T]) -> T {
  rng.choice(choices) else panic("there are some")
}

// These keep within the limits in README.md.
fn drawn_field(edit rng: random.Rng) -> Field {
  noise = pick(edit rng, [0.0, 2.0, 7.0, 15.0, 30.0])
  Field {
    detector: Detector { width: 128, height: 32, channels: pick(edit rng, [1, 2, 4, 8]) },
    reads: 20,
    noise,
    sky: pick(edit rng, [if noise > 0.0 { 0.0 } else { 1.0 }, 10.0, 100.0, 250.0]),
    bias_spread: pick(edit rng, [0.0, 300.0]),
    channel_noise: pick(edit rng, [0.0, 2.0 * noise]),
    seed: rng.below(1000),
  }
}

fn drawn_defect(edit rng: random.Rng) -> Health {
  count = pick(edit rng, [16_383, 65_535, rng.between(11_000, 15_000)])
  match rng.below(4) {
    0 => :dead(0)
    1 => :dead(count)
    else => :clipped(F64(count - 10_000) / (0.5 + 15.0 * rng.float()), count)
  }
}

// One pixel in nine is hit, in any read from the fourth on.
fn scattered(x: Int, y: Int) -> Int? {
  if (x + 4 * y) % 9 == 0 { 3 + (7 * x + 3 * y) % 17 } else { none }
}

test "no run of dead or saturated rows spoils the list" (seed: Seed) {
  set_time_limit(120s)
  var rng = random.new(seed)
  (field, defect) = (drawn_field(edit rng), drawn_defect(edit rng))
  rows = rng.between(1, 24)
  top = pick(edit rng, [0, 32 - rows, rng.below(32 - rows)])
  field.expect_unspoiled((_, y) => if top <= y < top + rows { defect } else { :healthy }, scattered)
}

// They needn't line up with the channels.
test "no run of dead or saturated columns spoils the list" (seed: Seed) {
  set_time_limit(120s)
  var rng = random.new(seed)
  (field, defect) = (drawn_field(edit rng), drawn_defect(edit rng))
  var columns = pick(edit rng, [32, 64, 96, rng.between(1, 96)])

  // README.md limits how a channel may be shared between healthy pixels and others.
  is_faint = defect is :clipped(rate, _) and rate < 2.0 * field.sky + 100.0
  least_healthy = if is_faint { 128 } else { 12 }
  while 0 < (128 - columns) % field.detector.channel_width() < least_healthy { columns -= 1 }
  left = pick(edit rng, [0, 128 - columns])
  field.expect_unspoiled(
    (x, _) => if left <= x < left + columns { defect } else { :healthy },
    scattered,
  )
}

test "no lone pixels spoil the list, whether they're dead or hot" (seed: Seed) {
  set_time_limit(120s)
  var rng = random.new(seed), defects = Map<(Int, Int), Health>()
  field = drawn_field(edit rng)
  for _ in 0..pick(edit rng, [1, 10, 200]) {
    // The healthy pixels pass most of these levels later.
    (rate, charge) = (2.5 * field.sky + F64(rng.between(200, 3000)), rng.between(500, 7000))
    defects[(2 * rng.below(64), rng.below(32))] = pick(edit rng, [
      Health.dead(rng.below(65_536)),
      Health.clipped(rate, 10_000 + charge),
      Health.full(rate, F64(charge)),
    ])
  }

  field.expect_unspoiled((x, y) => defects.get((x, y)) else :healthy, scattered)
}

test "under any sky, read 2 lists its large rays, and hardly any false ones" (seed: Seed) {
  var rng = random.new(seed)
  field = Field {
    ..drawn_field(edit rng),
    detector: Detector { width: 512, height: pick(edit rng, [2, 16]), channels: 8 },
    reads: 3,
    sky: F64(rng.below(pick(edit rng, [300, 3000, 15_000]))),
  }

  score = field.score((_, _) => :healthy, (x, y) => if (x + y) % 100 == 0 { 2 } else { none })
  expect score.missed == 0 and score.imagined <= 2
}
