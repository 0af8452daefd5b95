import random
import ./curve { Curve }

// That of a read noise of eight counts.
const unrest: Unrest = 6 * gains.spreads_per_octave

const straight = Curve().responses

fn Pixel.reading(self, count: Int, offset: Residual = 0) -> Reading {
  shared = gains.for_pixel(@age, 0)
  forecast = @forecast(straight, :second)
  Reading {
    forecast,
    noise_scale: @noise_scale(forecast, unrest),
    count: i32(count),
    offset,
    shared,
  }
}

fn Pixel.next_count(self) -> Int { expected_count(@aim(@forecast(straight, :second)), 0) }

fn tracked(counts: [Int]) -> Pixel {
  var pixel = Pixel {}
  for count in counts { pixel = pixel.after(pixel.reading(count)) }
  pixel
}

// Whether the read that follows these counts is a cosmic ray.
fn is_ray(counts: [Int], count: Int, offset: Residual = 0) -> Bool {
  var past = History {}
  for earlier in counts { past = past.after(i32(earlier)) }
  pixel = tracked(counts)
  pixel.is_hit_by_ray(pixel.reading(count, offset), past)
}

fn ramp(start: Int, slope: Int, reads: Size) -> List<Int> {
  List.filled_by(reads, i => start + slope * i)
}

fn noisy_ramp(slope: Int, noise: F64) -> List<Int> {
  var rng = random.new(7)
  ramp(5000, slope, 100).map(count => count + (noise * rng.normal()).to_int_clamped(-999, 999))
}

test "storing a pixel loses nothing" (pixel: Pixel) { expect pixel.stored().pixel() == pixel }

test "a straight ramp is forecast exactly from its third read" {
  slope = each(-40, 0, 1, 37, 700)
  for reads in 2..80 {
    expect tracked(ramp(5000, slope, reads)).next_count() == 5000 + slope * reads
  }
}

test "a slope is found through noise" {
  expect (tracked(noisy_ramp(10, 8.0)).slope - 10 * one_count).abs() < one_count / 4
}

test "a pixel learns how noisy it is" {
  expect tracked(noisy_ramp(0, 2.0)).noise < -32
  expect tracked(noisy_ramp(0, 8.0)).noise.abs() < 16
  expect tracked(noisy_ramp(0, 24.0)).noise > 32
}

test "after a cosmic ray, the ramp carries on from its new level" {
  before = tracked(ramp(5000, 30, 10))
  expect is_ray(ramp(5000, 30, 10), 5300 + 800)
  hit = before.after(before.reading(5300 + 800))
  expect hit.slope == before.slope
  expect hit.next_count() == 5330 + 800
}

test "noise, a fall and a first step aren't cosmic rays" {
  expect not is_ray(ramp(5000, 30, 10), 5300 + 30)
  expect not is_ray(ramp(5000, 30, 10), 5300 - 800)
  expect not is_ray([5000], 9000)
}

test "a pixel that stops falling hasn't been hit" {
  falling = ramp(9000, -300, 10)
  expect not is_ray(falling, 6300) and is_ray(falling, 6300 + 800)
}

test "a pixel recovers from rays in any two reads" {
  (first, second) = (each(1..8), each(1..8))
  counts = List.filled_by(12, i => 5000 + 30 * i + 900 * Int(i >= first) + 2500 * Int(i >= second))
  expect tracked(counts).next_count() == 5000 + 30 * 12 + 3400
}

test "a channel's offset isn't a cosmic ray, and doesn't hide a larger one" {
  expect not is_ray(ramp(5000, 30, 10), 5300 + 800, offset: 800)
  expect is_ray(ramp(5000, 30, 10), 5300 + 800 - 600, offset: -600)
}

// The rest of the channel may have filled, or an offset may have canceled a ray.
test "a pixel that climbs on as its channel drops isn't listed, and keeps its slope" {
  expect not is_ray(ramp(5000, 30, 10), 5300, offset: -800)
  settled = tracked(ramp(5000, 30, 10))
  hidden = settled.reading(5300, offset: -800)
  expect settled.jumps_up(hidden) and settled.after(hidden).slope == settled.slope
}

test "an offset in the second read doesn't stay in the slope" {
  var pixel = tracked([5000, 5030 + 200])
  for count in ramp(5060, 30, 30) {
    pixel = pixel.after(pixel.reading(count, offset: i32(count - pixel.next_count())))
  }

  expect (pixel.slope - 30 * one_count).abs() < 2 * one_count
}

test "a ramp that stops is soon expected to stay there" {
  expect tracked(ramp(5000, 900, 20) + [22_500, 22_500]).next_count() == 22_500
}

test "a clipped pixel is expected to stay clipped, with no noise" {
  pixel = tracked(ramp(60_000, 1000, 6) + [65_535])
  expect pixel.next_count() == 65_535 and pixel.reading(65_535).noise_scale == 0
}

test "a new pixel borrows its neighbor's level, and then its slope" {
  expect Pixel {}.seeded(tracked([900])).next_count() == 900
  expect tracked([500]).seeded(tracked([900, 930])).next_count() == 530
  expect tracked([500, 510]).seeded(tracked([900, 930, 960])).next_count() == 520
}

test "no pixel and count can overflow" (
  pixel: Pixel,
  count: Count,
  offset: Residual,
  scale: Scale,
) {
  _ = pixel.after(Reading { ..pixel.reading(count, offset), noise_scale: scale })
}
