const small = Detector { width: 16, height: 8, channels: 2 }

const noiseless = Scene {
  stars: 0.0,
  read_noise: 0.0,
  channel_noise: 0.0,
  row_noise: 0.0,
  rays: 0.0,
}

fn mean_count(raw: [u8]) -> Int { raw.load_le16s(count => Int(count)).sum() / (raw.size / 2) }

test "ramps rise, flatten and stop" {
  var camera = Camera(small, Scene { ..noiseless, sky: 5000.0 }, 1), means = List<Int>()
  for _ in 0..14 { means.push(mean_count(camera.read())) }
  expect 4800 < means[1] - means[0] < 5000
  expect 4200 < means[8] - means[7] < 4500
  expect means[13] == means[12]
}

test "a cosmic ray raises just the pixel that it hits" {
  var camera = Camera(small, Scene { ..noiseless, sky: 0.0, rays: 0.05 }, 1)
  before = camera.read().load_le16s(count => count)
  after = camera.read().load_le16s(count => count)
  expect camera.hits.size > 0
  for pixel in 0..small.pixels() {
    expect (after[pixel] > before[pixel]) == camera.hits.any(hit => hit.pixel == pixel)
  }
}
