// A simulated infrared camera, for trying the packer out and for its tests. The packer knows
// nothing of the numbers here.

import random
import ./detector { Detector }

// Amounts are in counts. The defaults are a field of stars, on an array like a HAWAII-2RG.
pub data Scene {
  sky: F64 = 12.0,        // what every pixel gains in a read
  stars: F64 = 0.0005,    // how many there are for each pixel
  read_noise: F64 = 7.0,  // of a typical pixel
  electrons_per_count: F64 = 2.0,
  full_well: F64 = 50_000.0,  // of a typical pixel
  droop: F64 = 0.08,          // the share of its counts that a nearly full pixel has lost
  channel_noise: F64 = 15.0,  // a channel's offset, which is new in each read
  row_noise: F64 = 4.0,       // how far that offset wanders from row to row
  rays: F64 = 0.0001,         // the chance that a pixel is hit during a read
}

type Well { charge: F32, rate: F32, bias: F32, noise: F32, full: F32 }

// A cosmic ray that added `charge` to the pixel with this index.
pub data Hit { pixel: Int, charge: F64 }

pub type Camera {
  detector: Detector,
  scene: Scene,
  rng: random.Rng,
  wells: List<Well>,
  pub readonly hits: List<Hit> = [],  // those in the latest read
}

pub fn Camera.new(detector: Detector, scene: Scene, seed: Int) -> Camera {
  var rng = random.new(seed), wells = List<Well>()
  for _ in 0..detector.pixels() {
    wells.push(Well {
      charge: 0.0,
      rate: F32(scene.sky * (1.0 + 0.03 * rng.normal())),
      bias: F32(10_000.0 + 300.0 * rng.normal()),
      noise: F32(scene.read_noise * (0.15 * rng.normal()).exp()),
      full: F32(scene.full_well * (1.0 + 0.02 * rng.normal())),
    })
  }

  var camera = Camera { detector, scene, rng, wells }
  for _ in 0..camera.how_many(scene.stars) { camera.add_star() }
  camera
}

// How many things there are on the whole array, if each pixel has this chance of one.
fn Camera.how_many(edit self, chance: F64) -> Int {
  (chance * F64(@wells.size) + @rng.float()).to_int_clamped(0, @wells.size)
}

// Most stars are faint, and a few fill their pixels within a read or two.
fn Camera.add_star(edit self) {
  center_x = @rng.below(@detector.width)
  center_y = @rng.below(@detector.height)
  peak = 30.0 * (7.0 * @rng.float() * @rng.float()).exp()
  for y in max(center_y - 12, 0)..min(center_y + 13, @detector.height) {
    for x in max(center_x - 12, 0)..min(center_x + 13, @detector.width) {
      falloff = 1.0 + F64((x - center_x).pow(2) + (y - center_y).pow(2)) / 6.0
      @wells[y * @detector.width + x].rate += F32(peak / falloff.powi(3))
    }
  }
}

// Lets the pixels fill for one more interval, and returns the raw read.
pub fn Camera.read(edit self) -> List<u8> {
  @hits.clear()
  for _ in 0..@how_many(@scene.rays) {
    hit = Hit { pixel: @rng.below(@wells.size), charge: 200.0 * (3.0 * @rng.float()).exp() }
    @wells[hit.pixel].charge += F32(hit.charge)
    @hits.push(hit)
  }

  var offsets = List<F64>(), drifts = List.filled(@detector.channels, 0.0), raw = List<u8>()
  for _ in 0..@detector.channels { offsets.push(@scene.channel_noise * @rng.normal()) }
  for y in 0..@detector.height {
    for channel, edit drift in drifts {
      drift = 0.8 * drift + 0.6 * @scene.row_noise * @rng.normal()
      first = y * @detector.width + channel * @detector.channel_width()
      for edit well in @wells[first..first + @detector.channel_width()] {
        (photon_noise, read_noise) = @rng.normal32_pair()
        well.charge += well.rate
          + photon_noise * (well.rate / F32(@scene.electrons_per_count)).sqrt()
        volts = well.signal(F32(@scene.droop)) + well.noise * read_noise
        count = F64(volts) + offsets[channel] + drift
        raw.put_le16(u16(count.round().to_int_clamped(0, 65_535)))
      }
    }
  }

  raw
}

// The ramp bends gently all the way up, and levels off over the last fifth of the well.
fn Well.signal(self, droop: F32) -> F32 {
  filled = min(@charge / @full, 1.1)
  excess = max(filled - 0.9, 0.0)
  kept = filled - excess * excess / 0.4
  @bias + @full * kept * (1.0 - droop * kept)
}
