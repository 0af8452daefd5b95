// All that's known of a band's pixels. The packer and the unpacker each have this, and forecast
// from it, so the two have to stay the same.

import ./channels { Offsets }
import ./curve { Curve, Survey, min_surveyed_slope }
import ./detector { Detector, count_bytes }
import ./edition { Edition }
import ./gains { Age, Gains, age_with_slope, max_age }
import ./mood { Mood }
import ./row { Pixels, Row }
import ./sky { Sky }

// One row in this many is surveyed.
const survey_stride = 8

// No slope is above this.
const none_is_bright: i32 = 1 << 24

pub type Ramps {
  pub readonly detector: Detector,
  pub readonly edition: Edition,
  pub readonly rows: List<Pixels>,
  reads: Age = 0,  // stops counting at max_age
  mood: Mood = Mood(),
  bright_slope: i32 = none_is_bright,
  usual_offset: Size = 0,  // in the latest read
}
  claim @rows.size == @detector.height
    and every y in 0..@rows.size { @rows[y].size() == @detector.width }
  claim every method { @detector == old @detector }

pub fn Ramps.new(detector: Detector, edition: Edition) -> Ramps {
  Ramps { detector, edition, rows: List.filled(detector.height, Pixels(detector.width)) }
}

// Compares a sample of the next read with the pixels' slopes.
pub fn Ramps.survey(self, raw: [u8]) -> Survey {
  require raw.size == @detector.read_bytes()

  var survey = Survey()
  min_slope = min_surveyed_slope(@usual_offset)
  for y in 0..@detector.height by survey_stride {
    pixels = @rows[y]
    counts = raw[@detector.row_start(y)..]
    for x in 0..@detector.width {
      pixels.at(x).report(counts.load_le16(x * count_bytes), min_slope, edit survey)
    }
  }

  survey
}

pub spec fn Ramps.differs_only_in_row(self, other: Ramps, y: Int) -> Bool {
  @detector == other.detector
    and 0 <= y < @rows.size
    and every i in 0..@rows.size { i == y or @rows[i] == other.rows[i] }
}

pub fn Ramps.forecast_row(edit self, y: Size, curve: Curve, edit row: Row) {
  claim @differs_only_in_row(old self, y) and @rows[y].has_histories_of((old @rows)[y])

  // A pixel that has a slope of its own keeps it.
  claim every x in 0..@detector.width {
    if @rows[y].at(x).age >= 2 { @rows[y].at(x).slope == (old @rows)[y].at(x).slope }
  }

  if @reads < age_with_slope and y > 0 { @rows[y].seed(@rows[y - 1]) }
  if @mood.memory() < max_age { @rows[y].forget(@mood.memory()) }
  row.forecast(@rows[y], curve, @mood.outlook(), @bright_slope)
}

// The gains by which a channel's offset corrects its pixels, in the next row.
pub fn Ramps.shared_gains(self) -> Gains { gains.for_pixel(min(@reads, @mood.memory()), 0) }

pub fn Ramps.learn_row(edit self, y: Size, row: Row) {
  require y < @rows.size, row.has_width(@detector.width)
  claim never panics
  claim @differs_only_in_row(old self, y)
  claim row.has_taught((old @rows)[y], (old self).shared_gains(), @rows[y])

  shared = @shared_gains()
  tally = row.teach(edit @rows[y], shared, @bright_slope)
  if @edition is :first or @reads < age_with_slope {
    @mood.follow(tally.all())
  } else {
    @mood.weigh(tally)
  }
}

pub fn Ramps.end_read(edit self, offsets: Offsets) {
  claim @rows == old @rows

  @mood.end_read(@reads)
  @reads = min(@reads + 1, max_age)
  @usual_offset = offsets.usual_size()
  if @edition is :first or @reads < age_with_slope { return }
  sky = Sky.sample(@detector, @rows)
  @bright_slope = sky?.bright_slope() else none_is_bright
  if @reads == age_with_slope and sky is some(first) { @mood.start(first.first_unrest()) }
}
