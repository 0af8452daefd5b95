// All that's known of a band's pixels. The packer and the unpacker each have this, and forecast
// from it, so the two have to stay the same.

import ./channels { Offsets }
import ./curve { Curve, Survey, least_surveyed_slope, min_surveyed_slope }
import ./detector { Detector, count_bytes }
import ./edition { Edition }
import ./gains { Age, Gains, age_with_slope, max_age }
import ./history { History }
import ./mood { Mood }
import ./row { Outlook, Pixels, Row }
import ./sky { Sky }

// One row in this many is surveyed.
const survey_stride = 8

// The bright slope of a band in which no pixel counts as bright, since no slope is above it.
const nothing_is_bright: i32 = 1 << 24

pub type Ramps {
  pub readonly detector: Detector,
  pub readonly edition: Edition,
  pub readonly rows: List<Pixels>,
  reads: Age = 0,  // stops counting at max_age
  mood: Mood = Mood(),
  bright_slope: i32 = nothing_is_bright,
  usual_offset: Size = 0,  // in recent reads
}
  claim @rows.size == @detector.height
    and every y in 0..@rows.size { @rows[y].size() == @detector.width }
  claim every method { @detector == old @detector }

pub fn Ramps.new(detector: Detector, edition: Edition) -> Ramps {
  Ramps { detector, edition, rows: List.filled(detector.height, Pixels(detector.width)) }
}

// Compares a sample of the next read with the pixels' slopes.
pub fn Ramps.survey(self, raw: [u8]) -> Survey {
  require raw.size == @detector.read_bytes()

  var survey = Survey()
  min_slope = min_surveyed_slope(@usual_offset)
  for y in 0..@detector.height by survey_stride {
    pixels = @rows[y]
    counts = raw[@detector.row_start(y)..@detector.row_start(y + 1)]
    for x in 0..@detector.width {
      if not pixels.at(x).can_report(min_slope) { continue }
      if is_hot(pixels, x) or is_at_ceiling(counts, x, pixels.history(x)) { continue }
      pixels.at(x).report(counts.load_le16(x * count_bytes), edit survey)
    }
  }

  survey
}

// Light spreads over several pixels. One that far outruns a neighbor is hot, and may fill anywhere.
inline fn is_hot(pixels: Pixels, x: Size) -> Bool {
  (left, right) = (pixels.at(max(x - 1, 0)), pixels.at(min(x + 1, pixels.size() - 1)))
  pixels.at(x).slope > 2 * min(left.slope, right.slope)
}

// A pixel that keeps this many sixteenths of its last gain hasn't been cut short.
const steady_sixteenths = 15

// How far along a row to look for another pixel at the same ceiling.
const ceiling_reach = 16

// Whether a pixel has stopped dead, or has been cut short at the very count of one nearby. That's
// no bend, and other pixels may climb on through that level.
inline fn is_at_ceiling(counts: [u8], x: Size, past: History) -> Bool {
  count = counts.load_le16(x * count_bytes)
  (gain, last_gain) = (i32(count) - past.last, past.last - past.before_last)
  if gain == 0 { return true }
  if 16 * gain >= steady_sixteenths * last_gain or last_gain < least_surveyed_slope / 2 {
    return false
  }

  (first, end) = (max(x - ceiling_reach, 0), min(x + ceiling_reach + 1, counts.size / count_bytes))
  var alike: i32 = 0
  for other in first..end { alike += i32(counts.load_le16(other * count_bytes) == count) }
  alike > 1
}

pub spec fn Ramps.differs_only_in_row(self, other: Ramps, y: Int) -> Bool {
  @detector == other.detector
    and 0 <= y < @rows.size
    and every i in 0..@rows.size { i == y or @rows[i] == other.rows[i] }
}

pub fn Ramps.forecast_row(edit self, y: Size, curve: Curve, edit row: Row) {
  claim @differs_only_in_row(old self, y) and @rows[y].has_histories_of((old @rows)[y])

  // A pixel that has a slope of its own keeps it.
  claim every x in 0..@detector.width {
    if @rows[y].at(x).age >= 2 { @rows[y].at(x).slope == (old @rows)[y].at(x).slope }
  }

  if @reads < age_with_slope and y > 0 { @rows[y].seed(@rows[y - 1]) }
  if @mood.memory() < max_age { @rows[y].forget(@mood.memory()) }
  row.forecast(@rows[y], curve, @outlook())
}

fn Ramps.outlook(self) -> Outlook {
  Outlook {
    edition: @edition,
    unrest: @mood.unrest,
    bright_slope: if @edition.has(:brightness) { @bright_slope } else { nothing_is_bright },
    relief: if @edition.has(:relief) { @mood.relief } else { 0 },
    pins: @edition.has(:pinning) and @mood.pins(),
  }
}

// The gains by which a channel's offset corrects its pixels, in the next row.
pub fn Ramps.shared_gains(self) -> Gains { gains.for_pixel(min(@reads, @mood.memory()), 0) }

pub fn Ramps.learn_row(edit self, y: Size, row: Row) {
  require y < @rows.size, row.has_width(@detector.width)
  claim never panics
  claim @differs_only_in_row(old self, y)
  claim row.has_taught((old @rows)[y], (old self).shared_gains(), @edition, @rows[y])

  shared = @shared_gains()
  tally = row.teach(edit @rows[y], shared, @outlook())
  if @edition.has(:healthy_mood) and @reads >= age_with_slope {
    @mood.learn_from_healthy(y, tally)
  } else {
    @mood.learn_from_all(tally.all())
  }
}

pub fn Ramps.end_read(edit self, offsets: Offsets) {
  claim @rows == old @rows

  @mood.end_read(@reads)
  @reads = min(@reads + 1, max_age)

  // A few channels' offsets may all be small by chance, but the first reads' are only guesses.
  latest = offsets.usual_size()
  @usual_offset = if @reads <= age_with_slope + 1 {
    latest
  } else {
    (3 * @usual_offset + latest) / 4
  }

  if @reads >= age_with_slope { @look_at_sky() }
}

// One sample of the pixels' slopes serves two rules.
fn Ramps.look_at_sky(edit self) {
  wants_noise = @edition.has(:first_noise) and @reads == age_with_slope
  if not wants_noise and not @edition.has(:brightness) { return }
  sky = Sky.sample(@detector, @rows)
  @bright_slope = sky?.bright_slope() else nothing_is_bright
  if wants_noise and sky is some(first) { @mood.start(first.first_unrest()) }
}
