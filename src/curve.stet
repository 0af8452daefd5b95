// How ramps flatten as pixels fill. A pixel's slope is the rate at which it would rise if it were
// empty, and the curve says what share of that is lost at each level.
//
// Before each read is coded, the packer surveys it, corrects the curve, and writes what changed. So
// the curve is right even when every pixel reaches a level for the first time in the same read.

import ./residuals { Reader, Tape, Writer, blank_tape, is_readable }
import ./scales { Residual }
import ./series { Series }

// The levels are cut into zones of 512 counts.
pub const zone_count = 128
pub const zone_bits = 9
pub type Zone = i32 where 0 <= it < zone_count

// The share of a slope that's lost, in 1,024ths. It's negative where ramps steepen.
const total_droop = 1024
const min_droop = -512
type Droop = i32 where min_droop <= it <= total_droop

// A zone's droop, and above it in the same word, the boost that undoes that, in 256ths.
pub type Response = distinct i32

// A pixel that's nearly full says little about its slope, so a boost is at most eight times.
fn response_to(droop: Droop) -> Response {
  boost = 256 * total_droop / max(total_droop - droop, total_droop / 8)
  Response((boost << 11) | (droop - min_droop))
}

// What a pixel with this slope gains in a read.
pub inline fn Response.rise(self, slope: i32) -> i32 {
  require -(1 << 24) <= slope <= 1 << 24

  slope - (((slope >> 6) * ((i32(self) & 0x7ff) + min_droop)) >> 4)
}

// The slope of a pixel that gained this much in a read.
pub inline fn Response.slope(self, rise: i32) -> i32 {
  require -(1 << 26) <= rise <= 1 << 26

  ((rise + 128) >> 8) * ((i32(self) >> 11) & 0xfff)
}

pub const linear = response_to(0)

// Sums for a least-squares fit of rises to slopes, both in counts.
data Sums { slope_squared: Int = 0, slope_by_rise: Int = 0 }

pub type Survey { zones: [Sums; zone_count] = [Sums {}; zone_count] }

pub fn Survey.new() -> Survey { Survey {} }

// Slower pixels are never surveyed, so they couldn't correct a curve that's wrong for them.
pub const least_surveyed_slope = 128

// A survey comes before the channels' offsets are known. So it only takes pixels whose slopes stand
// well clear of recent reads' offsets, and of noise.
pub fn min_surveyed_slope(usual_offset: Size) -> Int { max(least_surveyed_slope, 8 * usual_offset) }

pub inline fn Survey.note(edit self, zone: Zone, slope: Int, rise: Int) {
  // The limits keep a cosmic ray from counting for much.
  @zones[zone].slope_by_rise += slope * rise.clamp(-slope / 2, slope * 3 / 2)
  @zones[zone].slope_squared += slope * slope
}

pub fn Survey.add(edit self, other: Survey) {
  for zone, sums in other.zones {
    @zones[zone].slope_by_rise += sums.slope_by_rise
    @zones[zone].slope_squared += sums.slope_squared
  }
}

// What's already known of a zone counts for as much as one pixel with a slope of 1,000.
const prior_weight = 1000 * 1000

// A change has to take this much off the sum of the squared misses, or it's likely to be noise.
// That's three standard errors, for misses of 30 counts.
const min_gain = 90.0 * 90.0

fn refined(droop: Droop, sums: Sums) -> Droop {
  lost = F64(sums.slope_squared - sums.slope_by_rise) * F64(total_droop)
  mean = (lost + F64(droop) * F64(prior_weight)) / F64(sums.slope_squared + prior_weight)
  change = (mean - F64(droop)) / F64(total_droop)
  if change * change * F64(sums.slope_squared) < min_gain { return droop }
  i32(mean.round().to_int_clamped(min_droop, total_droop))
}

// Only a few zones change in a read.
const row_width = 8

pub type Curve { droops: Series, pub readonly responses: [Response; zone_count] }
  claim @droops.values.size == zone_count
  claim every zone in 0..zone_count { responds_to(@responses[zone], @droops.values[zone]) }

pub fn Curve.new() -> Curve {
  Curve { droops: Series(zone_count), responses: [linear; zone_count] }
}

// Whether the bytes are the changes that turn this curve into `after`.
pub spec fn Curve.is_written(self, bytes: [u8], after: Curve) -> Bool {
  opaque

  if bytes.is_empty() { return after == self }
  any tape: Tape {
    @droops.is_written(blank_tape(row_width), after.droops, tape)
      and is_readable(tape, bytes, row_width)
  }
}

spec fn responds_to(response: Response, value: Residual) -> Bool {
  min_droop <= value <= total_droop and response == response_to(value)
}

// Corrects the curve, and returns what changed. If nothing did, that's no bytes at all.
pub fn Curve.put(edit self, survey: Survey) -> List<u8> {
  claim (old self).is_written(result, self)

  var droops = List<Residual>(), responses = @responses
  for zone, sums in survey.zones {
    invariant droops.size == zone and every i in 0..zone { responds_to(responses[i], droops[i]) }

    droop = refined(@droops.values[zone], sums)
    responses[zone] = response_to(droop)
    droops.push(droop)
  }

  if droops == @droops.values { return [] }
  var writer = Writer(row_width)
  @droops.put(droops, edit writer)
  @responses = responses
  bytes = writer.finish()
  proof residuals.one_lane_size(writer.tape(), bytes)
  bytes
}

// Returns false if the bytes aren't changes to this curve, which then can't be used again.
pub fn Curve.get(edit self, bytes: [u8]) -> Bool {
  claim never panics
  claim every after: Curve {
    if (old self).is_written(bytes, after) { result and self == after }
  }

  if bytes.is_empty() { return true }
  var reader = Reader.open(bytes, row_width) else return false
  var droops = @droops, responses = @responses
  droops.get(edit reader)

  for zone, value in droops.values {
    responses[zone] = response_to(Droop.of(value) else return false)
  }

  self = Curve { droops, responses }
  reader.is_finished()
}
