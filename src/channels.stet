// The offset that the pixels of a readout channel share. It's new in each read, and wanders as the
// read goes on, so there's one for each channel in each row.
//
// The packer measures the offsets, and writes how they differ from those of the row above. A poor
// measure only costs bits, since the unpacker takes what it's told. But it measures a band that was
// kept raw for itself, so the way of measuring is part of the format.

import cpu/simd512
import ./detector { Extent }
import ./edition { Edition }
import ./pixel { Miss }
import ./residuals { Reader, Tape, Writer }
import ./scales { Residual, Scale }
import ./series { Series }

// With fewer pixels than this, an offset can't be told from one pixel's noise or a cosmic ray.
const min_channel_width = 9

// Returns the offset of one channel in one row, given how far each count is from its forecast.
simd fn measure(
  misses: [Miss],
  row_scales: [Scale],
  previous: Residual,
  edition: Edition,
) -> Residual {
  require misses.size == row_scales.size, 0 < misses.size <= 65_535

  simd512.enable()

  // The mean leaves out bright pixels, whose noise would swamp it, and any that are far from the
  // rest.
  var center: Residual = Residual.of(rough_median(misses.size, x => misses[x])) else previous
  typical: Scale = rough_median(misses.size, x => row_scales[x])
  deviation = scales.deviation(typical)
  reach = min(deviation / 32 + 1, 32_767)

  // If most of the pixels have just filled, the offset is still that of those that climb on.
  if edition.has(:steady_offsets) and center < previous - reach {
    steady = misses.count(miss => (miss - previous).abs() <= reach / 2)
    if steady >= max(min_channel_width, misses.size / 8) { center = previous }
  }

  var sum: i32 = 0, count: i32 = 0
  for x in 0..misses.size {
    distance = misses[x] - center
    is_used = (-reach <= distance) & (distance <= reach) & (row_scales[x] <= typical + 3)
    sum += if is_used { distance } else { 0 }
    count += if is_used { 1 } else { 0 }
  }

  if count == 0 { return previous }
  mean = Residual.of(Int(center) + (2 * Int(sum) + count).floor_div(2 * Int(count))) else center

  // A change takes about five bits to write, which it only saves beyond 2.6 standard errors.
  change = (Int(mean) - previous) * 128
  if change * change * count > 7 * Int(deviation) * deviation { mean } else { previous }
}

// If over this many eighths of a channel are trusted, `measure` copes with the rest by itself.
const ample_trusted_eighths = 7

// A dead pixel has no offset, and one that fills seems to have a large one. So if there are many
// suspects, this measures the other pixels by themselves.
fn measure_trusted(
  misses: [Miss],
  row_scales: [Scale],
  suspects: [Bool],
  previous: Residual,
  edition: Edition,
) -> Residual {
  require misses.size == row_scales.size, misses.size == suspects.size, misses.size <= 65_535

  if misses.size < min_channel_width { return 0 }
  trusted_count = count_trusted(suspects)
  if trusted_count < min_channel_width or 8 * trusted_count > ample_trusted_eighths * misses.size {
    return measure(misses, row_scales, previous, edition)
  }

  var trusted = List<Miss>(), their_scales = List<Scale>()
  for x, is_suspect in suspects {
    invariant trusted.size == count_trusted(suspects[..x]) and their_scales.size == trusted.size

    if is_suspect { continue }
    trusted.push(misses[x])
    their_scales.push(row_scales[x])
  }

  measure(trusted, their_scales, previous, edition)
}

simd fn count_trusted(suspects: [Bool]) -> Size { suspects.count(is_suspect => not is_suspect) }

// The median of three medians, of nine items that are spread evenly.
inline fn rough_median(size: Size, item: fn(Int) -> i32) -> i32 {
  var medians = [i32(0); 3]
  for i in 0..3 {
    medians[i] = median(item(i * size / 9), item((i + 3) * size / 9), item((i + 6) * size / 9))
  }

  median(medians[0], medians[1], medians[2])
}

inline fn median(a: i32, b: i32, c: i32) -> i32 { max(min(a, b), min(max(a, b), c)) }

// The latest row's offsets, in counts.
pub type Offsets {
  series: Series,
  edition: Edition,
  total_size: Size = 0,
  count: Size = 0,
  zeros: Size = 0,
}
  claim 0 < @series.values.size <= 65_535 and @total_size <= 32_768 * @count and @zeros <= @count

pub spec fn Offsets.channels(self) -> Int { @series.values.size }

// How many offsets have been tallied.
pub spec fn Offsets.tallied(self) -> Int { @count }

pub fn Offsets.new(channels: Extent, edition: Edition) -> Offsets {
  Offsets { series: Series(channels), edition }
}

// Whether writing a row's offsets turns these into `after`, and the tape into `end`.
pub spec fn Offsets.is_written(self, start: Tape, after: Offsets, end: Tape) -> Bool {
  @series.is_written(start, after.series, end) and after.is_tallied_from(self)
}

spec fn Offsets.is_tallied_from(self, before: Offsets) -> Bool {
  @total_size == before.total_size + @series.values.sum(offset => Int(offset.abs()))
    and @count == before.count + @series.values.size
    and @zeros == before.zeros + @series.values.count(offset => offset == 0)
    and @edition == before.edition
}

pub spec fn Offsets.has_one_more_row(self, before: Offsets) -> Bool {
  @channels() == before.channels() and @tallied() == before.tallied() + @channels()
}

// Measures a row's offsets, and writes them.
pub fn Offsets.put(
  edit self,
  misses: [Miss],
  row_scales: [Scale],
  suspects: [Bool],
  edit writer: Writer,
) {
  require misses.size == row_scales.size,
    misses.size == suspects.size,
    misses.size <= 65_535,
    @count < 1 << 32
  claim never panics
  claim @has_one_more_row(old self)
  claim (old self).is_written((old writer).tape(), self, writer.tape())

  width = misses.size / @series.values.size
  measured = List.filled_by(@series.values.size, channel => {
    start = channel * width
    end = start + width
    measure_trusted(
      misses[start..end],
      row_scales[start..end],
      suspects[start..end],
      @series.values[channel],
      @edition,
    )
  })

  @series.put(measured, edit writer)
  @tally()
}

pub fn Offsets.get(edit self, edit reader: Reader) {
  claim @has_one_more_row(old self)
  claim reader.source() == (old reader).source()
  claim every after: Offsets, end: Tape {
    if (old self).is_written((old reader).tape(), after, end) and end.holds(reader.source()) {
      self == after and reader.tape() == end
    }
  }

  @series.get(edit reader)
  @tally()
}

fn Offsets.tally(edit self) {
  require @count < 1 << 32
  claim never panics
  claim @is_tallied_from(old self) and @series == old @series

  @total_size += @series.values.sum(offset => Int(offset.abs()))
  @count += @series.values.size
  @zeros += @series.values.count(offset => offset == 0)
}

// The mean size of the offsets of all the rows so far. Dead pixels have none, so zeros are left
// out, though not so many that a rare large offset would pass for the usual one.
pub fn Offsets.usual_size(self) -> Size { @total_size / max(@count - @zeros, @count.ceil_div(4)) }

// Gives each pixel of a row the offset of its channel.
pub fn Offsets.spread(self, edit row: [Residual]) {
  width = row.size / @series.values.size
  for channel, offset in @series.values { row[channel * width..(channel + 1) * width].fill(offset) }
}
