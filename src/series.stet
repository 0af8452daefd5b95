// A row of numbers that's written again and again. What's written is a flag for each number that
// says whether it has changed, and then the changes.

import ./residuals { Chance, Reader, Writer }
import ./scales { Residual, Scale, slot_count }

pub type Series {
  pub readonly values: List<Residual>,
  chance_of_change: Chance = slot_count / 2,
  usual_change: Size = 4 * 128,  // the mean size of the recent ones, in 128ths
}

// The numbers start at 0.
pub fn Series.new(size: Size) -> Series { Series { values: List.filled(size, Residual(0)) } }

pub fn Series.put(edit self, values: [Residual], edit writer: Writer) {
  require values.size == @values.size

  var changed = List<Int>()
  for i, value in values {
    writer.put_flag(value != @values[i], @chance_of_change)
    @note_flag(value != @values[i])
    if value != @values[i] { changed.push(i) }
  }

  changes = changed.map(i => scales.wrapped(values[i] - @values[i]))
  writer.put_row(changes, @change_scales(changed.size))
  @apply(changed, changes)
}

pub fn Series.get(edit self, edit reader: Reader) {
  var changed = List<Int>()
  for i in 0..@values.size {
    has_changed = reader.get_flag(@chance_of_change)
    @note_flag(has_changed)
    if has_changed { changed.push(i) }
  }

  var changes = List.filled(changed.size, Residual(0))
  reader.get_row(@change_scales(changed.size), edit changes)
  @apply(changed, changes)
}

// The divisions round down, so the chance never reaches certainty.
fn Series.note_flag(edit self, has_changed: Bool) {
  if has_changed {
    @chance_of_change += (slot_count - @chance_of_change) / 16
  } else {
    @chance_of_change -= @chance_of_change / 16
  }
}

fn Series.change_scales(self, count: Size) -> List<Scale> {
  List.filled(count, scales.scale_for(@usual_change * 5 / 4))
}

fn Series.apply(edit self, changed: [Int], changes: [Residual]) {
  for n, change in changes {
    @values[changed[n]] = scales.wrapped(@values[changed[n]] + change)

    // One large change, as at the top of a band, says little about the next.
    size = min(Int(change.abs()) * 128, 4 * @usual_change + 128)
    @usual_change = (15 * @usual_change + size) / 16
  }
}
