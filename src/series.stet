// A row of numbers that's written again and again. What's written is a flag for each number that
// says whether it has changed, and then the changes.

part proofs/series

import ./residuals { Chance, Reader, Tape, Writer }
import ./scales { Residual, Scale, slot_count }

pub type Series {
  pub readonly values: List<Residual>,
  chance_of_change: Chance = slot_count / 2,
  usual_change: Size = 4 * 128,  // the mean size of the recent ones, in 128ths
}

// The numbers start at 0.
pub fn Series.new(size: Size) -> Series { Series { values: List.filled(size, Residual(0)) } }

// Whether writing the values of `after` turns the series into that, and the tape into `end`.
pub spec fn Series.is_written(self, start: Tape, after: Series, end: Tape) -> Bool {
  opaque

  claim if result {
    end.follows(start, 3 * @values.size) and after.values.size == @values.size
  }

  changes = @changes_to(after.values)
  row_scales = List.filled(changes.size, @change_scale())
  after.values.size == @values.size
    and after.chance_of_change == @chance_at(after.values, @values.size)
    and after.usual_change == usual_after(@usual_change, changes, changes.size)
    and end == @flags_on(start, after.values, @values.size).with_row(changes, row_scales)
}

pub fn Series.put(edit self, values: [Residual], edit writer: Writer) {
  require values.size == @values.size
  claim @values == values and (old self).is_written((old writer).tape(), self, writer.tape())

  var changed = List<Int>()
  for i, value in values {
    invariant (old self).has_flags(values, i, self, changed)
    invariant writer.tape() == (old self).flags_on((old writer).tape(), values, i)

    writer.put_flag(value != @values[i], @chance_of_change)
    @chance_of_change = next_chance(@chance_of_change, value != @values[i])
    if value != @values[i] { changed.push(i) }
  }

  changes = changed.map(i => scales.wrapped(values[i] - @values[i]))
  prove changes == (old self).changes_to(values)
  writer.put_row(changes, List.filled(changed.size, @change_scale()))
  @apply(changed, changes)
  proof changes_lead_to(old self, values, @values)
}

pub fn Series.get(edit self, edit reader: Reader) {
  spec start = (old reader).tape()
  spec source = (old reader).source()
  claim reader.source() == source and @values.size == old @values.size
  claim never panics
  claim every after: Series, end: Tape {
    if (old self).is_written(start, after, end) and end.holds(source) {
      self == after and reader.tape() == end
    }
  }

  var changed = List<Int>()
  for i in 0..@values.size {
    invariant reader.source() == source and @values == old @values
    invariant every values: List<Residual> {
      tape = (old self).flags_on(start, values, i)
      if tape.holds(source) {
        reader.tape() == tape and (old self).has_flags(values, i, self, changed)
      }
    }

    has_changed = reader.get_flag(@chance_of_change)
    @chance_of_change = next_chance(@chance_of_change, has_changed)
    if has_changed { changed.push(i) }
  }

  var changes = List.filled(changed.size, Residual(0))
  reader.get_row(List.filled(changed.size, @change_scale()), edit changes)
  @apply(changed, changes)
  prove every after: Series, end: Tape {
    if (old self).is_written(start, after, end) and end.holds(source) {
      self == after and reader.tape() == end
    }
  } by {
    prove (old self).flags_on(start, after.values, @values.size).holds(source)
    prove changes == (old self).changes_to(after.values)
    changes_lead_to(old self, after.values, @values)
  }
}

// The divisions round down, so the chance never reaches certainty.
fn next_chance(chance: Chance, has_changed: Bool) -> Chance {
  if has_changed { chance + (slot_count - chance) / 16 } else { chance - chance / 16 }
}

// One large change, as at the top of a band, says little about the next.
fn next_usual(usual: Size, change: Residual) -> Size {
  (15 * usual + min(Int(change.abs()) * 128, 4 * usual + 128)) / 16
}

fn Series.change_scale(self) -> Scale { scales.scale_for(@usual_change * 5 / 4) }

fn Series.apply(edit self, changed: [Int], changes: [Residual]) {
  require changed.size == changes.size
  claim @chance_of_change == old @chance_of_change and @values.size == old @values.size
  claim @usual_change == usual_after(old @usual_change, changes, changes.size)
  claim @values == applied(old @values, changed, changes, changes.size)

  for n, change in changes {
    @values[changed[n]] = scales.wrapped(@values[changed[n]] + change)
    @usual_change = next_usual(@usual_change, change)
  }
}
