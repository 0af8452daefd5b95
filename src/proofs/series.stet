// What a Series writes, and why reading that gives the same numbers.

part of series

spec fn Series.differs_at(self, values: [Residual], i: Int) -> Bool {
  values.get(i) != @values.get(i)
}

// The chance of a change, after the first `count` flags.
spec fn Series.chance_at(self, values: [Residual], count: Int) -> Chance {
  if count <= 0 { return @chance_of_change }
  next_chance(@chance_at(values, count - 1), @differs_at(values, count - 1))
}

spec fn Series.flags_on(self, tape: Tape, values: [Residual], count: Int) -> Tape {
  claim result.follows(tape, max(count, 0))

  if count <= 0 { return tape }
  i = count - 1
  @flags_on(tape, values, i).with_flag(@differs_at(values, i), @chance_at(values, i))
}

// The positions of those of the first `count` numbers that change.
spec fn Series.changed_in(self, values: [Residual], count: Int) -> [Int] {
  claim result.size <= max(count, 0) and every n in 0..result.size { 0 <= result[n] < count }

  if count <= 0 { return [] }
  @changed_in(values, count - 1) + if @differs_at(values, count - 1) { [count - 1] } else { [] }
}

spec fn Series.change_at(self, values: [Residual], i: Int) -> Residual {
  scales.wrapped((values.get(i) else 0) - (@values.get(i) else 0))
}

spec fn Series.changes_to(self, values: [Residual]) -> [Residual] {
  @changed_in(values, @values.size).map(i => @change_at(values, i))
}

// Whether `now` and `changed` are what the first `count` flags leave.
spec fn Series.has_flags(
  self,
  values: [Residual],
  count: Int,
  now: Series,
  changed: [Int],
) -> Bool {
  now == Series { ..self, chance_of_change: @chance_at(values, count) }
    and changed == @changed_in(values, count)
}

spec fn usual_after(usual: Size, changes: [Residual], count: Int) -> Size {
  if count <= 0 { return usual }
  next_usual(usual_after(usual, changes, count - 1), changes.get(count - 1) else 0)
}

// The values after the first `count` changes.
spec fn applied(values: [Residual], changed: [Int], changes: [Residual], count: Int) -> [Residual] {
  claim result.size == values.size

  if count <= 0 { return values }
  before = applied(values, changed, changes, count - 1)
  i = changed.get(count - 1) else -1
  if not (0 <= i < values.size) { return before }
  before.with_item_at(i, scales.wrapped(before[i] + (changes.get(count - 1) else 0)))
}

proof fn changes_lead_to(series: Series, values: [Residual], outcome: [Residual]) {
  spec changed = series.changed_in(values, series.values.size)

  require values.size == series.values.size
  require outcome == applied(series.values, changed, series.changes_to(values), changed.size)

  claim outcome == values

  first_changes_lead_to(series, values, changed, values.size)
}

proof fn first_changes_lead_to(series: Series, values: [Residual], changed: [Int], count: Int) {
  spec first = series.changed_in(values, count)
  spec changes = changed.map(i => series.change_at(values, i))

  require values.size == series.values.size, 0 <= count <= values.size, first.is_prefix_of(changed)
  decreases count

  claim every i in 0..values.size {
    applied(series.values, changed, changes, first.size)[i]
      == if i < count { values[i] } else { series.values[i] }
  }

  if count > 0 { first_changes_lead_to(series, values, changed, count - 1) }
}
