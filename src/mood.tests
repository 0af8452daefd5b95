// Gives the mood rows of 2,048 pixels, whose noise is that of this unrest.
fn Mood.meet(edit self, actual: Int) {
  for _ in 0..20 {
    ratio = F64(2).pow(F64(actual - @unrest) / F64(spreads_per_octave))
    total = (F64(2048 * usual_surprise) * min(ratio, 3.0)).to_int_clamped(0, 1 << 30)
    @follow(Surprises { total, pixels: 2048 })
  }
}

test "unrest settles at the real noise" {
  var mood = Mood()
  actual = each(0, 100, 192, 500)
  mood.meet(actual)
  expect (mood.unrest - actual).abs() <= 1
}

test "pixels forget only while the forecasts do worse than they have" {
  var mood = Mood()
  mood.meet(180)
  mood.end_read(age_with_slope)
  expect mood.memory() == max_age
  mood.meet(250)
  expect mood.memory() == 2
  mood.meet(180)
  expect mood.memory() == max_age
}

test "a camera that stays noisier is accepted in the end" {
  var mood = Mood()
  mood.meet(180)
  mood.end_read(age_with_slope)
  mood.meet(220)
  for _ in 0..20 { mood.end_read(max_age) }
  expect mood.memory() == max_age
}
