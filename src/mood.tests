import ./tally { Surprises, Tally }

// Gives the mood rows of 2,048 pixels, whose noise is that of this unrest.
fn Mood.meet(edit self, actual: Int) {
  for _ in 0..20 {
    ratio = F64(2).pow(F64(actual - @unrest) / F64(spreads_per_octave))
    total = (F64(2048 * usual_surprise) * min(ratio, 3.0)).to_int_clamped(0, 1 << 30)
    @learn_from_all(Surprises { total, pixels: 2048 })
  }
}

test "unrest settles at the real noise" {
  var mood = Mood()
  actual = each(0, 100, 192, 500)
  mood.meet(actual)
  expect (mood.unrest - actual).abs() <= 1
}

test "pixels forget only while the forecasts do worse than they have" {
  var mood = Mood()
  mood.meet(180)
  mood.end_read(age_with_slope)
  expect mood.memory() == max_age
  mood.meet(250)
  expect mood.memory() == 2
  mood.meet(180)
  expect mood.memory() == max_age
}

test "a camera that stays noisier is accepted in the end" {
  var mood = Mood()
  mood.meet(180)
  mood.end_read(age_with_slope)
  mood.meet(220)
  for _ in 0..20 { mood.end_read(max_age) }
  expect mood.memory() == max_age
}

fn settled() -> Mood {
  var mood = Mood()
  mood.meet(200)
  mood.end_read(age_with_slope)
  mood
}

// Gives the mood the rows of a read from `top` on, each with this surprise in every pixel.
fn Mood.meet_rows(edit self, top: Size, bottom: Size, surprise: Int, leaps: Int = 0) {
  ordinary = Surprises { total: 2048 * surprise, pixels: 2048 }
  for y in top..bottom {
    @learn_from_healthy(y, Tally {
      ordinary,
      bright: Surprises {},
      still: Surprises {},
      stirred: 0,
      leaps,
    })
  }
}

test "a few quiet rows at the end of a read hardly lower what's expected" {
  var mood = settled()
  before = mood.unrest
  mood.meet_rows(0, 60, usual_surprise)
  mood.meet_rows(60, 64, 0)
  mood.end_read(max_age)
  expect mood.unrest == before - 12 and mood.calm >= before - 7
}

test "slopes are only forgotten altogether if pixels leap" {
  var filling = settled(), garbled = settled()
  filling.meet_rows(0, 20, 160)
  garbled.meet_rows(0, 20, 160, leaps: 1024)
  expect filling.memory() == 2 and garbled.memory() == 1
}
