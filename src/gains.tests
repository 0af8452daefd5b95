import crc

test rate_class {
  -5000      => 0
  0          => 0
  256        => 2
  512        => 3
  768        => 4
  16_776_960 => 31
}

test "a dark pixel follows the least-squares line through its reads" {
  age: Age = i32(each(2..12))
  n = F64(age + 1)
  dark = for_pixel(age, 0)
  expect (F64(dark.level()) / 256.0 - 2.0 * (2.0 * n - 1.0) / (n * (n + 1.0))).abs() < 0.01
  expect (F64(dark.slope()) / 4096.0 - 6.0 / (n * (n + 1.0))).abs() < 0.001
}

test "a bright pixel starts from its last read, and averages its steps" {
  bright = for_pixel(4, 5000 * 256)
  expect bright.level() >= 250
  expect (F64(bright.slope()) / 4096.0 - 0.25).abs() < 0.02
}

test "a forecast gets surer with age, and less sure with brightness" (age: Age, rise: u16) {
  if age < age_with_slope { return }
  spread = for_pixel(age, i32(rise) * 256).spread()
  expect for_pixel(max_age, i32(rise) * 256).spread() <= spread
  expect for_pixel(age, 0).spread() <= spread
}

test "the gains are those of version 1 of the format" {
  expect crc.crc32(0, all_gains.flat_map(entry => copy u32(i32(entry)).le_bytes()[..]))
    == 3_314_741_787
}
