fn speeds_up(a: Count, b: Count, c: Count) -> Bool { History {}.after(a).after(b).speeds_up(c) }

test "a gain has to beat the last by three times its square root, and a count" {
  expect not speeds_up(1000, 1900, 2800 + 91) and speeds_up(1000, 1900, 2800 + 92)
  expect not speeds_up(1000, 1000, 1001) and speeds_up(1000, 1000, 1002)
}

test "a fall counts as no gain" {
  expect not speeds_up(65_535, 0, 1) and speeds_up(65_535, 0, 2)
  expect not speeds_up(0, 65_535, 0)
}
