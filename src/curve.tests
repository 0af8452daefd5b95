fn survey_of(zone: Zone, slope: Int, rise: Int, pixels: Size) -> Survey {
  var survey = Survey()
  for _ in 0..pixels { survey.note(zone, slope, rise) }
  survey
}

test "a response scales a slope down, and a rise back up" {
  expect linear.rise(12_345) == 12_345 and linear.slope(30 * 256) == 30 * 256
  expect response_to(512).rise(1000 * 256) == 500 * 256
  expect response_to(512).slope(500 * 256) == 1000 * 256
  expect response_to(total_droop).rise(1000 * 256) == 0
}

test "a zone's droop is learned, and kept through reads that don't reach it" {
  var curve = Curve()
  _ = curve.put(survey_of(90, 2000, 1500, 500))
  _ = curve.put(survey_of(20, 2000, 2000, 500))
  expect curve.responses[90] == response_to(256)
  expect curve.responses[20] == linear and curve.responses[89] == linear
}

test "a cosmic ray doesn't bend the curve" {
  var curve = Curve(), survey = survey_of(20, 500, 500, 500)
  survey.add(survey_of(20, 500, 30_000, 1))
  _ = curve.put(survey)
  expect curve.droops.values[20] == 0
}

test "the unpacker gets the packer's curve" (reads: List<List<(Zone, u16, i32)>>) {
  var packer = Curve(), unpacker = Curve()
  for pixels in reads {
    var survey = Survey()
    for (zone, slope, rise) in pixels { survey.note(zone, slope, rise) }
    expect unpacker.get(packer.put(survey))
    expect unpacker == packer
  }
}

test "an impossible droop is refused" {
  var droops = Series(zone_count), writer = Writer(row_width), curve = Curve()
  droops.put(List.filled(zone_count, Residual(each(min_droop - 1, total_droop + 1))), edit writer)
  expect not curve.get(writer.finish())
}
