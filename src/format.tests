test "every value in FITS is the count that's 32,768 more" {
  var stored = List<u8>(), raw = List<u8>()
  for value in -32_768..32_768 {
    stored.put_be16(u16.wrap(value))
    raw.put_le16(u16(value + 32_768))
  }

  expect raw_from_fits(stored) == raw
  expect Format.fits.store(raw) == stored
  expect Format.raw.store(raw) == raw
}
