import ./fits_files { card, extension, filler, header_of, primary, size_cards }

// Gives the search no more of the file than it asks for.
fn find(file: [u8], channels: Extent = 1) -> Cube fails Refusal {
  var search = Search(channels)
  loop {
    if search.advance(file.first_items(search.wanted())) is some(cube) { return cube }
  }
}

fn small_cube() -> List<u8> { extension("IMAGE", 16, [6, 5, 4]) }

fn expect_cube_after(units: [u8]) {
  detector = Detector { width: 6, height: 5, channels: 1 }
  expect find(concat([units, small_cube()]))
    == Cube { start: units.size + 2880, detector, ramp_reads: 4, ramps: 1 }
}

test "the axes are the width, the height, the reads and the ramps" {
  detector = Detector { width: 6, height: 5, channels: 2 }
  expect find(primary(16, [6, 5, 4]), 2) == Cube { start: 2880, detector, ramp_reads: 4, ramps: 1 }
  expect find(primary(16, [6, 5, 4, 3]), 2)
    == Cube { start: 2880, detector, ramp_reads: 4, ramps: 3 }
  expect find(primary(16, [65_535, 65_535, 1 << 62, 1 << 62])).reads() == i128(1) << 124
}

test "values may be in free format, and only whole keywords before END count" {
  var file = header_of([
    "SIMPLE  = T / conforms",
    "BITPIX  = +16/bits",
    "NAXIS   =   003",
    "COMMENT NAXIS3  = 99",
    "NAXIS30 = 99",
    "NAXIS3    99",
    "ENDTIME = 120",
    "NAXIS1  = 6",
    "NAXIS2  = {"5".pad_start(70)}",
    "NAXIS3  = 4 / 2",
    "NAXIS3  = 99",
  ])
  expect find(file) == find(primary(16, [6, 5, 4]))

  file = primary(16, [6, 5, 4])
  for i in 0..80 { file.swap(5 * 80 + i, 6 * 80 + i) }
  expect find(file) fails :unusable("NAXIS3")
}

test "a header ends with the block that has its END card" {
  (comments, blocks) = each((29, 1), (30, 2), (65, 2), (66, 3))
  expect find(primary(16, [6, 5, 4], List.filled(comments, "COMMENT END"))).start == blocks * 2880
}

test "units that aren't cubes are passed over, by their sizes" {
  empty = primary(8, [])
  groups = [card("GROUPS", "T"), card("PCOUNT", "5"), card("GCOUNT", "100")]
  (header, size) = each(
    (empty, 0),
    (primary(16, [1440, 1]), 2880),
    (primary(16, [1441, 1]), 2882),
    (primary(-64, [10, 10, 10]), 8000),
    (primary(-32, [10, 10, 10]), 4000),
    (primary(16, [6, 5, 4, 3, 5]), 3600),
    (primary(16, [6, 5, 4, 0]), 0),
    (primary(16, [1 << 62, 1 << 62, 0]), 0),
    (primary(16, [0, 6, 5, 4], groups), 25_000),
    (primary(16, [0, 6, 5, 4], groups[1..]), 0),
    (primary(8, [100], groups), 100),
    (empty + extension("BINTABLE", 8, [10, 200], parameters: 4000), 6000),
    (empty + extension("BINTABLE", 8, [10, 0], parameters: 4000), 4000),
    (empty + extension("IMAGES", 16, [6, 5, 4], parameters: 1, groups: 30), 7260),
    (empty + extension(" IMAGE", 16, [6, 5, 4]), 240),
    (empty + extension("IMAGE", 16, []), 0),
    (empty + header_of(["XTENSION= 'IMAGE'"] + size_cards(32, [1000])), 4000),
  )
  expect_cube_after(header + filler(size))
}

test "data that looks like a cube's header isn't taken for one" {
  expect_cube_after(primary(8, [2880]) + extension("IMAGE", 16, [9, 9, 9]))
}

test "a file that isn't FITS is refused" {
  not_standard = header_of([card("SIMPLE", "F")] + size_cards(16, [6, 5, 4]))
  expect find(each(List<u8>(), filler(100), small_cube(), not_standard)) fails :not_fits
}

test "a file that ends before the cube's counts is refused" {
  file = concat([primary(8, [100]), filler(100), small_cube()])
  for size in 0..file.size {
    refusal: Refusal = match size {
      0..=29 => :not_fits
      2880..=5767 => :no_cube
      else => :cut_short
    }

    expect find(file[..size]) fails e and e == refusal
  }
}

test "a size that can't be used is refused, by its keyword" {
  keyword = each("BITPIX", "NAXIS", "NAXIS1", "NAXIS3", "PCOUNT", "GCOUNT")
  value = each("", "-1", "3.0", "'3'", "3 3", "9223372036854775808")
  cards: List<Text> = ["XTENSION= 'IMAGE'", card(keyword, value)]
  file = primary(8, []) + header_of(cards + size_cards(each(8, 16), [6, 5, 4]))
  expect find(file + small_cube()) fails :unusable(named) and named == keyword
}

expect find(primary(24, [])) fails :unusable("BITPIX")
expect find(primary(8, List.filled(1000, 1))) fails :unusable("NAXIS")
expect find(concat([primary(8, List.filled(999, 1)), filler(1), small_cube()])).ramp_reads == 4

test "a cube that no array could have taken is refused, even if a later one would do" {
  expect find(primary(16, [65_536, 1, 1]) + small_cube()) fails :too_large(65_536, 1)
  expect find(primary(16, [1, 65_536, 1])) fails :too_large(1, 65_536)
  expect find(primary(16, [6, 5, 4]), 4) fails :uneven_channels(6)
}

test "the cube's header has to end within 16 MiB" {
  room = (16 << 20) / 2880 * 2880 - 2 * 2880
  expect_cube_after(primary(8, [room]) + filler(room))
  expect find(concat([primary(8, [room + 1]), filler(room + 1), small_cube()])) fails :no_cube
  expect find(primary(64, [1 << 62, 1 << 62]) + small_cube()) fails :no_cube

  endless = concat([primary(16, [6, 5, 4])[..6 * 80], filler(17 << 20)])
  expect find(endless) fails :no_cube
}
