// Finds the cube in a FITS file. The file is a series of units, and each is a header of 80-byte
// cards and then its data. Both are padded to whole blocks.

must not panic

import ./detector { Detector, Extent }

const card_bytes = 80
const block_bytes = 2880
const max_axes = 999

// Nothing is written until the cube is found, so all that comes before it is held in memory.
const max_front_bytes = 16 << 20
pub type Offset = Int where 0 <= it <= max_front_bytes

pub type Count = Int where it > 0

// The counts begin at the offset `start`.
pub data Cube { start: Offset, detector: Detector, ramp_reads: Count, ramps: Count }

pub fn Cube.reads(self) -> i128 { i128(@ramp_reads) * @ramps }

pub type Refusal =
  | not_fits
  | cut_short
  | unusable(keyword: Text)
  | no_cube
  | too_large(width: Int, height: Int)
  | uneven_channels(width: Int)

Refusal is Shown {
  fn text(self) -> LogLine {
    match self {
      :not_fits => "this isn't a FITS file"
      :cut_short => "a FITS header is cut short, before any cube's counts"
      :unusable(keyword) => "a FITS header has no usable {keyword}, so the cube can't be found"
      :no_cube => "there's no 16-bit cube whose header ends within the first 16 MiB"
      :too_large(width, height) => "the cube is {width} by {height}, and neither may be over 65535"
      :uneven_channels(width) => "the cube's width, {width}, isn't a multiple of --channels"
    }
  }
}

// `unit` is where the latest header begins. Its END card isn't before `block`.
pub type Search { channels: Extent, unit: Offset = 0, block: Offset = 0 } where unit <= block

pub fn Search.new(channels: Extent) -> Search { Search { channels } }

// How much of the file it needs, to get any further.
pub fn Search.wanted(self) -> Int { @block + block_bytes }

// Looks at one more block of a header. `front` is the file from its first byte, and is only shorter
// than was wanted if that's all there is. Returns none if the search has to go on.
pub fn Search.advance(edit self, front: [u8]) -> Cube? fails Refusal {
  if @block == 0 and not is_primary_header(front) { fail :not_fits }
  if @block == @unit and @unit > 0 and not is_extension_at(front, @unit) { fail :no_cube }
  end = @wanted()
  block = front.slice(@block, end) else fail :cut_short
  if not block.chunks(card_bytes).any(is_end) {
    @block = block_within_limit(end)
    return none
  }

  unit = Unit.parse(front[@unit..end], is_primary: @unit == 0)
  if unit.is_cube() {
    return unit.cube(Offset.of(end) else fail :no_cube, @channels)
  }

  data_bytes = Offset.of(unit.data_bytes()) else fail :no_cube
  next = block_within_limit(end + data_bytes.round_up(block_bytes))
  self = Search { channels: @channels, unit: next, block: next }
  none
}

// There's no point in waiting for a block that would end past the limit.
fn block_within_limit(at: Size) -> Offset fails Refusal {
  if at > max_front_bytes - block_bytes { fail :no_cube }
  at
}

fn is_primary_header(front: [u8]) -> Bool {
  value_of("SIMPLE", front.first_items(card_bytes)) == "T"
}

fn is_extension_at(front: [u8], at: Offset) -> Bool { front.slice(at, at + 8) == "XTENSION" }

fn is_end(card: [u8]) -> Bool { card.starts_with("END     ") }

// The value on the first card with this keyword, without any comment.
fn value_of(keyword: Str, header: [u8]) -> [u8]? {
  prefix = "{keyword.pad_end(8)}= "
  for card in header.chunks(card_bytes) {
    if is_end(card) { break }
    if card.strip_prefix(prefix) is some(rest) { return rest.cut('/').0.trim() }
  }

  none
}

fn number_of(keyword: Str, header: [u8], if_missing: Int? = none) -> Int fails Refusal {
  number = if value_of(keyword, header) is some(value) { value.to_int() } else { if_missing }
  number else fail :unusable(keyword)
}

fn length_of(keyword: Str, header: [u8], if_missing: Int? = none) -> Length fails Refusal {
  Length.of(number_of(keyword, header, if_missing)) else fail :unusable(keyword)
}

type Length = Int where it >= 0

// What a header says of its unit's data. Each of its groups has some parameters and an array.
data Unit {
  is_image: Bool,
  bitpix: Int where -64 <= it <= 64,
  axes: List<Length>,
  parameters: Length = 0,
  groups: Length = 1,
}

fn Unit.parse(header: [u8], is_primary: Bool) -> Unit fails Refusal {
  bitpix = number_of("BITPIX", header)
  if bitpix is not (8 | 16 | 32 | 64 | -32 | -64) { fail :unusable("BITPIX") }
  axis_count = length_of("NAXIS", header)
  if axis_count > max_axes { fail :unusable("NAXIS") }
  var axes = List<Length>()
  for axis in 1..=axis_count { axes.push(length_of("NAXIS{axis}", header)) }

  // A primary unit can have "random groups", which a first axis of length 0 is only a sign of.
  if is_primary {
    if axes.first() != 0 or value_of("GROUPS", header) != "T" {
      return Unit { is_image: true, bitpix, axes }
    }

    _ = axes.remove(0)
  }

  extension = value_of("XTENSION", header)?.strip_suffix("'")?.trim_end()
  Unit {
    is_image: not is_primary and extension == "'IMAGE",
    bitpix,
    axes,
    parameters: length_of("PCOUNT", header, if_missing: 0),
    groups: length_of("GCOUNT", header, if_missing: 1),
  }
}

// This leaves out the padding. A size that saturates is far past the limit either way.
fn Unit.data_bytes(self) -> Int {
  if @axes.is_empty() { return 0 }
  var values = 1
  for length in @axes { values = values.saturating_mul(length) }
  values.saturating_add(@parameters).saturating_mul(@groups).saturating_mul(@bitpix.abs() / 8)
}

fn Unit.is_cube(self) -> Bool {
  @is_image and @bitpix == 16 and 3 <= @axes.size <= 4 and not @axes.has(0)
}

fn Unit.cube(self, start: Offset, channels: Extent) -> Cube fails Refusal {
  proved require @is_cube()

  (width, height) = (@axes[0], @axes[1])
  if Extent.of(max(width, height)) is none { fail :too_large(width, height) }
  detector = Detector.checked(width, height, channels) else fail :uneven_channels(width)
  Cube { start, detector, ramp_reads: @axes[2], ramps: @axes.get(3) else 1 }
}
