// The shape of the camera's array. A raw read is its rows from top to bottom, with each count as
// two little-endian bytes.

pub const count_bytes = 2

// A packed file has 16 bits for each of these.
pub type Extent = Int where 1 <= it <= 65_535

// The channels are strips of adjacent columns.
pub data Detector { width: Extent, height: Extent, channels: Extent } where width % channels == 0

// Returns none unless each number is in range, and the channels can all have the same width.
pub fn Detector.checked(width: Int, height: Int, channels: Int) -> Detector? {
  columns = try Extent.of(width)
  strips = try Extent.of(channels)
  if columns % strips != 0 { return none }
  Detector { width: columns, height: try Extent.of(height), channels: strips }
}

pub fn Detector.channel_width(self) -> Size { @width / @channels }
pub fn Detector.pixels(self) -> Size { @width * @height }
pub fn Detector.read_bytes(self) -> Size { @pixels() * count_bytes }

// Where row y begins in a raw read.
pub fn Detector.row_start(self, y: Size) -> Size {
  require y <= @height

  y * @width * count_bytes
}

// The count in column x of row y of a raw read.
pub spec fn Detector.count_at(self, raw: [u8], x: Int, y: Int) -> Int {
  at = 2 * (y * @width + x)
  Int(raw.get(at) else 0) + 256 * Int(raw.get(at + 1) else 0)
}

expect Detector.checked(2048, 1024, 32) is some(array) and array.channel_width() == 64
expect Detector.checked(10, 10, 4) is none
expect Detector.checked(10, 10, 0) is none and Detector.checked(10, 65_536, 1) is none
