// How `pack` cuts its input into pieces, each of which is saved as one record.

import ./detector { Detector }
import ./fits { Cube }
import ./format { Format }
import ./framing { Kind }

// What follows a cube is saved this much at a time, so memory doesn't grow with it.
const trailer_piece_bytes = 1 << 20

pub type Plan = raw(Detector) | fits(Cube)

pub data Piece { kind: Kind, size: Size } where kind is not :end and size > 0

pub fn Plan.format(self) -> Format {
  if self is :raw(_) { :raw } else { :fits }
}

pub fn Plan.detector(self) -> Detector {
  match self {
    :raw(detector) => detector
    :fits(cube) => cube.detector
  }
}

// The piece that begins at this offset in the input.
pub fn Plan.piece_at(self, at: Size) -> Piece {
  size = @detector().read_bytes()
  :fits(cube) = self else return Piece { kind: :read, size }
  if at < cube.start { return Piece { kind: :verbatim, size: cube.start - at } }
  read = @reads_before(at)
  if read == cube.reads() { return Piece { kind: :verbatim, size: trailer_piece_bytes } }
  Piece { kind: if read % cube.ramp_reads == 0 { :first_read } else { :read }, size }
}

// How many complete reads there are before this offset in the input.
pub fn Plan.reads_before(self, at: Size) -> Size {
  size = @detector().read_bytes()
  :fits(cube) = self else return at / size
  if at < cube.start { 0 } else { Int(min(i128((at - cube.start) / size), cube.reads())) }
}
