// How `pack` cuts its input into pieces, each of which is saved as one record.

import ./detector { Detector }
import ./fits { Cube }
import ./format { Format }
import ./framing { Kind }

// What follows a cube is saved this much at a time, so memory doesn't grow with it.
const trailer_piece_bytes = 1 << 20

pub type Plan = raw(Detector) | fits(Cube)

pub data Piece { kind: Kind, size: Size } where kind is not :end and size > 0

pub fn Plan.format(self) -> Format {
  if self is :raw(_) { :raw } else { :fits }
}

pub fn Plan.detector(self) -> Detector {
  match self {
    :raw(detector) => detector
    :fits(cube) => cube.detector
  }
}

// The piece that begins at this offset in the input.
pub fn Plan.piece_at(self, at: Size) -> Piece {
  claim if self is :raw(detector) {
    result.kind is :read and result.size == detector.read_bytes()
  }

  // Each read of a cube is a piece, and it starts afresh just if it's the first of its ramp.
  claim every ramp: Size, read: Size {
    if self is :fits(cube)
        and ramp < cube.ramps
        and read < cube.ramp_reads
        and at == cube.start + (ramp * cube.ramp_reads + read) * cube.detector.read_bytes() {
      result.size == cube.detector.read_bytes()
        and if read == 0 { result.kind is :first_read } else { result.kind is :read }
    }
  }

  // Nothing else is taken for counts, and the headers end where the first read begins.
  claim if self is :fits(cube) {
    (result.kind is :verbatim)
        == not (cube.start
          <= at
          < cube.start + cube.ramps * cube.ramp_reads * cube.detector.read_bytes())
      and if at < cube.start { at + result.size == cube.start }
  }

  size = @detector().read_bytes()
  :fits(cube) = self else return Piece { kind: :read, size }
  if at < cube.start { return Piece { kind: :verbatim, size: cube.start - at } }
  read = @reads_before(at)
  if read == cube.reads() { return Piece { kind: :verbatim, size: trailer_piece_bytes } }
  Piece { kind: if read % cube.ramp_reads == 0 { :first_read } else { :read }, size }
}

// How many complete reads there are before this offset in the input.
pub fn Plan.reads_before(self, at: Size) -> Size {
  size = @detector().read_bytes()
  :fits(cube) = self else return at / size
  if at < cube.start { 0 } else { Int(min(i128((at - cube.start) / size), cube.reads())) }
}
