// What it means for a file to hold complete pieces of the original. Only proofs use this.

import ./detector { Detector }
import ./exposure { Exposure }
import ./format { Format }
import ./framing { Header, Seal, Written }

// What the packer has between two pieces.
pub spec data Packer { format: Format, detector: Detector, exposure: Exposure, seal: Seal }

// A piece of the original file, the record that it was saved as, and what the packer had afterward.
// If it's a read, `raw` has its counts.
pub spec data SavedPiece { original: List<u8>, raw: List<u8>, record: Written, exposure: Exposure }

pub spec fn SavedPiece.follows(self, before: Packer) -> Bool {
  @record.follows(before.seal) and @record.kind.is_used_by(before.format) and match @record.kind {
    :read => @is_packed_by(before.exposure, before.format)
    :first_read => @is_packed_by(Exposure(before.detector), before.format)
    :verbatim => @record.contents == @original and @exposure == before.exposure
    :end => false
  }
}

pub spec fn SavedPiece.is_packed_by(self, exposure: Exposure, format: Format) -> Bool {
  format.stores(@raw, @original) and exposure.packs(@raw, @record.contents, @exposure)
}

// A header, and the pieces that were saved after it.
pub spec data Saved { header: Header, pieces: List<SavedPiece> }

pub spec fn Saved.packer_after(self, count: Int) -> Packer {
  (format, detector) = (@header.format, @header.detector)
  if @pieces.get(count - 1) is some(piece) {
    Packer { format, detector, exposure: piece.exposure, seal: piece.record.seal }
  } else {
    Packer { format, detector, exposure: Exposure(detector), seal: @header.seal }
  }
}

// How many of the first pieces are reads.
pub spec fn Saved.reads_among(self, count: Int) -> Int {
  piece = @pieces.get(count - 1) else return 0
  @reads_among(count - 1) + if piece.record.kind is :verbatim { 0 } else { 1 }
}

pub spec fn Saved.size_after(self, count: Int) -> Int {
  claim result >= 16

  if count <= 0 {
    16
  } else {
    @size_after(count - 1) + (@pieces.get(count - 1)?.record.bytes.size else 0)
  }
}

// Whether the file begins with the header and the pieces. Anything at all may come after them.
pub spec fn Saved.begins(self, file: [u8]) -> Bool {
  file.size >= 16
    and @header.is_written_as(file[..16])
    and every i in 0..@pieces.size { @has_piece(file, i) }
}

pub spec fn Saved.has_piece(self, file: [u8], i: Int) -> Bool {
  0 <= i < @pieces.size
    and @pieces[i].follows(@packer_after(i))
    and @size_after(i) <= file.size
    and @pieces[i].record.bytes.is_prefix_of(file[@size_after(i)..])
}

// Whether the rest of the file is less than a whole record. It may be nothing.
pub spec fn Saved.is_cut(self, file: [u8]) -> Bool {
  end = @size_after(@pieces.size)
  end <= file.size and any next: Written {
    next.follows(@packer_after(@pieces.size).seal)
      and file.size - end < next.bytes.size
      and file[end..].is_prefix_of(next.bytes)
  }
}

// Whether the rest of the file is the record that ends an exposure, with these contents.
pub spec fn Saved.is_ended(self, file: [u8], unfinished: [u8]) -> Bool {
  end = @size_after(@pieces.size)
  end <= file.size and any last: Written {
    last.follows(@packer_after(@pieces.size).seal)
      and last.kind is :end
      and last.contents == unfinished
      and file[end..] == last.bytes
  }
}
