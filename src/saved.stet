// What it means for a file to hold complete pieces of the original. Only proofs use this.

import ./coder { Coder }
import ./framing { Header, Seal, Written }

// What the packer has between two pieces.
pub spec data Packer { coder: Coder, seal: Seal }

// A piece of the original file, the record that it was saved as, and what the packer had afterward.
pub spec data SavedPiece { original: List<u8>, record: Written, coder: Coder }

pub spec fn SavedPiece.packer(self) -> Packer { Packer { coder: @coder, seal: @record.seal } }

pub spec fn SavedPiece.follows(self, before: Packer) -> Bool {
  @record.kind is not :end
    and @record.follows(before.seal)
    and before.coder.packs(@record.kind, @original, @record.contents, @coder)
}

// A header, and the pieces that were saved after it.
pub spec data Saved { header: Header, pieces: List<SavedPiece> }

pub spec fn Saved.packer_after(self, count: Int) -> Packer {
  if @pieces.get(count - 1) is some(piece) { return piece.packer() }
  Packer { coder: Coder(@header.format, @header.detector), seal: @header.seal }
}

// How many of the first pieces are reads.
pub spec fn Saved.reads_among(self, count: Int) -> Int {
  piece = @pieces.get(count - 1) else return 0
  @reads_among(count - 1) + if piece.record.kind is :verbatim { 0 } else { 1 }
}

pub spec fn Saved.size_after(self, count: Int) -> Int {
  claim result >= 16

  if count <= 0 {
    16
  } else {
    @size_after(count - 1) + (@pieces.get(count - 1)?.record.bytes.size else 0)
  }
}

// Whether the file begins with the header and the pieces. Anything at all may come after them.
pub spec fn Saved.begins(self, file: [u8]) -> Bool {
  file.size >= 16
    and @header.is_written_as(file[..16])
    and every i in 0..@pieces.size { @has_piece(file, i) }
}

pub spec fn Saved.has_piece(self, file: [u8], i: Int) -> Bool {
  0 <= i < @pieces.size
    and @pieces[i].follows(@packer_after(i))
    and @size_after(i) <= file.size
    and @pieces[i].record.bytes.is_prefix_of(file[@size_after(i)..])
}

// Whether the rest of the file is less than a whole record. It may be nothing.
pub spec fn Saved.is_cut(self, file: [u8]) -> Bool {
  end = @size_after(@pieces.size)
  end <= file.size and any next: Written {
    next.follows(@packer_after(@pieces.size).seal)
      and file.size - end < next.bytes.size
      and file[end..].is_prefix_of(next.bytes)
  }
}

// Whether the rest of the file is the record that ends an exposure, with these contents.
pub spec fn Saved.is_ended(self, file: [u8], unfinished: [u8]) -> Bool {
  end = @size_after(@pieces.size)
  end <= file.size and any last: Written {
    last.follows(@packer_after(@pieces.size).seal)
      and last.kind is :end
      and last.contents == unfinished
      and file[end..] == last.bytes
  }
}
