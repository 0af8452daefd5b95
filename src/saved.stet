// What it means for a file to hold complete reads. Only proofs use this.

import ./exposure { Exposure }
import ./framing { Header, Seal, Written }

// What the packer has between two reads.
pub spec data Packer { exposure: Exposure, seal: Seal }

// A raw read, the record that it was saved as, and what the packer had afterward.
pub spec data SavedRead { raw: List<u8>, record: Written, exposure: Exposure }

pub spec fn SavedRead.packer(self) -> Packer { Packer { exposure: @exposure, seal: @record.seal } }

pub spec fn SavedRead.follows(self, before: Packer) -> Bool {
  @record.kind is :read
    and @record.follows(before.seal)
    and before.exposure.packs(@raw, @record.contents, @exposure)
}

// A header, and the reads that were saved after it.
pub spec data Saved { header: Header, reads: List<SavedRead> }

pub spec fn Saved.packer_after(self, count: Int) -> Packer {
  if @reads.get(count - 1) is some(read) { return read.packer() }
  Packer { exposure: Exposure(@header.detector), seal: @header.seal }
}

pub spec fn Saved.size_after(self, count: Int) -> Int {
  claim result >= 16

  if count <= 0 {
    16
  } else {
    @size_after(count - 1) + (@reads.get(count - 1)?.record.bytes.size else 0)
  }
}

// Whether the file begins with the header and the reads. Anything at all may come after them.
pub spec fn Saved.begins(self, file: [u8]) -> Bool {
  file.size >= 16
    and @header.is_written_as(file[..16])
    and every i in 0..@reads.size { @has_read(file, i) }
}

pub spec fn Saved.has_read(self, file: [u8], i: Int) -> Bool {
  0 <= i < @reads.size
    and @reads[i].follows(@packer_after(i))
    and @size_after(i) <= file.size
    and @reads[i].record.bytes.is_prefix_of(file[@size_after(i)..])
}

// Whether the rest of the file is less than a whole record. It may be nothing.
pub spec fn Saved.is_cut(self, file: [u8]) -> Bool {
  end = @size_after(@reads.size)
  end <= file.size and any next: Written {
    next.follows(@packer_after(@reads.size).seal)
      and file.size - end < next.bytes.size
      and file[end..].is_prefix_of(next.bytes)
  }
}

// Whether the rest of the file is the record that ends an exposure, with these contents.
pub spec fn Saved.is_ended(self, file: [u8], unfinished: [u8]) -> Bool {
  end = @size_after(@reads.size)
  end <= file.size and any last: Written {
    last.follows(@packer_after(@reads.size).seal)
      and last.kind is :end
      and last.contents == unfinished
      and file[end..] == last.bytes
  }
}
