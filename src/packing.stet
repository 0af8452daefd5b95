// Writes a packed file, a piece at a time.

import io
import ./coder { Coder }
import ./detector { Detector }
import ./format { Format }
import ./framing { Header, Kind, Seal, Written }
import ./output { Output }
import ./saved { Packer, Saved, SavedPiece }

// A packed file that's being written.
pub type Packing {
  output: Output,
  coder: Coder,
  seal: Seal,
  pub readonly taken: Size = 0,  // how many of the original's bytes have been saved
}

spec fn Packing.packer(self) -> Packer { Packer { coder: @coder, seal: @seal } }

pub fn Packing.create(path: Path?, format: Format, detector: Detector) -> Packing {
  claim Output.add.calls.size <= 1
  claim if succeeds {
    saved = Saved { header: Header { format, detector, seal: result.seal }, pieces: [] }
    result.packer() == saved.packer_after(0)
      and any Output.add(_, bytes) returned _ { saved.header.is_written_as(bytes) }
  }

  output = Output.create(path)
  if path is some(named) { io.sync_parent(named) }
  (header, seal) = framing.header(format, detector)
  output.add(header)
  Packing { output, coder: Coder(format, detector), seal }
}

// Saves the next piece of the original file. The exposure may end in a crash or a power cut, so
// it's on the disk when this returns, with all before it, unless `syncs` is false.
pub fn Packing.add(edit self, kind: Kind, original: [u8], syncs: Bool = true) {
  require kind is not :end

  // It adds the piece's record and nothing else, and a file is then synced.
  claim Output.add.calls.size <= 1
  claim if succeeds {
    any Output.add(_, bytes) returned _ {
      any piece: SavedPiece {
        piece.original == original
          and piece.record.kind == kind
          and piece.record.bytes == bytes
          and piece.follows((old self).packer())
          and piece.packer() == @packer()
      }
    }
  }

  claim if succeeds { @taken == old @taken + original.size }
  claim if succeeds and syncs and @output.file is not none {
    after io.File.add returned _ { io.File.sync returned _ }
  }

  contents = @coder.pack(kind, original)
  @add_record(kind, contents)
  if syncs { @output.sync() }
  @taken += original.size
  prove every Output.add(_, bytes) returned _ {
    record = Written { kind, contents, seal: @seal, bytes }
    SavedPiece { original, record, coder: @coder }.follows((old self).packer())
  }
}

// `unfinished` is as much as arrived of the last piece.
pub fn Packing.finish(edit self, unfinished: [u8]) {
  @add_record(:end, unfinished)
  @output.sync()
}

fn Packing.add_record(edit self, kind: Kind, contents: [u8]) {
  claim if succeeds { Output.add returned _ }
  claim if succeeds {
    every Output.add(_, bytes) returned _ {
      Written { kind, contents, seal: @seal, bytes }.follows(old @seal)
    }
  }

  (record, seal) = framing.record(kind, contents, @seal)
  @output.add(record)
  @seal = seal
}
