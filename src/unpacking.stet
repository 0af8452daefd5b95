// Reads a packed file, a piece at a time.

import io
import system
import ./coder { Coder }
import ./framing { Seal, Written }
import ./output { Output }
import ./saved { Saved }

// Why a packed file couldn't be read to its end. The numbers count the reads that were good.
pub type Problem = stops_early(Size) | damaged(Size) | foreign | other_version(u16)

Problem is Shown {
  fn text(self) -> LogLine {
    match self {
      :stops_early(reads) => "the file stops early, after {reads} complete {noun(reads)}"
      :damaged(reads) => "the file is damaged, after {reads} good {noun(reads)}"
      :foreign => "this isn't a packed exposure"
      :other_version(version) => "the file is in version {version} of the format, which is unknown"
    }
  }
}

fn noun(reads: Size) -> Literal {
  if reads == 1 { "read" } else { "reads" }
}

pub type Unpacking {
  input: io.Reader,
  pub readonly coder: Coder,
  seal: Seal,
  pieces: Size = 0,
  pub readonly reads: Size = 0,
}

// Whether it has unpacked as many of the saved pieces as it has counted.
spec fn Unpacking.is_within(self, saved: Saved) -> Bool {
  packer = saved.packer_after(@pieces)
  @pieces <= saved.pieces.size
    and @reads == saved.reads_among(@pieces)
    and @input.end == system.no_limit
    and @input.position() == saved.size_after(@pieces)
    and @seal == packer.seal
    and packer.coder.is_in_step_with(@coder)
}

pub fn Unpacking.open(path: Path?, lists_rays: Bool = false) -> Unpacking {
  Unpacking.start(io.reader_or_stdin(path), lists_rays)
}

fn Unpacking.start(take reader: io.Reader, lists_rays: Bool) -> Unpacking {
  proved require reader.position() == 0 and reader.end == system.no_limit
  claim never uses files except [files.read]
  claim every file: List<u8>, saved: Saved {
    if io.holds(reader.name, file) and saved.begins(file) {
      fails io.Error
        or (succeeds
          and result.input.name == reader.name
          and result.pieces == 0
          and result.is_within(saved))
    }
  }

  var input = reader
  _ = input.fill(framing.header_bytes)
  header = framing.parse_header(input.buffered()) catch problem {
    fail match problem {
      :cut_short => Problem.stops_early(0)
      :damaged => Problem.damaged(0)
      :foreign => Problem.foreign
      :other_version(version) => Problem.other_version(version)
    }
  }

  input.skip(framing.header_bytes)
  proof coder.coders_start_in_step(header.format, header.detector, lists_rays)
  Unpacking { input, coder: Coder(header.format, header.detector, lists_rays), seal: header.seal }
}

// Whether this record is the next thing in the file.
spec fn Unpacking.has_next(self, file: [u8], written: Written) -> Bool {
  @input.end == system.no_limit
    and @input.position() <= file.size
    and written.follows(@seal)
    and written.bytes.is_prefix_of(file[@input.position()..])
}

// A piece of the original file. `end` has as much as there was of the last one, and may be empty.
pub type Unpacked = read(List<u8>) | verbatim(List<u8>) | end(List<u8>)

spec fn Unpacked.bytes(self) -> [u8] {
  match self {
    :read(bytes) | :verbatim(bytes) | :end(bytes) => bytes
  }
}

pub fn Unpacking.next(edit self) -> Unpacked {
  claim never uses files except [files.read]
  claim @input.name == old @input.name

  // Whatever the input is, a read is only given if the coder accepted it as one.
  claim if succeeds and result is :read(bytes) {
    any Coder.unpack(_, kind, _) returned accepted { kind is not :verbatim and accepted == bytes }
  }

  // A file only passes for whole if all that's left of it is a well-sealed end record.
  claim every file: List<u8> {
    if succeeds
        and result is :end(_)
        and io.holds(@input.name, file)
        and old @input.end == system.no_limit {
      any last: Written {
        last.kind is :end
          and (old self).has_next(file, last)
          and (old @input).position() + last.bytes.size == file.size
      }
    }
  }

  // The next saved piece is restored. After the last of them, a cut or the end is seen for what it
  // is.
  claim every file: List<u8>, saved: Saved {
    if io.holds(@input.name, file) and saved.begins(file) and (old self).is_within(saved) {
      fails io.Error
        or if saved.pieces.get(old @pieces) is some(piece) {
          succeeds
            and result is not :end(_)
            and (result is :read(_)) == (piece.record.kind is not :verbatim)
            and result.bytes() == piece.original
            and @pieces == old @pieces + 1
            and @is_within(saved)
        } else {
          (not saved.is_cut(file) or (fails Problem(:stops_early(reads)) and reads == old @reads))
            and every unfinished: List<u8> {
              if saved.is_ended(file, unfinished) {
                succeeds and result is :end(bytes) and bytes == unfinished
              }
            }
        }
    }
  }

  prove every file: List<u8>, saved: Saved {
    if saved.begins(file) and @is_within(saved) and saved.pieces.get(@pieces) is some(piece) {
      @has_next(file, piece.record)
    }
  }

  var wanted = 1
  loop {
    invariant @input.name == old @input.name and @input.end == old @input.end
    invariant @input.position() == (old @input).position()
    invariant @seal == old @seal and @reads == old @reads and @coder == old @coder
    invariant every file: List<u8>, written: Written {
      if io.holds(@input.name, file) and (old self).has_next(file, written) {
        wanted <= written.bytes.size
      }
    }

    if @input.fill(wanted) < wanted { fail Problem.stops_early(@reads) }
    match framing.parse_record(@input.buffered(), @seal) {
      :needs(size) => wanted = size
      :damaged => fail Problem.damaged(@reads)
      :whole(record) => {
        @seal = record.seal
        size = record.size()
        if record.kind is :end {
          unfinished = copy record.contents
          if @input.fill(size + 1) > size { fail Problem.damaged(@reads) }

          return :end(unfinished)
        }

        kind = record.kind
        spec before = @coder
        unpacked = @coder.unpack(kind, record.contents)
        prove every file: List<u8>, saved: Saved {
          if io.holds(@input.name, file)
              and saved.begins(file)
              and (old self).is_within(saved)
              and saved.pieces.get(@pieces) is some(piece) {
            kind == piece.record.kind
              and unpacked == piece.original
              and piece.coder.is_in_step_with(@coder)
          }
        } by {
          if saved.pieces.get(@pieces) is some(piece) {
            prove piece.follows(saved.packer_after(@pieces))
            prove kind == piece.record.kind and record.contents == piece.record.contents
            coder.piece_is_restored(
              saved.packer_after(@pieces).coder,
              piece.original,
              piece.coder,
              before,
              kind,
              record.contents,
              unpacked,
              @coder,
            )
          }
        }

        original = unpacked else fail Problem.damaged(@reads)
        @input.skip(size)
        @pieces += 1
        if kind is :verbatim { return :verbatim(original) }
        @reads += 1
        return :read(original)
      }
    }
  }
}

// Writes every piece to the output, and then any unfinished one.
pub fn Unpacking.restore(edit self, output: Output) {
  // Even from a damaged file, it only writes what `next` just gave, and only succeeds at the end.
  claim before Output.add(_, bytes) {
    last Unpacking.next returned unpacked and unpacked.bytes() == bytes
  }

  claim if succeeds { last Unpacking.next returned :end(_) }

  // Whatever comes after a file's complete pieces, those are written first, in order and exactly.
  claim before Output.add(_, bytes) {
    every file: List<u8>, saved: Saved {
      if (old self).is_at_start_of(file, saved)
          and saved.pieces.get(Output.add.calls.size) is some(piece) {
        bytes == piece.original
      }
    }
  }

  // None is left out, unless reading or writing fails. A file that's cut gives nothing more, and is
  // reported. One that's whole gives its unfinished piece, and succeeds.
  claim every file: List<u8>, saved: Saved {
    count = saved.pieces.size
    if (old self).is_at_start_of(file, saved) and not fails io.Error {
      Output.add.calls.size >= count
        and (not saved.is_cut(file)
          or (Output.add.calls.size == count
            and fails Problem(:stops_early(reads))
            and reads == saved.reads_among(count)))
        and every unfinished: List<u8> {
          if saved.is_ended(file, unfinished) {
            succeeds
              and Output.add.calls.size == count + 1
              and last Output.add(_, bytes) returned _
              and bytes == unfinished
          }
        }
    }
  }

  loop {
    invariant @input.name == old @input.name
    invariant every file: List<u8>, saved: Saved {
      if (old self).is_at_start_of(file, saved) {
        (@is_within(saved) and Output.add.calls.size == @pieces)
          or (Output.add.calls.size > saved.pieces.size
            and not saved.is_cut(file)
            and every unfinished: List<u8> { not saved.is_ended(file, unfinished) })
      }
    }

    match @next() {
      :read(bytes) | :verbatim(bytes) => output.add(bytes)
      :end(unfinished) => return output.add(unfinished)
    }
  }
}

spec fn Unpacking.is_at_start_of(self, file: [u8], saved: Saved) -> Bool {
  io.holds(@input.name, file) and saved.begins(file) and @pieces == 0 and @is_within(saved)
}
