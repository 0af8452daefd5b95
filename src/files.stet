// Streams an exposure to and from files and pipes, a read at a time.

import io
import ./detector { Detector }
import ./exposure { Exposure }
import ./framing { HeaderProblem, Kind, Seal }

// Standard output, or a new file.
pub type Output { file: io.File? }

pub fn Output.create(path: Path?) -> Output {
  Output { file: if path is some(named) { io.create_new(named, none) } else { none } }
}

pub fn Output.add(self, bytes: [u8]) {
  if @file is some(file) { file.add(bytes) } else { io.write_stdout(bytes) }
}

fn Output.sync(self) {
  if @file is some(file) { file.sync() }
}

// Each read is on the disk by the time that `add_read` returns, since the exposure may end in a
// crash or a power cut.
pub type Packing { output: Output, exposure: Exposure, seal: Seal }

pub fn Packing.create(path: Path?, detector: Detector) -> Packing {
  output = Output.create(path)
  if path is some(named) { io.sync_parent(named) }
  (header, seal) = framing.header(detector)
  output.add(header)
  Packing { output, exposure: Exposure(detector), seal }
}

pub fn Packing.add_read(edit self, raw: [u8]) { @add_record(:read, @exposure.pack(raw)) }

// `unfinished` is as much as arrived of a read that was interrupted.
pub fn Packing.finish(edit self, unfinished: [u8]) { @add_record(:end, unfinished) }

fn Packing.add_record(edit self, kind: Kind, contents: [u8]) {
  (record, seal) = framing.record(kind, contents, @seal)
  @output.add(record)
  @output.sync()
  @seal = seal
}

// Why a packed file couldn't be read to its end. The numbers count the reads that were good.
pub type Problem = stops_early(Size) | damaged(Size) | foreign | other_version(u16)

Problem is Shown {
  fn text(self) -> LogLine {
    match self {
      :stops_early(reads) => "the file stops early, after {reads} complete {noun(reads)}"
      :damaged(reads) => "the file is damaged, after {reads} good {noun(reads)}"
      :foreign => "this isn't a packed exposure"
      :other_version(version) => "the file is in version {version} of the format, which is unknown"
    }
  }
}

fn noun(reads: Size) -> Literal {
  if reads == 1 { "read" } else { "reads" }
}

pub type Unpacking {
  input: io.Reader,
  pub readonly exposure: Exposure,
  seal: Seal,
  pub readonly reads: Size = 0,
}

pub fn Unpacking.open(path: Path?, lists_rays: Bool = false) -> Unpacking {
  var input = io.reader_or_stdin(path)
  _ = input.fill(framing.header_bytes)
  header = framing.parse_header(input.buffered()) catch problem {
    fail match problem {
      :cut_short => Problem.stops_early(0)
      :damaged => Problem.damaged(0)
      :foreign => Problem.foreign
      :other_version(version) => Problem.other_version(version)
    }
  }

  input.skip(framing.header_bytes)
  Unpacking {
    input,
    exposure: Exposure(header.detector, lists_rays: lists_rays),
    seal: header.seal,
  }
}

// `end` has the raw bytes of an unfinished read, and is usually empty.
pub type Unpacked = read(List<u8>) | end(List<u8>)

pub fn Unpacking.next(edit self) -> Unpacked {
  loop {
    match framing.parse_record(@input.buffered(), @seal) {
      :needs(size) => if @input.fill(size) < size { fail Problem.stops_early(@reads) }
      :damaged => fail Problem.damaged(@reads)
      :whole(record) => {
        @seal = record.seal
        size = record.size()
        if record.kind is :end {
          unfinished = copy record.contents
          if @input.fill(size + 1) > size { fail Problem.damaged(@reads) }
          return :end(unfinished)
        }

        raw = @exposure.unpack(record.contents) else fail Problem.damaged(@reads)
        @input.skip(size)
        @reads += 1
        return :read(raw)
      }
    }
  }
}
