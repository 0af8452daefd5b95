// The input of `pack`, and whether another program has changed it meanwhile.

import io

// `opened` is how a regular file was at the start, and is none for a pipe or a device.
pub type RawInput { pub reader: io.Reader, file: io.File?, opened: io.Stat? }

// This leads to the very file that standard input reads, even once it's renamed or deleted.
const stdin_path: Path = "/dev/stdin"

pub fn RawInput.open(path: Path?) -> RawInput {
  // `open_stdin` is the last resort. It misses a file that's partly read or writable, and it uses
  // up the input, which would leave nothing for the next try if the output is refused.
  file: io.File? = if path is some(named) {
    io.open(named)
  } else if io.stat(stdin_path) is none {
    io.open_stdin()
  } else {
    none
  }

  stat = stat_input(file)
  reader = if file is some(open) { open.reader() } else { io.stdin() }

  // A folder opens, and would only fail at its first read, after the output has been created.
  if stat?.kind == :folder { fail io.Error { path: reader.name, reason: :is_folder } }
  RawInput { reader, file, opened: if stat?.kind == :file { stat } else { none } }
}

fn stat_input(file: io.File?) -> io.Stat? {
  if file is some(open) { open.stat() } else { io.stat(stdin_path) }
}

pub fn RawInput.is_regular_file(self) -> Bool { @opened is not none }

// Buffers a read, and returns how many bytes are buffered. Less than a read is the end of the
// input, and a file that has changed fails in place of ending. The reads that the reader has
// skipped count as saved.
pub fn RawInput.fill(edit self, read_bytes: Size) -> Int {
  require read_bytes > 0

  // A regular file only ends if, after its last bytes were read, it was seen to be as it was.
  claim @opened == old @opened
  claim if succeeds and result < read_bytes and @opened is some(opened) {
    after io.Reader.fill returned _ { was_seen_as(opened) }
  }

  saved = @reader.position() / read_bytes
  buffered = @reader.fill(read_bytes) catch e {
    @fail_if_changed(saved)
    fail e
  }

  // The reader takes a partly read or writable standard input for a stream, and would follow it
  // past its size at the start. So that's looked at each time.
  if buffered < read_bytes or @reader.size() is none { @fail_if_changed(saved) }
  buffered
}

spec fn was_seen_as(opened: io.Stat) -> Bool {
  (any io.File.stat(_) returned now { now.size == opened.size and now.modified == opened.modified })
    or any io.stat(_) returned some(now) {
      now.size == opened.size and now.modified == opened.modified
    }
}

fn RawInput.fail_if_changed(self, saved: Int) {
  opened = @opened else return
  now = stat_input(@file)
  if now?.size != opened.size or now?.modified != opened.modified { fail RawChanged { saved } }
}

pub type RawChanged { saved: Int }

RawChanged is Shown {
  fn text(self) -> LogLine {
    reads_were: Literal = if @saved == 1 { "read was" } else { "reads were" }
    "the raw file changed while it was being packed, and {@saved} {reads_were} saved"
  }
}
