// The input of `pack`, raw or FITS, and whether it has been changed or told to stop meanwhile.

import io
import tasks

// After a request to stop, a pipe is read for this long, or this far. That's more than a pipe
// holds, and yet a camera that carries on can't keep the packer going.
const backlog_wait = 500ms
const max_backlog_bytes = 16 << 20

// `opened` is how a regular file was at the start, and is none for a pipe or a device. The
// input ends after `limit` bytes, whatever follows them.
pub type Input {
  pub reader: io.Reader,
  file: io.File?,
  pub readonly opened: io.Stat?,
  pub readonly limit: i128?,
  is_stopped: Bool = false,
}

// This leads to the very file that standard input reads, even once it's renamed or deleted.
const stdin_path: Path = "/dev/stdin"

pub fn Input.open(path: Path?, limit: i128? = none) -> Input {
  // `open_stdin` is the last resort. It misses a file that's partly read or writable, and it uses
  // up the input, which would leave nothing for the next try if the output is refused.
  file: io.File? = if path is some(named) {
    io.open(named)
  } else if io.stat(stdin_path) is none {
    io.open_stdin()
  } else {
    none
  }

  stat = stat_input(file)
  reader = if file is some(open) { open.reader() } else { io.stdin() }

  // A folder opens, and would only fail at its first read, after the output has been created.
  if stat?.kind == :folder { fail io.Error { path: reader.name, reason: :is_folder } }
  Input { reader, file, opened: if stat?.kind == :file { stat } else { none }, limit }
}

fn stat_input(file: io.File?) -> io.Stat? {
  if file is some(open) { open.stat() } else { io.stat(stdin_path) }
}

pub fn Input.is_at_limit(self) -> Bool { @limit is some(limit) and @reader.position() == limit }

// How many of the next `count` bytes come before the limit.
fn Input.within_limit(self, count: Size) -> Size {
  limit = @limit else return count
  Int(min(i128(count), limit - @reader.position()))
}

// The reader may have read past the limit, and this leaves that out.
pub fn Input.buffered(self) -> [u8] { @reader.buffered()[..@within_limit(@reader.buffered().size)] }

// Buffers the bytes that are wanted, and returns how many are buffered. Fewer is the end of the
// input. A file that has changed fails in place of ending, and its message counts the `saved`
// reads. Once the task is canceled, this gives what had already arrived, and then fails with
// `canceled`, unless it has reached the limit.
pub fn Input.fill(edit self, wanted: Size, saved: Int) -> Int {
  // A regular file only ends if, after its last bytes were read, it was seen to be as it was.
  claim @opened == old @opened and @limit == old @limit
  claim if succeeds and result < wanted and @opened is some(opened) {
    was_seen_as(opened) and after io.Reader.fill returned _ { was_seen_as(opened) }
  }

  // With nothing left to read, a request to stop has nothing to cut short.
  if @is_at_limit() {
    tasks.uncanceled(forever, () => @fail_if_changed(saved))
    return 0
  }

  if @is_stopped { return @fill_from_backlog(wanted) }
  _ = @reader.fill(@within_limit(wanted)) catch e {
    @fail_if_changed(saved)
    if e.reason is not :canceled { fail e }
    @stop()
    return @fill_from_backlog(wanted)
  }

  buffered = @buffered().size

  // The reader takes a partly read or writable standard input for a stream, and would follow it
  // past its size at the start. So that's looked at each time.
  if buffered < wanted or @reader.size() is none { @fail_if_changed(saved) }
  buffered
}

// What's waiting in a pipe would be lost when the packer stops. The rest of a file wouldn't.
fn Input.stop(edit self) {
  @is_stopped = true
  if @opened is not none { return }
  wanted = @within_limit(@reader.buffered().size + max_backlog_bytes)

  // This usually runs out of time. However it ends, what it got is worth saving.
  _ = tasks.uncanceled(backlog_wait, () => @reader.fill(wanted)) catch io.Error { .. } {}
}

// Running out isn't the end of the input, since the camera may have had more.
fn Input.fill_from_backlog(self, wanted: Size) -> Int {
  buffered = @buffered().size
  if buffered < wanted { fail io.Error { path: @reader.name, reason: :canceled } }
  buffered
}

spec fn was_seen_as(opened: io.Stat) -> Bool {
  (any io.File.stat(_) returned now { now.size == opened.size and now.modified == opened.modified })
    or any io.stat(_) returned some(now) {
      now.size == opened.size and now.modified == opened.modified
    }
}

fn Input.fail_if_changed(self, saved: Int) {
  opened = @opened else return
  now = stat_input(@file)
  if now?.size != opened.size or now?.modified != opened.modified { fail InputChanged { saved } }
}

pub type InputChanged { saved: Int }

InputChanged is Shown {
  fn text(self) -> LogLine {
    reads_were: Literal = if @saved == 1 { "read was" } else { "reads were" }
    "the raw file changed while it was being packed, and {@saved} {reads_were} saved"
  }
}
