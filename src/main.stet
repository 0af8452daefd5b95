// The rampack command.

import cli
import io
import sockets
import tasks
import ./camera { Camera, Scene }
import ./detector { Detector, Extent }
import ./fits { Cube }
import ./input { Input }
import ./output { Output }
import ./packing { Packing }
import ./plan { Plan }
import ./unpacking { Problem, Unpacking }

// Packs infrared exposures that are read many times as they fill, and restores them exactly. A raw
// file is one read after another, as rows of 16-bit little-endian counts. Any file can be -.
data Options { command: Command }

Options is cli.Cli { command as "COMMAND" }

type Command =
  | pack(raw: cli.FileOrDash, packed: cli.FileOrDash, Shape)  // pack raw or FITS reads as they come
  | unpack(packed: cli.FileOrDash, raw: cli.FileOrDash)       // restore every complete read
  | rays(packed: cli.FileOrDash)                              // list the cosmic rays, as CSV
  | simulate(raw: cli.FileOrDash, Simulation)                 // make up a field of stars

type ReadCount = Int where it >= 1

data Shape {
  width: Extent?,        // pixels in a row, which a raw file needs
  height: Extent?,       // rows in a read, which a raw file needs
  channels: Extent = 1,  // readout channels, as strips of columns
  reads: ReadCount?,     // finish after this many reads of a raw file, and leave out the rest
  fits: Bool,            // pack a FITS file, whose cube's header gives the width and the height
}
  where fits or width is not none, "--width is needed",
    fits or height is not none, "--height is needed",
    not fits or width is none, "--width can't be given with --fits",
    not fits or height is none, "--height can't be given with --fits",
    not fits or reads is none, "--reads can't be given with --fits",
    width is not some(columns) or columns % channels == 0,
    "--width has to be a multiple of --channels"

Shape is cli.Cli {}

// Returns none for a FITS file.
fn Shape.detector(self) -> Detector? {
  Detector { width: try @width, height: try @height, channels: @channels }
}

// The size in bytes of the reads that `--reads` asks for, which can be more than an Int holds.
fn Shape.limit(self) -> i128? { i128(try @reads) * (try @detector()).read_bytes() }

// The same, worked out apart from the code, for claims.
spec fn Shape.asked_bytes(self) -> Int? { (try @reads) * (try @width) * (try @height) * 2 }

data Simulation {
  width: Extent,         // pixels in a row
  height: Extent,        // rows in a read
  channels: Extent = 1,  // readout channels, as strips of columns
  reads: Size = 60,      // how many reads to make
  sky: u16 = 12,         // counts that every pixel gains in a read
  seed: Int = 1,         // chooses the stars and the noise
} where width % channels == 0, "--width has to be a multiple of --channels"

Simulation is cli.Cli {}

const exit_failed = 1
const exit_stopped_early = 3

// Ctrl-C mustn't lose a read that has already arrived, so it takes effect at the next wait for
// input. The file then has no end record, since the input may have had more. But once it has
// all that `--reads` asked for, there's nothing left to stop.
//
// There's no time limit, since any would lose reads to an output that's slow enough.
fn pack_until_stopped(raw: Path?, packed: Path?, shape: Shape) {
  (has_reached_limit, received) =
    sockets.until_signal([:int, :term, :hup], forever, () => pack(raw, packed, shape))

  if received is some(signal) and not has_reached_limit { Signals.exit_with_signal(signal) }
}

// Returns whether it saved as many reads as `--reads` asked for.
fn pack(raw: Path?, packed: Path?, shape: Shape) -> Bool {
  // It only writes the end, or succeeds, once the input has ended, which a changed file never does.
  claim before Packing.finish(_, _) {
    last Input.fill(_, wanted, _) returned buffered and buffered < wanted
  }

  claim if succeeds { Packing.finish returned _ }

  // The end has all the bytes that the pieces left, up to the end of the input. After the last read
  // that was asked for, it has none.
  claim before Packing.finish(so_far, rest) {
    if shape.asked_bytes() is some(asked) and so_far.taken + rest.size >= asked {
      so_far.taken == asked and rest.is_empty()
    } else {
      last io.Reader.fill(reader, _) returned _
        and reader.position() == so_far.taken
        and reader.buffered() == rest
    }
  }

  // It never waits for a byte that comes after the last read that was asked for.
  claim before io.Reader.fill(reader, wanted) {
    if shape.asked_bytes() is some(asked) { reader.position() + wanted <= asked }
  }

  // A FITS file that's refused leaves no output.
  claim before Packing.create(_, _, _) { not shape.fits or find_cube returned _ }

  var input = Input.open(raw, shape.limit())
  plan: Plan = if shape.detector() is some(detector) {
    :raw(detector)
  } else {
    Output.refuse_if_taken(packed)
    :fits(find_cube(edit input, shape.channels))
  }

  var packing =
    tasks.uncanceled(forever, () => Packing.create(packed, plan.format(), plan.detector()))
  loop {
    invariant packing.taken == input.reader.position()
    invariant input.limit == shape.limit()
    invariant is_between_reads(plan, packing.taken)

    at = input.reader.position()
    piece = plan.piece_at(at)
    buffered = input.fill(piece.size, saved: plan.reads_before(at)) catch io.Error(e) {
      // Unlike part of a read, part of what follows the cube can be restored.
      if e.reason is :canceled and piece.kind is :verbatim {
        tasks.uncanceled(forever, () => packing.add(:verbatim, input.buffered()))
      }

      fail e
    }

    if buffered < piece.size { break }
    save_buffered_pieces(edit input, edit packing, plan)

    // Reading a file never waits, so a signal would go unnoticed. The next `fill` acts on it.
    _ = tasks.yield_now()
  }

  if input.is_at_limit() {
    tasks.uncanceled(forever, () => packing.finish([]))
    if raw is not none { warn_if_left_out(input) }
    return true
  }

  proof a_whole_read_is_left(packing.taken, shape.reads else 0, plan.detector().read_bytes())
  packing.finish(input.buffered())
  warn_if_short(plan, input.reader, shape.reads)
  false
}

// Leaves all that it has looked at in the input's buffer.
fn find_cube(edit input: Input, channels: Extent) -> Cube {
  var search = fits.Search(channels)
  loop {
    _ = input.fill(search.wanted(), saved: 0)
    if search.advance(input.reader.buffered()) is some(cube) { return cube }
  }
}

spec fn is_between_reads(plan: Plan, at: Int) -> Bool {
  plan is not :raw(detector) or at % detector.read_bytes() == 0
}

// The limit never falls inside a read.
proof fn a_whole_read_is_left(at: Int, reads: Int, size: Int) {
  require size > 0
  claim if at % size == 0 and at < reads * size { at + size <= reads * size }
}

fn save_buffered_pieces(edit input: Input, edit packing: Packing, plan: Plan) {
  proved require packing.taken == input.reader.position() and is_between_reads(plan, packing.taken)

  // The pieces are the input's bytes in order, cut as the plan says, and none is skipped unsaved.
  claim before Packing.add(so_far, kind, bytes, _) {
    start = so_far.taken - (old input).reader.position()
    piece = plan.piece_at(so_far.taken)
    kind == piece.kind
      and bytes.size == piece.size
      and (old input).reader.buffered().slice(start, start + bytes.size) == bytes
  }

  // A sync is only put off after a request to stop, and never past the last piece.
  claim before Packing.add(_, _, _, syncs) { syncs or last is_asked_to_stop returned true }
  claim if succeeds {
    Packing.add never called or last Packing.add(syncs: true) returned _
  }

  claim if succeeds {
    packing.taken == input.reader.position() and is_between_reads(plan, packing.taken)
  }

  loop {
    invariant packing.taken == input.reader.position() and is_between_reads(plan, packing.taken)
    invariant (old input).reader.buffered().slice(
      input.reader.position() - (old input).reader.position(),
      (old input).reader.buffered().size,
    ) == input.reader.buffered()

    invariant Packing.add never called
      or last Packing.add(syncs: true) returned _
      or input.buffered().size >= plan.piece_at(input.reader.position()).size

    piece = plan.piece_at(input.reader.position())
    if input.buffered().size < piece.size { return }

    // Whoever asked to stop is waiting, and a backlog can be millions of reads.
    next = plan.piece_at(input.reader.position() + piece.size)
    syncs = input.buffered().size < piece.size + next.size or not is_asked_to_stop()
    tasks.uncanceled(forever, () => packing.add(piece.kind, input.buffered()[..piece.size], syncs))
    input.reader.skip(piece.size)
  }
}

fn is_asked_to_stop() -> Bool { tasks.is_canceled() }

fn warn_if_left_out(input: Input) {
  opened = input.opened else return
  taken = input.reader.position()
  if opened.size > taken {
    Log.line(
      "rampack: the reads take {taken} of the file's {opened.size} bytes, and the rest was left out"
    )
  }
}

// The input has ended, and what's in its buffer is less than a piece.
fn warn_if_short(plan: Plan, input: io.Reader, wanted_reads: ReadCount?) {
  reads = plan.reads_before(input.position())
  match plan {
    :raw(detector) => {
      (unfinished, size) = (input.buffered().size, detector.read_bytes())
      if unfinished > 0 {
        Log.line("rampack: the last read has only {unfinished} of {size} bytes, which were kept")
      }

      if wanted_reads is some(wanted) {
        Log.line(
          "rampack: the input ends early, with {reads} of {wanted} reads complete, and every byte was kept"
        )
      }
    }
    :fits(cube) => {
      if reads < cube.reads() {
        Log.line(
          "rampack: the cube ends early, with {reads} of {cube.reads()} reads complete, and every byte was kept"
        )
      }
    }
  }
}

fn unpack(packed: Path?, raw: Path?) {
  var unpacking = Unpacking.open(packed)
  unpacking.restore(Output.create(raw))
}

fn list_rays(packed: Path?) {
  var unpacking = Unpacking.open(packed, lists_rays: true)
  io.write_stdout("read,x,y,step\n")
  loop {
    match unpacking.next() {
      :read(_) => {}
      :verbatim(_) => continue
      :end(_) => return
    }

    var lines = ""
    for ray in unpacking.coder.exposure.rays() {
      lines.add("{unpacking.reads - 1},{ray.x},{ray.y},{ray.step}\n")
    }

    io.write_stdout(lines)
  }
}

fn simulate_exposure(raw: Path?, options: Simulation) {
  output = Output.create(raw)
  detector = Detector { width: options.width, height: options.height, channels: options.channels }
  var camera = Camera(detector, Scene { sky: F64(options.sky) }, options.seed)
  for _ in 0..options.reads { output.add(camera.read()) }
}

fn run(command: Command) {
  match command {
    :pack(raw, packed, shape) => pack_until_stopped(raw.path(), packed.path(), shape)
    :unpack(packed, raw) => unpack(packed.path(), raw.path())
    :rays(packed) => list_rays(packed.path())
    :simulate(raw, options) => simulate_exposure(raw.path(), options)
  }
}

fn main() -> u8 {
  // It only writes to files that it has just created.
  claim never uses files except [
    files.read,
    io.create_new,
    io.sync_parent,
    io.File.add,
    io.File.sync,
  ]

  options = cli.read<Options>("rampack") catch e { return cli.report(e) }
  run(options.command) catch e {
    exit_code: u8 = if e is Problem(:stops_early(_)) { exit_stopped_early } else { exit_failed }
    return io.report(exit_code, "rampack: {e}")
  }

  0
}
