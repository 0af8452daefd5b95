// The rampack command.

import cli
import io
import sockets
import tasks
import ./camera { Camera, Scene }
import ./detector { Detector, Extent }
import ./files { Output, Packing, Problem, Unpacking }
import ./raw_input { RawInput }

// Packs infrared exposures that are read many times as they fill, and restores them exactly. A raw
// file is one read after another, as rows of 16-bit little-endian counts. Any file can be -.
data Options { command: Command }

Options is cli.Cli { command as "COMMAND" }

type Command =
  | pack(raw: cli.FileOrDash, packed: cli.FileOrDash, Shape)  // pack raw reads as they arrive
  | unpack(packed: cli.FileOrDash, raw: cli.FileOrDash)       // restore every complete read
  | rays(packed: cli.FileOrDash)                              // list the cosmic rays, as CSV
  | simulate(raw: cli.FileOrDash, Simulation)                 // make up a field of stars

data Shape {
  width: Extent,         // pixels in a row
  height: Extent,        // rows in a read
  channels: Extent = 1,  // readout channels, as strips of columns
} where width % channels == 0, "--width has to be a multiple of --channels"

Shape is cli.Cli {}

data Simulation {
  width: Extent,         // pixels in a row
  height: Extent,        // rows in a read
  channels: Extent = 1,  // readout channels, as strips of columns
  reads: Size = 60,      // how many reads to make
  sky: u16 = 12,         // counts that every pixel gains in a read
  seed: Int = 1,         // chooses the stars and the noise
} where width % channels == 0, "--width has to be a multiple of --channels"

Simulation is cli.Cli {}

const exit_failed = 1
const exit_stopped_early = 3

// How long a request to stop may be put off, in case the output is stuck.
const stop_grace = 60s

// Ctrl-C mustn't lose a read that has already arrived, so it takes effect at the next wait for
// input. The file then has no end record, since the input may have had more.
fn pack_until_stopped(raw: Path?, packed: Path?, shape: Shape) {
  (_, received) =
    sockets.until_signal([:int, :term, :hup], stop_grace, () => pack(raw, packed, shape))

  if received is some(signal) { Signals.exit_with_signal(signal) }
}

fn pack(raw: Path?, packed: Path?, shape: Shape) {
  // It only writes the end, or succeeds, once the input has ended, which a changed file never does.
  claim before Packing.finish(_, _) {
    last RawInput.fill(_, wanted, _) returned buffered and buffered < wanted
  }

  claim if succeeds { Packing.finish returned _ }

  detector = Detector { width: shape.width, height: shape.height, channels: shape.channels }
  size = detector.read_bytes()
  var input = RawInput.open(raw)
  var packing = tasks.uncanceled(forever, () => Packing.create(packed, :raw, detector))
  loop {
    if input.fill(size, saved: input.reader.position() / size) < size { break }
    save_buffered_reads(edit input.reader, edit packing, size)

    // Reading a file never waits, so a signal would go unnoticed. The next `fill` acts on it.
    _ = tasks.yield_now()
  }

  unfinished = input.reader.buffered()
  packing.finish(unfinished)
  if not unfinished.is_empty() {
    Log.line("rampack: the last read has only {unfinished.size} of {size} bytes, which were kept")
  }
}

fn save_buffered_reads(edit input: io.Reader, edit packing: Packing, read_bytes: Size) {
  while input.buffered().size >= read_bytes {
    tasks.uncanceled(forever, () => packing.add(:read, input.buffered()[..read_bytes]))
    input.skip(read_bytes)
  }
}

fn unpack(packed: Path?, raw: Path?) {
  var unpacking = Unpacking.open(packed)
  unpacking.restore(Output.create(raw))
}

fn list_rays(packed: Path?) {
  var unpacking = Unpacking.open(packed, lists_rays: true)
  io.write_stdout("read,x,y,step\n")
  loop {
    match unpacking.next() {
      :read(_) => {}
      :verbatim(_) => continue
      :end(_) => return
    }

    var lines = ""
    for ray in unpacking.exposure.rays() {
      lines.add("{unpacking.reads - 1},{ray.x},{ray.y},{ray.step}\n")
    }

    io.write_stdout(lines)
  }
}

fn simulate_exposure(raw: Path?, options: Simulation) {
  output = Output.create(raw)
  detector = Detector { width: options.width, height: options.height, channels: options.channels }
  var camera = Camera(detector, Scene { sky: F64(options.sky) }, options.seed)
  for _ in 0..options.reads { output.add(camera.read()) }
}

fn run(command: Command) {
  match command {
    :pack(raw, packed, shape) => pack_until_stopped(raw.path(), packed.path(), shape)
    :unpack(packed, raw) => unpack(packed.path(), raw.path())
    :rays(packed) => list_rays(packed.path())
    :simulate(raw, options) => simulate_exposure(raw.path(), options)
  }
}

fn main() -> u8 {
  // It only writes to files that it has just created.
  claim never uses files except [
    files.read,
    io.create_new,
    io.sync_parent,
    io.File.add,
    io.File.sync,
  ]

  options = cli.read<Options>("rampack") catch e { return cli.report(e) }
  run(options.command) catch e {
    exit_code: u8 = if e is Problem(:stops_early(_)) { exit_stopped_early } else { exit_failed }
    return io.report(exit_code, "rampack: {e}")
  }

  0
}
