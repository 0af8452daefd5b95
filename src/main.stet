// The rampack command.

import cli
import io
import ./camera { Camera, Scene }
import ./detector { Detector }
import ./options { Command, Options, Simulation }
import ./output { Output }
import ./pack_command { pack_until_stopped }
import ./unpacking { Problem, Unpacking }

const exit_failed = 1
const exit_stopped_early = 3

fn unpack(packed: Path?, raw: Path?) {
  var unpacking = Unpacking.open(packed)
  unpacking.restore(Output.create(raw))
}

fn list_rays(packed: Path?) {
  var unpacking = Unpacking.open(packed, lists_rays: true)
  io.write_stdout("read,x,y,step\n")
  loop {
    match unpacking.next() {
      :read(_) => {}
      :verbatim(_) => continue
      :end(_) => return
    }

    var lines = ""
    for ray in unpacking.coder.exposure.rays() {
      lines.add("{unpacking.reads - 1},{ray.x},{ray.y},{ray.step}\n")
    }

    io.write_stdout(lines)
  }
}

fn simulate_exposure(raw: Path?, options: Simulation) {
  output = Output.create(raw)
  detector = Detector { width: options.width, height: options.height, channels: options.channels }
  var camera = Camera(detector, Scene { sky: F64(options.sky) }, options.seed)
  for _ in 0..options.reads { output.add(camera.read()) }
}

fn run(command: Command) {
  match command {
    :pack(raw, packed, shape) => pack_until_stopped(raw.path(), packed.path(), shape)
    :unpack(packed, raw) => unpack(packed.path(), raw.path())
    :rays(packed) => list_rays(packed.path())
    :simulate(raw, options) => simulate_exposure(raw.path(), options)
  }
}

fn main() -> u8 {
  // It only writes to files that it has just created.
  claim never uses files except [
    files.read,
    io.create_new,
    io.sync_parent,
    io.File.add,
    io.File.sync,
  ]

  options = cli.read<Options>("rampack") catch e { return cli.report(e) }
  run(options.command) catch e {
    exit_code: u8 = if e is Problem(:stops_early(_)) { exit_stopped_early } else { exit_failed }
    return io.report(exit_code, "rampack: {e}")
  }

  0
}
