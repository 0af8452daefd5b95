// The rampack command. This is the only module that touches files.

import cli
import io
import ./camera { Camera, Scene }
import ./detector { Detector, Extent }

// Packs infrared exposures that are read many times as they fill, and restores them exactly.
data Options { command: Command }

Options is cli.Cli { command as "COMMAND" }

type Command =
  | simulate(raw: cli.FileOrDash, Simulation)  // write the raw reads of a made-up field of stars

data Simulation {
  width: Extent,         // pixels in a row
  height: Extent,        // rows in a read
  channels: Extent = 1,  // readout channels, as strips of columns
  reads: Size = 60,      // how many reads to make
  sky: u16 = 12,         // counts that every pixel gains in a read
  seed: Int = 1,         // chooses the stars and the noise
} where width % channels == 0, "--width has to be a multiple of --channels"

Simulation is cli.Cli {}

// Standard output, or a new file.
type Output { file: io.File? }

fn Output.create(name: cli.FileOrDash) -> Output {
  path = name.path() else return Output { file: none }
  Output { file: io.create_new(path, none) }
}

fn Output.add(self, bytes: [u8]) {
  if @file is some(file) { file.add(bytes) } else { io.write_stdout(bytes) }
}

fn simulate_exposure(raw: cli.FileOrDash, options: Simulation) {
  output = Output.create(raw)
  detector = Detector { width: options.width, height: options.height, channels: options.channels }
  var camera = Camera(detector, Scene { sky: F64(options.sky) }, options.seed)
  for _ in 0..options.reads { output.add(camera.read()) }
}

fn run(command: Command) {
  match command {
    :simulate(raw, options) => simulate_exposure(raw, options)
  }
}

fn main() -> u8 {
  options = cli.read<Options>("rampack") catch e { return cli.report(e) }
  run(options.command) catch e { return io.report(1, "rampack: {e}") }
  0
}
