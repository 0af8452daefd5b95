// The command line. The comments on its types and fields are the text of --help.

import cli
import ./detector { Detector, Extent }

// Packs infrared exposures that are read many times as they fill, and restores them exactly. A raw
// file is one read after another, as rows of 16-bit little-endian counts. Any file can be -.
pub data Options { command: Command }

pub Options is cli.Cli { command as "COMMAND" }

pub type Command =
  | pack(raw: cli.FileOrDash, packed: cli.FileOrDash, Shape)  // pack raw or FITS reads as they come
  | unpack(packed: cli.FileOrDash, raw: cli.FileOrDash)       // restore every complete read
  | rays(packed: cli.FileOrDash)                              // list the cosmic rays, as CSV
  | simulate(raw: cli.FileOrDash, Simulation)                 // make up a field of stars

pub type ReadCount = Int where it >= 1

pub data Shape {
  width: Extent?,        // pixels in a row, which a raw file needs
  height: Extent?,       // rows in a read, which a raw file needs
  channels: Extent = 1,  // readout channels, as strips of columns
  reads: ReadCount?,     // finish after this many reads of a raw file, and leave out the rest
  fits: Bool,            // pack a FITS file, whose cube's header gives the width and the height
}
  where fits or width is not none, "--width is needed",
    fits or height is not none, "--height is needed",
    not fits or width is none, "--width can't be given with --fits",
    not fits or height is none, "--height can't be given with --fits",
    not fits or reads is none, "--reads can't be given with --fits",
    width is not some(columns) or columns % channels == 0,
    "--width has to be a multiple of --channels"

Shape is cli.Cli {}

// Returns none for a FITS file.
pub fn Shape.detector(self) -> Detector? {
  Detector { width: try @width, height: try @height, channels: @channels }
}

// The size in bytes of the reads that `--reads` asks for, which can be more than an Int holds.
pub fn Shape.limit(self) -> i128? { i128(try @reads) * (try @detector()).read_bytes() }

// The same, worked out apart from the code, for claims.
pub spec fn Shape.asked_bytes(self) -> Int? { (try @reads) * (try @width) * (try @height) * 2 }

pub data Simulation {
  width: Extent,         // pixels in a row
  height: Extent,        // rows in a read
  channels: Extent = 1,  // readout channels, as strips of columns
  reads: Size = 60,      // how many reads to make
  sky: u16 = 12,         // counts that every pixel gains in a read
  seed: Int = 1,         // chooses the stars and the noise
} where width % channels == 0, "--width has to be a multiple of --channels"

Simulation is cli.Cli {}
