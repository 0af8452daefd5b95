// What the tests of the commands share. Those run the real main on a simulated machine.

import codec
import unix
import server/scenarios { CommandResult, HostProcess, read_file_bytes, run_command, start_command }
import ../camera { Camera, Scene }
import ../detector { Detector }
import ../fits_files { extension, primary, stored }
import ../main

// Most tests use this array.
pub const array = Detector { width: 16, height: 4, channels: 2 }
pub const shape = "--width 16 --height 4 --channels 2"
pub const as_fits = "--fits --channels 2"
pub const read_bytes = 16 * 4 * 2

// A read of this one is four bytes, so a test can write its counts out as text.
pub const pair = "--width 2 --height 1"

pub fn on_machine(scene: fn()) { scenarios.run(main.main, autostart: false, scene) }

// Starts with five reads in the file raw, and with those packed in the file packed.
pub fn with_exposure(scene: fn()) {
  on_machine(() => {
    expect run_command("simulate raw {shape} --reads 5") == CommandResult {}
    expect run_command("pack raw packed {shape}") == CommandResult {}
    scene()
  })
}

pub fn contents(path: Str) -> List<u8> { read_file_bytes(path) else panic("{path} is missing") }

// A command that ends with this one message, and prints nothing else.
pub fn says(exit_code: Int, message: Str) -> CommandResult {
  CommandResult { exit_code, stderr: "rampack: {message}\n" }
}

// The exit code of `unpack`, and what it wrote. If the path is -, it reads `input`.
pub fn unpacked(path: Str, input: [u8]? = none) -> (Int?, List<u8>) {
  unpacker = start_command("unpack {path} -", piped_input: input)
  (unpacker.wait_for_exit(1m), unpacker.stdout_bytes())
}

// Where the header and each record end, by the sizes that the file gives.
pub fn boundaries(packed: [u8]) -> List<Int> {
  var ends: List<Int> = [16], at = 16
  while at < packed.size {
    at += 20 + packed.load_le32(at + 4)
    ends.push(at)
  }

  ends
}

// Starts packing raw on a slow disk, and returns while that many pieces have just been written.
pub fn pack_slowly(pieces: Size, options: Str = shape) -> HostProcess {
  scenarios.set_disk_fault(:slow(100ms))
  packer = start_command("pack raw live {options}")
  while read_file_bytes("live") is not some(live) or boundaries(live).size <= pieces {
    scenarios.wait(20ms)
  }

  packer
}

pub fn each_stop_signal() -> unix.SignalKind { each(:int, :term, :hup) }

// Loses what wasn't synced, and brings the machine back with a sound disk.
pub fn cut_power() {
  scenarios.power_loss()
  scenarios.set_disk_fault(:ok)
}

// The pattern's length is a prime, so a read that's lost or out of place shows.
pub fn patterned(size: Size) -> List<u8> { List.filled_by(size, i => u8(i % 251)) }

// Bright ramps cross 32,768 and fill, and a dark one may start above where another ended.
pub data Ramp { sky: u8, bias: u8, seed: u8 }

pub fn Ramp.raw(self, reads: Size) -> List<u8> {
  var camera = Camera(array, Scene { sky: 40.0 * F64(@sky), rays: 0.03 }, @seed)
  var raw = List<u8>()
  for _ in 0..reads { raw.extend(camera.read()) }
  for at in 0..raw.size by 2 {
    raw.store_le16(at, raw.load_le16(at).saturating_add(u16(@bias) * 100))
  }

  raw
}

// The file from `cube_file` has this much before its counts, and then two ramps of three reads.
pub const front_bytes = 2 * 2880
pub const cube_reads = 6
pub const cube_end = front_bytes + cube_reads * read_bytes

pub fn cube_file(trailer_bytes: Size = 50) -> List<u8> {
  concat([
    primary(8, []),
    extension("IMAGE", 16, [16, 4, 3, 2]),
    stored(Ramp { sky: 1, bias: 0, seed: 1 }.raw(3)),
    stored(Ramp { sky: 9, bias: 200, seed: 2 }.raw(3)),
    patterned(trailer_bytes),
  ])
}

// A packed file that's written out in hex, as its header and then each record.
pub fn from_hex(parts: [Str]) -> List<u8> {
  codec.from_hex(parts.join("")) else panic("that isn't hex")
}
