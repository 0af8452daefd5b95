// A packer that's killed, loses its disk or is asked to stop. Raw reads come first, then --reads,
// and then FITS.

import server/scenarios { read_file_bytes, run_command, start_command, write_file }
import ../fits_files { primary }
import ./helpers {
  as_fits, contents, cube_end, cube_file, cube_reads, cut_power, each_stop_signal, front_bytes,
  on_machine, pack_slowly, patterned, read_bytes, says, shape, unpacked, with_exposure,
}

test "a packer that's interrupted, killed or loses power leaves every complete read"
    with scenarios {
  with_exposure(() => {
    raw = contents("raw")  // simulate doesn't sync its file, so a power cut would take it.
    packer = start_command("pack - live {shape}")
    packer.type_bytes(raw[..3 * read_bytes + 7])
    scenarios.wait(1s)
    match each(0..3) {
      0 => packer.signal(:int)
      1 => packer.signal(:kill)
      else => scenarios.power_loss()
    }

    expect run_command("unpack live restored")
      == says(3, "the file stops early, after 3 complete reads")

    expect contents("restored") == raw[..3 * read_bytes]
  })
}

test "a disk that fails is reported, and leaves the reads before it" with scenarios {
  with_exposure(() => {
    packer = start_command("pack - live {shape}")
    packer.type_bytes(contents("raw")[..2 * read_bytes])
    scenarios.wait(1s)
    scenarios.set_disk_fault(:full)
    packer.type_bytes(contents("raw")[2 * read_bytes..])
    expect packer.wait_for_exit(1m) == 1
    scenarios.set_disk_fault(:ok)
    expect unpacked("live") == (3, copy contents("raw")[..2 * read_bytes])
  })
}

test "a request to stop waits for the read that's being saved" with scenarios {
  with_exposure(() => {
    raw = contents("raw")
    packer = start_command("pack - live {shape}")
    scenarios.wait(1s)
    scenarios.set_disk_fault(:slow(2s))
    packer.type_bytes(raw[..read_bytes])
    scenarios.wait(1s)
    packer.signal(each_stop_signal())
    expect packer.wait_for_exit(1m) is some(code) and code > 128
    cut_power()
    expect unpacked("live") == (3, copy raw[..read_bytes])
  })
}

test "a request to stop doesn't lose the reads that are waiting in the pipe" with scenarios {
  with_exposure(() => {
    raw = contents("raw")
    packer = start_command("pack - live {shape}")
    scenarios.wait(1s)
    scenarios.set_disk_fault(:slow(2s))
    packer.type_bytes(raw[..read_bytes])
    scenarios.wait(1s)
    packer.type_bytes(raw[read_bytes..])
    packer.signal(:int)
    expect packer.wait_for_exit(1m) == 130
    scenarios.set_disk_fault(:ok)
    expect run_command("unpack live restored")
      == says(3, "the file stops early, after 5 complete reads")

    expect contents("restored") == raw
  })
}

// A piece of the exposure, and how long the camera then pauses.
data Burst { bytes: u8, pause_ms: u8 }

// The disk is slow, so the packer may be saving its header, or any read, or waiting for more.
test "whenever it's asked to stop, the packer keeps every read that was sent whole" (
  bursts: [Burst; 4],
  is_camera_stopped: Bool,
) with scenarios {
  signal = each_stop_signal()
  with_exposure(() => {
    raw = contents("raw")
    scenarios.set_disk_fault(:slow(100ms))
    packer = start_command("pack - live {shape}")
    scenarios.wait(20ms)
    var sent = 0
    for burst in bursts {
      piece = raw[sent..].first_items(burst.bytes)
      packer.type_bytes(piece)
      sent += piece.size
      if burst.pause_ms > 0 { scenarios.wait(Duration.from_ms(burst.pause_ms)) }
    }

    packer.signal(signal)
    if is_camera_stopped { packer.close_input() }
    expect packer.wait_for_exit(5s) == Int(signal.exit_code())
    cut_power()
    expect unpacked("live") == (3, copy raw[..sent / read_bytes * read_bytes])
  })
}

test "a request to stop doesn't lose a long backlog of small reads" with scenarios {
  on_machine(() => {
    raw = patterned(1000 * 8)
    scenarios.set_disk_fault(:slow(100ms))
    packer = start_command("pack - live --width 2 --height 2")
    packer.type_bytes(raw)
    scenarios.wait(1s)
    packer.signal(:term)
    expect packer.wait_for_exit(1h) == 143
    scenarios.set_disk_fault(:ok)
    expect run_command("unpack live restored")
      == says(3, "the file stops early, after 1000 complete reads")
    expect contents("restored") == raw
  })
}

type Side = Int where 1 <= it <= 6
type Backlog = Int where 1 <= it <= 200

// However long the disk takes, the reads are all on it at the exit, for the price of a few syncs.
test "after one request to stop, every whole read that was taken is kept, on any disk" (
  side: Side,
  reads: Backlog,
  sync_ms: u16,
  pause_ms: u16,
  is_fits: Bool,
) with scenarios {
  signal = each_stop_signal()
  on_machine(() => {
    var sent = if is_fits { primary(16, [side, side, reads + 1]) } else { [] }
    sent.extend(patterned(reads * side * side * 2))
    options = if is_fits { "--fits" } else { "--width {side} --height {side}" }
    sync = Duration.from_ms(1 + 2 * Int(sync_ms))
    scenarios.set_disk_fault(:slow(sync))
    packer = start_command("pack - live {options}")
    packer.type_bytes(sent + [7])
    scenarios.wait(Duration.from_ms(20 + Int(pause_ms)))
    packer.signal(signal)
    expect packer.wait_for_exit(sync * 5 + 2s) == Int(signal.exit_code())
    cut_power()
    expect unpacked("live") == (3, sent)
  })
}

test "after a request to stop, a stalled output is waited for until a second Ctrl-C"
    with scenarios {
  is_killed = each(true, false)
  with_exposure(() => {
    raw = contents("raw")
    packer = start_command("pack - live {shape}")
    scenarios.wait(1s)
    scenarios.set_disk_fault(:slow(1h))
    packer.type_bytes(raw)
    scenarios.wait(1s)
    packer.signal(:int)
    expect packer.wait_for_exit(30m) is none
    if is_killed { packer.signal(:int) }
    expect packer.wait_for_exit(if is_killed { 1s } else { 2h }) == 130
    scenarios.set_disk_fault(:ok)
    expect unpacked("live") == (3, copy raw[..if is_killed { read_bytes } else { raw.size }])
  })
}

// The packer may be saving its header, a read or the end, and the reads may still be in the pipe.
test "a request to stop doesn't spoil an exposure whose reads have all been sent" (pause_ms: u8)
    with scenarios {
  signal = each_stop_signal()
  with_exposure(() => {
    (raw, packed) = (contents("raw"), contents("packed"))
    scenarios.set_disk_fault(:slow(100ms))
    packer = start_command("pack - live {shape} --reads 5")
    scenarios.wait(20ms)
    packer.type_bytes(raw + raw)
    scenarios.wait(Duration.from_ms(6 * Int(pause_ms)))
    packer.signal(signal)
    expect packer.wait_for_exit(5s) == 0
    cut_power()
    expect contents("live") == packed
  })
}

test "after a request to stop, the packer waits for the last read and no longer" with scenarios {
  with_exposure(() => {
    raw = contents("raw")
    packer = start_command("pack - live {shape} --reads 5")
    early = each(0, raw.size - 1)
    packer.type_bytes(raw[..early])
    scenarios.wait(1s)
    packer.signal(:int)
    scenarios.wait(100ms)
    packer.type_bytes(raw[early..])
    expect packer.wait_for_exit(100ms) == 0
    expect contents("live") == contents("packed")
  })
}

test "a request to stop before the last read is whole acts as it does without --reads"
    with scenarios {
  camera_stops_after: Duration = each(0s, 20ms, 2s)
  with_exposure(() => {
    raw = contents("raw")
    for output in ["plain", "live --reads 5"] {
      packer = start_command("pack - {output} {shape}")
      packer.type_bytes(raw[..raw.size - 1])
      scenarios.wait(1s)
      packer.signal(:int)
      if camera_stops_after > 0s { scenarios.wait(camera_stops_after) }
      packer.close_input()
      expect packer.wait_for_exit(5s) == 130
    }

    expect contents("live") == contents("plain")

    // In a tie, the end of the input is seen first, and every byte is kept.
    kept = if camera_stops_after > 0s { (3, 4 * read_bytes) } else { (0, raw.size - 1) }
    expect unpacked("live") == (kept.0, copy raw[..kept.1])
  })
}

test "after a request to stop, a named file's last read ends it, unless the file has changed"
    with scenarios {
  is_changed = each(true, false)
  with_exposure(() => {
    raw = contents("raw")
    packer = pack_slowly(each(2, 3), "{shape} --reads 3")
    if is_changed { write_file("raw", raw + raw) }
    packer.signal(:term)
    expect packer.wait_for_exit(1m) == if is_changed { 143 } else { 0 }
    expect packer.stderr().contains(if is_changed { "changed" } else { "left out" })
    expect unpacked("live") == (if is_changed { 3 } else { 0 }, copy raw[..3 * read_bytes])
  })
}

type CubeBytes = Int where 0 <= it <= cube_reads * read_bytes + 50

// Of the bytes that a camera has sent, these are the headers and the complete reads.
fn through_last_read(sent: Size) -> Size {
  if sent < front_bytes { 0 } else { min(sent - (sent - front_bytes) % read_bytes, cube_end) }
}

test "each read of a cube is on the disk as soon as it has arrived" (counts: CubeBytes)
    with scenarios {
  on_machine(() => {
    file = cube_file()
    packer = start_command("pack - live {as_fits}")
    for piece in file[..front_bytes + counts].chunks(1000) {
      packer.type_bytes(piece)
      scenarios.wait(1s)
    }

    if each(true, false) { packer.signal(:kill) } else { scenarios.power_loss() }
    expect unpacked("live") == (3, copy file[..through_last_read(front_bytes + counts)])
  })
}

// With no pause, the signal comes while the header is still in the pipe.
test "whenever it's asked to stop, the packer keeps a cube's headers and every whole read" (
  counts: CubeBytes,
  early_bytes: u16,
  pause_ms: u8,
  is_camera_stopped: Bool,
) with scenarios {
  signal = each_stop_signal()
  on_machine(() => {
    sent = cube_file()[..front_bytes + counts]
    early = Int(early_bytes) % sent.size
    scenarios.set_disk_fault(:slow(100ms))
    packer = start_command("pack - live {as_fits}")
    scenarios.wait(20ms)
    packer.type_bytes(sent[..early])
    if pause_ms > 0 { scenarios.wait(Duration.from_ms(8 * Int(pause_ms))) }
    if each(true, false) {
      packer.type_bytes(sent[early..])
      packer.signal(signal)
    } else {
      packer.signal(signal)
      packer.type_bytes(sent[early..])
    }

    if is_camera_stopped { packer.close_input() }
    expect packer.wait_for_exit(5s) == Int(signal.exit_code())
    cut_power()
    kept = if sent.size >= cube_end { sent.size } else { through_last_read(sent.size) }
    expect unpacked("live") == (3, copy sent[..kept])
  })
}

test "a request to stop before the cube's header is whole leaves no output" with scenarios {
  on_machine(() => {
    packer = start_command("pack - live {as_fits}")
    packer.type_bytes(cube_file()[..each(0, 2880, front_bytes - 1)])
    scenarios.wait(1s)
    packer.signal(:int)
    expect packer.wait_for_exit(5s) == 130
    expect read_file_bytes("live") is none
  })
}

test "a request to stop is noticed in what follows a named file's cube" with scenarios {
  on_machine(() => {
    file = cube_file(each(50, 3 << 20))
    write_file("raw", file)
    packer = pack_slowly(1 + cube_reads, as_fits)
    packer.signal(:term)
    expect packer.wait_for_exit(1m) == 143
    (exit_code, restored) = unpacked("live")
    expect exit_code == 3 and restored.size >= cube_end and file.starts_with(restored)
  })
}
