// These tests run the real main on a simulated machine.

import server/scenarios { CommandResult, run_command, start_command, write_file }
import ./commands/helpers {
  Ramp, as_fits, boundaries, contents, cube_end, cube_file, front_bytes, on_machine, pair,
  read_bytes, says, shape, unpacked, with_exposure,
}
import ./fits_files { card, extension, header_of, padded, primary, size_cards, stored }

test "an exposure is restored exactly" with scenarios {
  with_exposure(() => {
    expect contents("raw").size == 5 * read_bytes
    expect run_command("unpack packed restored") == CommandResult {}
    expect contents("restored") == contents("raw")
  })
}

test "pipes carry the same bytes as files" with scenarios {
  with_exposure(() => {
    (command, from, to) =
      each(("pack - - {shape}", "raw", "packed"), ("unpack - -", "packed", "raw"))
    process = start_command(command, piped_input: contents(from))
    expect process.wait_for_exit(1m) == 0
    expect process.stdout_bytes() == contents(to)
  })
}

test "rays lists a step that was planted, and nothing else" with scenarios {
  with_exposure(() => {
    var raw = contents("raw")
    for read in 3..5 {
      at = read * read_bytes + 2 * (2 * 16 + 9)
      raw.store_le16(at, raw.load_le16(at) + 5000)
    }

    expect run_command("pack - hit {shape}", input: raw) == CommandResult {}
    [title, ray] = run_command("rays hit").stdout.lines() else panic("expected one ray")
    expect title == "read,x,y,step"
    expect ray.strip_prefix("3,9,2,")?.to_int() is some(step) and (step - 5000).abs() < 100
  })
}

// What `rays` prints for one row of pixels, given each one's counts.
fn expect_rays(ramps: [List<Int>], lines: Str) {
  var raw = List<u8>()
  for read in 0..ramps[0].size {
    for ramp in ramps { raw.put_le16(u16(ramp[read])) }
  }

  on_machine(() => {
    expect run_command("pack - row --width {ramps.size} --height 1", input: raw) == CommandResult {}
    expect run_command("rays row") == CommandResult { stdout: "read,x,y,step\n{lines}" }
  })
}

fn climb(reads: Size, rate: Int = 1024, from: Int = 8256, full: Int = 65_535) -> List<Int> {
  List.filled_by(reads, read => min(from + rate * read, full))
}

test "a straight ramp isn't listed when the pixel beside it fills" with scenarios {
  expect_rays([climb(12, full: 16_448), climb(12)], "")
}

test "pixels that fill at different levels aren't listed" with scenarios {
  expect_rays([16_448, 17_984, 19_776, 22_336].map(full => climb(18, full: full)), "")
}

test "ramps that are clipped at one ceiling aren't listed" with scenarios {
  starts = [8256, 8512, 8768, 9024, 9536, 10_816]
  expect_rays(starts.map(from => climb(16, from: from, full: 20_544)), "")
}

test "a ray in a faint pixel is listed beside one that fills" with scenarios {
  var faint = climb(12, rate: 2)
  for edit count in faint[10..] { count += 1024 }
  expect_rays([climb(12, full: 16_448), climb(12), faint], "10,2,0,1024\n")
}

test "an exposure with no reads is restored" with scenarios {
  with_exposure(() => {
    expect run_command("pack - empty {shape}") == CommandResult {}
    expect run_command("unpack empty -") == CommandResult {}
  })
}

test "a camera that stops partway through a read loses nothing" with scenarios {
  with_exposure(() => {
    sent = contents("raw")[..3 * read_bytes + 7]
    expect run_command("pack - short {shape}", input: sent)
      == says(0, "the last read has only 7 of 128 bytes, which were kept")

    expect run_command("unpack short restored") == CommandResult {}
    expect contents("restored") == sent
  })
}

test "idle reads that follow the exposure in a pipe aren't packed" with scenarios {
  on_machine(() => {
    expect run_command("pack - idle.ramp {pair} --reads 2", input: "aAbAcAdAeAfAgAhAi")
      == CommandResult {}
    expect run_command("unpack idle.ramp -") == CommandResult { stdout: "aAbAcAdA" }
  })
}

test "the rest of a named file is left out with a warning, and so are its rays" with scenarios {
  on_machine(() => {
    write_file("hits.raw", `@ @ B B D D F F H H J J L L N N P P R R T$T V$V X$X Z$Z$\$\$^$^$`)
    expect run_command("pack hits.raw hits.ramp {pair} --reads 13")
      == says(0, "the reads take 52 of the file's 64 bytes, and the rest was left out")

    expect run_command("rays hits.ramp") == CommandResult { stdout: "read,x,y,step\n10,0,0,1024\n" }
  })
}

// 2^62 reads of 4 bytes would wrap around to none at all.
test "an input with fewer reads than were asked for is kept, with a warning" with scenarios {
  reads = each(4, 1 << 62, Int.max_value())
  on_machine(() => {
    write_file("short.raw", "aAbAcAdAeAfA")
    expect run_command("pack short.raw short.ramp {pair} --reads {reads}")
      == says(0, "the input ends early, with 3 of {reads} reads complete, and every byte was kept")

    expect run_command("unpack short.ramp -") == CommandResult { stdout: "aAbAcAdAeAfA" }
  })
}

test "--reads gives the file that the first reads would alone, however long the input is"
    with scenarios {
  (reads, size, is_named) = (each(1..=3), each(0..=14), each(true, false))
  on_machine(() => {
    raw = "aAbAcAdAeAfAgA".bytes[..size]
    write_file("raw", raw)
    alone = run_command("pack - alone {pair}", input: raw.first_items(4 * reads))
    var warnings = copy alone.stderr
    if size < 4 * reads {
      warnings.add("rampack: the input ends early, with {size / 4} of {reads} reads complete, ")
      warnings.add("and every byte was kept\n")
    } else if size > 4 * reads and is_named {
      warnings.add("rampack: the reads take {4 * reads} of the file's {size} bytes, ")
      warnings.add("and the rest was left out\n")
    }

    source = if is_named { "raw" } else { "-" }
    expect run_command("pack {source} first {pair} --reads {reads}", input: raw)
      == CommandResult { stderr: warnings }
    expect contents("first") == contents("alone")
  })
}

test "the packer finishes with the last read's last byte, though the pipe stays open"
    with scenarios {
  idle_bytes = each(0, 1, read_bytes, 3 * read_bytes + 7)
  with_exposure(() => {
    (raw, packed) = (contents("raw"), contents("packed"))
    packer = start_command("pack - live {shape} --reads 5")
    packer.type_bytes(raw[..raw.size - 1])
    expect packer.wait_for_exit(1m) is none
    packer.type_bytes(concat([raw.last_items(1), raw[..idle_bytes]]))
    expect packer.wait_for_exit(100ms) == 0 and packer.stderr() == ""
    scenarios.power_loss()
    expect contents("live") == packed
  })
}

fn unsigned_cards() -> List<Text> { [card("BZERO", "32768"), card("BSCALE", "1")] }

// The counts of 3 x 1 pixels in 12 reads. The last pixel is hit in read 10.
const hit_ramp = " @ @ @$@$@ B(@(@ D,@,@ F0@0@ H4@4@ J8@8@ L8@<@ N8@@@ P8@D@ R8@H@$T8@L@$V"

test "a primary cube comes back with its header, padding and stray bytes, and lists its ray"
    with scenarios {
  on_machine(() => {
    others: List<Text> = [
      "OBJECT  = 'M 42    '           / Orion",
      card("ENDTIME", "120"),
      "COMMENT NAXIS3  = 99",
    ]
    file = concat([
      primary(16, [3, 1, 12], unsigned_cards() + others),
      padded(hit_ramp, ' '),
      "stray bytes\n",
    ])
    write_file("one.fits", file)
    expect run_command("pack one.fits one.ramp --fits") == CommandResult {}
    expect unpacked("one.ramp") == (0, file)
    expect run_command("rays one.ramp") == CommandResult { stdout: "read,x,y,step\n10,2,0,1024\n" }
  })
}

test "a piped cube behind a table has its reads numbered on through its ramps" with scenarios {
  on_machine(() => {
    columns: List<Text> = [
      card("PCOUNT", "0"),
      card("GCOUNT", "1"),
      card("TFIELDS", "1"),
      "TFORM1  = '8A     '",
    ]
    ramps = concat([
      " @ @ @0@$@$@ B0@(@(@ D0@,@,@ F0@0@0@ H0@4@4@ J0@",
      "8@8@ L0@8@<@ N0@8@@@ P0@8@D@ R0@8@H@$T0@8@L@$V0@",
      " @ @ @4@$@$@ B4@(@(@ D4@,@,@ F4@0@0@ H4@4@4@ J4@",
      "8@8@ L4@8@<@ N4@8@@@ P4@8@D@$R4@8@H@$T4@8@L@$V4@",
    ])
    file = concat([
      primary(8, [], [card("EXTEND", "T")]),
      header_of(["XTENSION= 'BINTABLE'"] + size_cards(8, [8, 1]) + columns),
      padded("dither 1", ' '),
      extension("IMAGE", 16, [4, 1, 12, 2]),
      padded(ramps, ' '),
    ])
    expect run_command("pack - two.ramp --fits --channels 2", input: file) == CommandResult {}
    expect unpacked("two.ramp") == (0, file)
    expect run_command("rays two.ramp")
      == CommandResult { stdout: "read,x,y,step\n10,2,0,1024\n21,2,0,1024\n" }
  })
}

test "a file with no cube doesn't block the retry, and a short one is kept whole" with scenarios {
  on_machine(() => {
    short = concat([primary(16, [3, 1, 12], unsigned_cards()), hit_ramp[..33]])
    write_file("flat.fits", primary(16, [3, 1], unsigned_cards()) + padded(hit_ramp[..6], ' '))
    write_file("short.fits", short)
    expect run_command("pack flat.fits out.ramp --fits")
      == says(1, "there's no 16-bit cube whose header ends within the first 16 MiB")

    expect run_command("pack short.fits out.ramp --fits")
      == says(0, "the cube ends early, with 5 of 12 reads complete, and every byte was kept")

    expect unpacked("out.ramp") == (0, short)
  })
}

type RampReads = Int where 1 <= it <= 8

test "each ramp lists the rays, and takes the room, that it would as a raw file" (
  ramps: [Ramp; 3],
  reads: RampReads,
) with scenarios {
  on_machine(() => {
    var file = primary(16, [16, 4, reads, ramps.size]), rays = "read,x,y,step\n", room = file.size
    for i, ramp in ramps {
      file.extend(stored(ramp.raw(reads)))
      expect run_command("pack - ramp{i} {shape}", input: ramp.raw(reads)) == CommandResult {}
      room += contents("ramp{i}").size
      for line in run_command("rays ramp{i}").stdout.lines()[1..] {
        (read, some(rest)) = line.cut(',') else panic("a ray has four columns")
        rays.add("{i * reads + (read.to_int() else panic("a read is a number"))},{rest}\n")
      }
    }

    expect run_command("pack - cube --fits --channels 2", input: file) == CommandResult {}
    expect run_command("rays cube") == CommandResult { stdout: rays }
    expect contents("cube").size <= room
    expect unpacked("cube") == (0, file)
  })
}

test "a FITS file that ends anywhere after the cube's header is kept whole" with scenarios {
  set_time_limit(120s)
  on_machine(() => {
    file = cube_file(3)
    for size in front_bytes..=file.size {
      reads = (size - front_bytes) / read_bytes
      warning = "the cube ends early, with {reads} of 6 reads complete, and every byte was kept"
      expect run_command("pack - {size} {as_fits}", input: file[..size])
        == CommandResult { stderr: if size < cube_end { "rampack: {warning}\n" } else { "" } }
      expect unpacked("{size}") == (0, copy file[..size])
    }
  })
}

test "what follows the cube comes back, however it falls into pieces" with scenarios {
  file = cube_file(each((1 << 20) - 1, 1 << 20, (2 << 20) + 1))
  on_machine(() => {
    expect run_command("pack - cube {as_fits}", input: file) == CommandResult {}
    expect unpacked("cube") == (0, file)
    expect run_command("rays cube").exit_code == 0
  })
}

test "without --fits, a FITS file is packed as a raw one" with scenarios {
  on_machine(() => {
    file = cube_file(0)
    expect run_command("pack - packed {shape}", input: file) == CommandResult {}
    expect contents("packed")[4] == 3
      and boundaries(contents("packed")).size == file.size / read_bytes + 2
    expect unpacked("packed") == (0, file)
  })
}
