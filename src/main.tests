// These tests run the real main on a simulated machine.

import crc
import server/scenarios {
  CommandResult, read_file, read_file_bytes, run_command, start_command, write_file,
}
import ./commands/helpers {
  Ramp, array, as_fits, boundaries, contents, cube_end, cube_file, front_bytes, on_machine, pair,
  read_bytes, says, shape, unpacked, with_exposure,
}
import ./fits_files { card, extension, filler, header_of, padded, primary, size_cards, stored }
import ./framing

const version1: [u8] = embed "samples/version1.ramp"
const version1_defects: [u8] = embed "samples/version1_defects.ramp"
const version2: [u8] = embed "samples/version2.ramp"
const version3: [u8] = embed "samples/version3.ramp"
const version4: [u8] = embed "samples/version4.ramp"

// The reads of the file raw whose records end by this offset in the file packed.
fn reads_before(offset: Int) -> List<u8> {
  reads = boundaries(contents("packed"))[1..6].count(end => end <= offset)
  copy contents("raw")[..reads * read_bytes]
}

test "an exposure is restored exactly" with scenarios {
  with_exposure(() => {
    expect contents("raw").size == 5 * read_bytes
    expect run_command("unpack packed restored") == CommandResult {}
    expect contents("restored") == contents("raw")
  })
}

test "pipes carry the same bytes as files" with scenarios {
  with_exposure(() => {
    (command, from, to) =
      each(("pack - - {shape}", "raw", "packed"), ("unpack - -", "packed", "raw"))
    process = start_command(command, piped_input: contents(from))
    expect process.wait_for_exit(1m) == 0
    expect process.stdout_bytes() == contents(to)
  })
}

test "rays lists a step that was planted, and nothing else" with scenarios {
  with_exposure(() => {
    var raw = contents("raw")
    for read in 3..5 {
      at = read * read_bytes + 2 * (2 * 16 + 9)
      raw.store_le16(at, raw.load_le16(at) + 5000)
    }

    expect run_command("pack - hit {shape}", input: raw) == CommandResult {}
    [title, ray] = run_command("rays hit").stdout.lines() else panic("expected one ray")
    expect title == "read,x,y,step"
    expect ray.strip_prefix("3,9,2,")?.to_int() is some(step) and (step - 5000).abs() < 100
  })
}

// What `rays` prints for one row of pixels, given each one's counts.
fn expect_rays(ramps: [List<Int>], lines: Str) {
  var raw = List<u8>()
  for read in 0..ramps[0].size {
    for ramp in ramps { raw.put_le16(u16(ramp[read])) }
  }

  on_machine(() => {
    expect run_command("pack - row --width {ramps.size} --height 1", input: raw) == CommandResult {}
    expect run_command("rays row") == CommandResult { stdout: "read,x,y,step\n{lines}" }
  })
}

fn climb(reads: Size, rate: Int = 1024, from: Int = 8256, full: Int = 65_535) -> List<Int> {
  List.filled_by(reads, read => min(from + rate * read, full))
}

test "a straight ramp isn't listed when the pixel beside it fills" with scenarios {
  expect_rays([climb(12, full: 16_448), climb(12)], "")
}

test "pixels that fill at different levels aren't listed" with scenarios {
  expect_rays([16_448, 17_984, 19_776, 22_336].map(full => climb(18, full: full)), "")
}

test "ramps that are clipped at one ceiling aren't listed" with scenarios {
  starts = [8256, 8512, 8768, 9024, 9536, 10_816]
  expect_rays(starts.map(from => climb(16, from: from, full: 20_544)), "")
}

test "a ray in a faint pixel is listed beside one that fills" with scenarios {
  var faint = climb(12, rate: 2)
  for edit count in faint[10..] { count += 1024 }
  expect_rays([climb(12, full: 16_448), climb(12), faint], "10,2,0,1024\n")
}

test "an exposure with no reads is restored" with scenarios {
  with_exposure(() => {
    expect run_command("pack - empty {shape}") == CommandResult {}
    expect run_command("unpack empty -") == CommandResult {}
  })
}

test "a camera that stops partway through a read loses nothing" with scenarios {
  with_exposure(() => {
    sent = contents("raw")[..3 * read_bytes + 7]
    expect run_command("pack - short {shape}", input: sent)
      == says(0, "the last read has only 7 of 128 bytes, which were kept")

    expect run_command("unpack short restored") == CommandResult {}
    expect contents("restored") == sent
  })
}

test "idle reads that follow the exposure in a pipe aren't packed" with scenarios {
  on_machine(() => {
    expect run_command("pack - idle.ramp {pair} --reads 2", input: "aAbAcAdAeAfAgAhAi")
      == CommandResult {}
    expect run_command("unpack idle.ramp -") == CommandResult { stdout: "aAbAcAdA" }
  })
}

test "the rest of a named file is left out with a warning, and so are its rays" with scenarios {
  on_machine(() => {
    write_file("hits.raw", `@ @ B B D D F F H H J J L L N N P P R R T$T V$V X$X Z$Z$\$\$^$^$`)
    expect run_command("pack hits.raw hits.ramp {pair} --reads 13")
      == says(0, "the reads take 52 of the file's 64 bytes, and the rest was left out")

    expect run_command("rays hits.ramp") == CommandResult { stdout: "read,x,y,step\n10,0,0,1024\n" }
  })
}

// 2^62 reads of 4 bytes would wrap around to none at all.
test "an input with fewer reads than were asked for is kept, with a warning" with scenarios {
  reads = each(4, 1 << 62, Int.max_value())
  on_machine(() => {
    write_file("short.raw", "aAbAcAdAeAfA")
    expect run_command("pack short.raw short.ramp {pair} --reads {reads}")
      == says(0, "the input ends early, with 3 of {reads} reads complete, and every byte was kept")

    expect run_command("unpack short.ramp -") == CommandResult { stdout: "aAbAcAdAeAfA" }
  })
}

test "--reads needs a whole number from 1 up, and a raw file" with scenarios {
  wrong = each("0", "-1", "1.5", "1e3", "two", "")
  on_machine(() => {
    refused = run_command("pack - out {pair} --reads {wrong}", input: "aAbA")
    expect refused.exit_code == 2 and refused.stdout == "" and refused.stderr.contains("--reads")
    expect run_command("pack - out --fits --reads 2")
      == says(2, "--reads can't be given with --fits (see --help)")

    expect read_file_bytes("out") is none
  })
}

test "--reads gives the file that the first reads would alone, however long the input is"
    with scenarios {
  (reads, size, is_named) = (each(1..=3), each(0..=14), each(true, false))
  on_machine(() => {
    raw = "aAbAcAdAeAfAgA".bytes[..size]
    write_file("raw", raw)
    alone = run_command("pack - alone {pair}", input: raw.first_items(4 * reads))
    var warnings = copy alone.stderr
    if size < 4 * reads {
      warnings.add("rampack: the input ends early, with {size / 4} of {reads} reads complete, ")
      warnings.add("and every byte was kept\n")
    } else if size > 4 * reads and is_named {
      warnings.add("rampack: the reads take {4 * reads} of the file's {size} bytes, ")
      warnings.add("and the rest was left out\n")
    }

    source = if is_named { "raw" } else { "-" }
    expect run_command("pack {source} first {pair} --reads {reads}", input: raw)
      == CommandResult { stderr: warnings }
    expect contents("first") == contents("alone")
  })
}

test "the packer finishes with the last read's last byte, though the pipe stays open"
    with scenarios {
  idle_bytes = each(0, 1, read_bytes, 3 * read_bytes + 7)
  with_exposure(() => {
    (raw, packed) = (contents("raw"), contents("packed"))
    packer = start_command("pack - live {shape} --reads 5")
    packer.type_bytes(raw[..raw.size - 1])
    expect packer.wait_for_exit(1m) is none
    packer.type_bytes(concat([raw.last_items(1), raw[..idle_bytes]]))
    expect packer.wait_for_exit(100ms) == 0 and packer.stderr() == ""
    scenarios.power_loss()
    expect contents("live") == packed
  })
}

test "a file that's cut at any byte gives the reads before the cut" with scenarios {
  set_time_limit(120s)
  with_exposure(() => {
    packed = contents("packed")
    for size in 0..packed.size {
      expect unpacked("-", packed[..size]) == (3, reads_before(size))
    }
  })
}

test "a file that's changed at any byte is refused, after the reads before the change"
    with scenarios {
  set_time_limit(120s)
  with_exposure(() => {
    packed = contents("packed")
    for at in 0..packed.size {
      var changed = copy packed
      changed[at] ^= u8(1) << (at % 8)
      expect unpacked("-", changed) == (1, reads_before(at))
    }
  })
}

test "a missing read, or bytes after the end, is damage" with scenarios {
  with_exposure(() => {
    packed = contents("packed")
    ends = boundaries(packed)
    expect run_command("unpack - a", input: concat([packed[..ends[4]], packed[ends[5]..]]))
      == says(1, "the file is damaged, after 4 good reads")

    expect run_command("unpack - b", input: concat([packed, packed]))
      == says(1, "the file is damaged, after 5 good reads")
  })
}

test "a well-sealed record that isn't a packed read is damage" with scenarios {
  with_exposure(() => {
    (header, seal) = framing.header(:raw, array)
    expect run_command("unpack - -", input: concat([
      header,
      framing.record(:read, [7; 60], seal).0,
    ])) == says(1, "the file is damaged, after 0 good reads")
  })
}

test "a record that only FITS files have is damage in a raw file's" with scenarios {
  with_exposure(() => {
    packed = contents("packed")
    (header, seal) = framing.header(:raw, array)
    first_read = packed[36..boundaries(packed)[1]]
    record = framing.record(each(:first_read, :verbatim), first_read, seal).0
    expect run_command("unpack - -", input: header + record)
      == says(1, "the file is damaged, after 0 good reads")
  })
}

test "a later version of the format is named" with scenarios {
  with_exposure(() => {
    var packed = contents("packed")
    packed[4] = 5
    packed.store_le32(12, crc.crc32c(0, packed[..12]))
    expect run_command("unpack - -", input: packed)
      == says(1, "the file is in version 5 of the format, which is unknown")
  })
}

test "an input that can't be used leaves no output" with scenarios {
  with_exposure(() => {
    expect run_command("unpack raw out") == says(1, "this isn't a packed exposure")
    expect run_command("pack missing out {shape}") == says(1, "\"missing\": no such file or folder")
    expect read_file("out") is none
  })
}

test "a folder that's given as the raw file doesn't block the retry" with scenarios {
  on_machine(() => {
    is_folder = says(1, "\"night\": it's a folder")
    write_file("night/first.raw", "@ A @$A$@(A(")
    write_file("night/second.raw", "B0C0B4C4B8C")
    expect run_command("pack night night.ramp {pair}") == is_folder
    expect run_command("pack night/first.raw night.ramp {pair}") == CommandResult {}
    expect run_command("pack night/second.raw night.ramp {pair}")
      == says(1, "\"night.ramp\": it already exists")

    expect run_command("pack night night.ramp {pair}") == is_folder
    expect run_command("unpack night.ramp -") == CommandResult { stdout: "@ A @$A$@(A(" }
    expect run_command("pack night - {pair}") == is_folder
    expect run_command("pack night/second.raw second.ramp {pair}")
      == says(0, "the last read has only 3 of 4 bytes, which were kept")

    expect run_command("unpack second.ramp -") == CommandResult { stdout: "B0C0B4C4B8C" }
  })
}

test "no command creates or prints anything for a name that isn't a file's" with scenarios {
  with_exposure(() => {
    write_file("night/raw", contents("raw"))
    input = each("night", "night/", ".", "missing", "night/missing", "raw/below")
    output = each("out", "-")
    outcome = run_command(
      each(
        "pack {input} {output} {shape}",
        "pack {input} {output} --fits",
        "unpack {input} {output}",
        "rays {input}",
      )
    )
    expect outcome.exit_code == 1 and outcome.stdout == ""
    expect read_file_bytes("out") is none
  })
}

test "an output that exists is refused without waiting for the camera" with scenarios {
  with_exposure(() => {
    packer = start_command("pack - packed {each(shape, "--fits")}")
    expect packer.wait_for_exit(100ms) == 1
    expect packer.stderr() == "rampack: \"packed\": it already exists\n"
  })
}

test "a shape that no array has is refused" with scenarios {
  with_exposure(() => {
    command = each("simulate out", "pack raw out")
    wrong =
      each("--width 0 --height 4", "--width 8 --height 65536", "--width 8 --height 4 --channels 3")
    expect run_command("{command} {wrong}").exit_code == 2
    expect read_file("out") is none
  })
}

test "a file that exists is left alone" with scenarios {
  with_exposure(() => {
    write_file("precious", "last night")
    command =
      each("simulate precious {shape}", "pack raw precious {shape}", "unpack packed precious")
    expect run_command(command) == says(1, "\"precious\": it already exists")
    expect read_file("precious") == "last night"
  })
}

test "of two packers with the same output, one is refused and the other is unharmed"
    with scenarios {
  with_exposure(() => {
    packers = [start_command("pack raw both {shape}"), start_command("pack raw both {shape}")]
    expect packers.map(packer => packer.wait_for_exit(1m) else -1).sorted() == [0, 1]
    expect contents("both") == contents("packed")
  })
}

// If this fails, files that were packed earlier can't be read, and the format needs a new version.
test "a file in version 1 of the format is restored" with scenarios {
  with_exposure(() => {
    expect run_command("unpack - restored", input: version1) == CommandResult {}
    expect contents("restored").size == 15120 and crc.crc32(0, contents("restored")) == 0x4af665d5
  })
}

// This has dead, saturated and hot pixels, and a garbled read that's kept raw.
test "a file with defects in version 1 or 3 of the format is restored" with scenarios {
  packed = each(version1_defects, version3)
  on_machine(() => {
    expect run_command("unpack - restored", input: packed) == CommandResult {}
    expect contents("restored").size == 18432 and crc.crc32(0, contents("restored")) == 0x79538361
  })
}

// This has two ramps, and some bytes after them.
test "a file in version 2 or 4 of the format is restored" with scenarios {
  packed = each(version2, version4)
  on_machine(() => {
    expect run_command("unpack - restored", input: packed) == CommandResult {}
    expect contents("restored").size == 4423 and crc.crc32(0, contents("restored")) == 0x1f077204
  })
}

fn unsigned_cards() -> List<Text> { [card("BZERO", "32768"), card("BSCALE", "1")] }

// The counts of 3 x 1 pixels in 12 reads. The last pixel is hit in read 10.
const hit_ramp = " @ @ @$@$@ B(@(@ D,@,@ F0@0@ H4@4@ J8@8@ L8@<@ N8@@@ P8@D@ R8@H@$T8@L@$V"

test "a primary cube comes back with its header, padding and stray bytes, and lists its ray"
    with scenarios {
  on_machine(() => {
    others: List<Text> = [
      "OBJECT  = 'M 42    '           / Orion",
      card("ENDTIME", "120"),
      "COMMENT NAXIS3  = 99",
    ]
    file = concat([
      primary(16, [3, 1, 12], unsigned_cards() + others),
      padded(hit_ramp, ' '),
      "stray bytes\n",
    ])
    write_file("one.fits", file)
    expect run_command("pack one.fits one.ramp --fits") == CommandResult {}
    expect unpacked("one.ramp") == (0, file)
    expect run_command("rays one.ramp") == CommandResult { stdout: "read,x,y,step\n10,2,0,1024\n" }
  })
}

test "a piped cube behind a table has its reads numbered on through its ramps" with scenarios {
  on_machine(() => {
    columns: List<Text> = [
      card("PCOUNT", "0"),
      card("GCOUNT", "1"),
      card("TFIELDS", "1"),
      "TFORM1  = '8A     '",
    ]
    ramps = concat([
      " @ @ @0@$@$@ B0@(@(@ D0@,@,@ F0@0@0@ H0@4@4@ J0@",
      "8@8@ L0@8@<@ N0@8@@@ P0@8@D@ R0@8@H@$T0@8@L@$V0@",
      " @ @ @4@$@$@ B4@(@(@ D4@,@,@ F4@0@0@ H4@4@4@ J4@",
      "8@8@ L4@8@<@ N4@8@@@ P4@8@D@$R4@8@H@$T4@8@L@$V4@",
    ])
    file = concat([
      primary(8, [], [card("EXTEND", "T")]),
      header_of(["XTENSION= 'BINTABLE'"] + size_cards(8, [8, 1]) + columns),
      padded("dither 1", ' '),
      extension("IMAGE", 16, [4, 1, 12, 2]),
      padded(ramps, ' '),
    ])
    expect run_command("pack - two.ramp --fits --channels 2", input: file) == CommandResult {}
    expect unpacked("two.ramp") == (0, file)
    expect run_command("rays two.ramp")
      == CommandResult { stdout: "read,x,y,step\n10,2,0,1024\n21,2,0,1024\n" }
  })
}

test "a file with no cube doesn't block the retry, and a short one is kept whole" with scenarios {
  on_machine(() => {
    short = concat([primary(16, [3, 1, 12], unsigned_cards()), hit_ramp[..33]])
    write_file("flat.fits", primary(16, [3, 1], unsigned_cards()) + padded(hit_ramp[..6], ' '))
    write_file("short.fits", short)
    expect run_command("pack flat.fits out.ramp --fits")
      == says(1, "there's no 16-bit cube whose header ends within the first 16 MiB")

    expect run_command("pack short.fits out.ramp --fits")
      == says(0, "the cube ends early, with 5 of 12 reads complete, and every byte was kept")

    expect unpacked("out.ramp") == (0, short)
  })
}

test "a FITS file that's refused says why, and leaves no output" with scenarios {
  (file, reason) = each(
    (filler(100), "this isn't a FITS file"),
    (copy primary(16, [6, 1, 2])[..2879], "a FITS header is cut short, before any cube's counts"),
    (primary(16, [6, -1, 2]), "a FITS header has no usable NAXIS2, so the cube can't be found"),
    (primary(8, [1 << 40]), "there's no 16-bit cube whose header ends within the first 16 MiB"),
    (primary(16, [6, 65_536, 2]), "the cube is 6 by 65536, and neither may be over 65535"),
    (primary(16, [7, 1, 2]), "the cube's width, 7, isn't a multiple of --channels"),
  )
  on_machine(() => {
    expect run_command("pack - {each("out", "-")} --fits --channels 2", input: file)
      == says(1, reason)
    expect read_file_bytes("out") is none
  })
}

test "the width and the height are needed for a raw file, and refused for FITS" with scenarios {
  (options, reason) = each(
    ("", "--width is needed"),
    ("--width 4", "--height is needed"),
    ("--width 4 --height 1 --channels 3", "--width has to be a multiple of --channels"),
    ("--fits --width 4", "--width can't be given with --fits"),
    ("--fits --height 1", "--height can't be given with --fits"),
  )
  on_machine(() => {
    expect run_command("pack - out {options}", input: primary(16, [4, 1, 2]))
      == says(2, "{reason} (see --help)")
    expect read_file_bytes("out") is none
  })
}

type RampReads = Int where 1 <= it <= 8

test "each ramp lists the rays, and takes the room, that it would as a raw file" (
  ramps: [Ramp; 3],
  reads: RampReads,
) with scenarios {
  on_machine(() => {
    var file = primary(16, [16, 4, reads, ramps.size]), rays = "read,x,y,step\n", room = file.size
    for i, ramp in ramps {
      file.extend(stored(ramp.raw(reads)))
      expect run_command("pack - ramp{i} {shape}", input: ramp.raw(reads)) == CommandResult {}
      room += contents("ramp{i}").size
      for line in run_command("rays ramp{i}").stdout.lines()[1..] {
        (read, some(rest)) = line.cut(',') else panic("a ray has four columns")
        rays.add("{i * reads + (read.to_int() else panic("a read is a number"))},{rest}\n")
      }
    }

    expect run_command("pack - cube --fits --channels 2", input: file) == CommandResult {}
    expect run_command("rays cube") == CommandResult { stdout: rays }
    expect contents("cube").size <= room
    expect unpacked("cube") == (0, file)
  })
}

test "a FITS file that ends anywhere after the cube's header is kept whole" with scenarios {
  set_time_limit(120s)
  on_machine(() => {
    file = cube_file(3)
    for size in front_bytes..=file.size {
      reads = (size - front_bytes) / read_bytes
      warning = "the cube ends early, with {reads} of 6 reads complete, and every byte was kept"
      expect run_command("pack - {size} {as_fits}", input: file[..size])
        == CommandResult { stderr: if size < cube_end { "rampack: {warning}\n" } else { "" } }
      expect unpacked("{size}") == (0, copy file[..size])
    }
  })
}

test "what follows the cube comes back, however it falls into pieces" with scenarios {
  file = cube_file(each((1 << 20) - 1, 1 << 20, (2 << 20) + 1))
  on_machine(() => {
    expect run_command("pack - cube {as_fits}", input: file) == CommandResult {}
    expect unpacked("cube") == (0, file)
    expect run_command("rays cube").exit_code == 0
  })
}

test "a packed cube that's cut or changed gives the original through its last good read"
    with scenarios {
  set_time_limit(120s)
  is_cut = each(true, false)
  file = each(cube_file(), copy cube_file()[..cube_end - 7])
  on_machine(() => {
    expect run_command("pack - cube {as_fits}", input: file).exit_code == 0
    packed = contents("cube")
    ends = boundaries(packed)

    // One byte inside the headers is much like another, so those are only sampled.
    for at in 0..packed.size {
      if 100 < at < front_bytes and at % 97 != 0 { continue }
      var spoiled = copy packed
      if is_cut { spoiled.truncate(at) } else { spoiled[at] ^= u8(1) << (at % 8) }
      unpacker = start_command("unpack - -", piped_input: spoiled)
      expect unpacker.wait_for_exit(1m) == if is_cut { 3 } else { 1 }
      reads = ends[2..].count(end => end <= at)
      good = if at < ends[1] { 0 } else { front_bytes + reads * read_bytes }
      expect unpacker.stdout_bytes() == file[..good]
      expect at < 4 or unpacker.stderr().contains("after {reads} ")
    }
  })
}

test "without --fits, a FITS file is packed as a raw one" with scenarios {
  on_machine(() => {
    file = cube_file(0)
    expect run_command("pack - packed {shape}", input: file) == CommandResult {}
    expect contents("packed")[4] == 3
      and boundaries(contents("packed")).size == file.size / read_bytes + 2
    expect unpacked("packed") == (0, file)
  })
}

test "of two packers that wait for a header with the same output, the later is refused"
    with scenarios {
  on_machine(() => {
    later = start_command("pack - both {as_fits}")
    scenarios.wait(1s)
    expect run_command("pack - both {as_fits}", input: cube_file()) == CommandResult {}
    later.type_bytes(cube_file(0))
    expect later.wait_for_exit(1m) == 1
    expect later.stderr() == "rampack: \"both\": it already exists\n"
    expect unpacked("both") == (0, cube_file())
  })
}
