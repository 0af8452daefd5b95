// Packed files that are cut short or damaged.

import server/scenarios { CommandResult, run_command, start_command, write_file }
import ../framing
import ./helpers {
  array, as_fits, boundaries, contents, cube_end, cube_file, from_hex, front_bytes, on_machine,
  read_bytes, says, unpacked, with_exposure,
}

// The reads of the file raw whose records end by this offset in the file packed.
fn reads_before(offset: Int) -> List<u8> {
  reads = boundaries(contents("packed"))[1..6].count(end => end <= offset)
  copy contents("raw")[..reads * read_bytes]
}

test "a file that's cut at any byte gives the reads before the cut" with scenarios {
  set_time_limit(120s)
  with_exposure(() => {
    packed = contents("packed")
    for size in 0..packed.size {
      expect unpacked("-", packed[..size]) == (3, reads_before(size))
    }
  })
}

test "a file that's changed at any byte is refused, after the reads before the change"
    with scenarios {
  set_time_limit(120s)
  with_exposure(() => {
    packed = contents("packed")
    for at in 0..packed.size {
      var changed = copy packed
      changed[at] ^= u8(1) << (at % 8)
      expect unpacked("-", changed) == (1, reads_before(at))
    }
  })
}

test "a missing read, or bytes after the end, is damage" with scenarios {
  with_exposure(() => {
    packed = contents("packed")
    ends = boundaries(packed)
    expect run_command("unpack - a", input: concat([packed[..ends[4]], packed[ends[5]..]]))
      == says(1, "the file is damaged, after 4 good reads")

    expect run_command("unpack - b", input: concat([packed, packed]))
      == says(1, "the file is damaged, after 5 good reads")
  })
}

test "a well-sealed record that isn't a packed read is damage" with scenarios {
  with_exposure(() => {
    (header, seal) = framing.header(:raw, array)
    expect run_command("unpack - -", input: concat([
      header,
      framing.record(:read, [7; 60], seal).0,
    ])) == says(1, "the file is damaged, after 0 good reads")
  })
}

test "a record that only FITS files have is damage in a raw file's" with scenarios {
  with_exposure(() => {
    packed = contents("packed")
    (header, seal) = framing.header(:raw, array)
    first_read = packed[36..boundaries(packed)[1]]
    record = framing.record(each(:first_read, :verbatim), first_read, seal).0
    expect run_command("unpack - -", input: header + record)
      == says(1, "the file is damaged, after 0 good reads")
  })
}

test "a packed cube that's cut or changed gives the original through its last good read"
    with scenarios {
  set_time_limit(120s)
  is_cut = each(true, false)
  file = each(cube_file(), copy cube_file()[..cube_end - 7])
  on_machine(() => {
    expect run_command("pack - cube {as_fits}", input: file).exit_code == 0
    packed = contents("cube")
    ends = boundaries(packed)

    // One byte inside the headers is much like another, so those are only sampled.
    for at in 0..packed.size {
      if 100 < at < front_bytes and at % 97 != 0 { continue }
      var spoiled = copy packed
      if is_cut { spoiled.truncate(at) } else { spoiled[at] ^= u8(1) << (at % 8) }
      unpacker = start_command("unpack - -", piped_input: spoiled)
      expect unpacker.wait_for_exit(1m) == if is_cut { 3 } else { 1 }
      reads = ends[2..].count(end => end <= at)
      good = if at < ends[1] { 0 } else { front_bytes + reads * read_bytes }
      expect unpacker.stdout_bytes() == file[..good]
      expect at < 4 or unpacker.stderr().contains("after {reads} ")
    }
  })
}

test "a changed count loses its read, and the good one after it" with scenarios {
  packed = from_hex([
    "52414d50030004000100020052014474",
    "000000001000000000000000313f754e2c073f70186b643300000000536b706159534950",
    "0000000010000000000000004d5a5b58133f177f69390629000000006b6c4d576c517454",
    "00000000100000000000000068680b2f0609175265677308000000005178685a78414571",
  ])
  on_machine(() => {
    write_file("damaged.ramp", packed)
    expect run_command("unpack damaged.ramp -")
      == CommandResult { ..says(1, "the file is damaged, after 1 good read"), stdout: "SkpaYSIP" }
  })
}

test "rays reports a file that has no end" with scenarios {
  packed = from_hex([
    "52414d50030004000100020052014474",
    "000000001000000000000000313f754e2c073f70186b643300000000536b706159534950",
    "0000000010000000000000004d5a5b58133f177f69390629000000006b6c4d576c517474",
  ])
  on_machine(() => {
    expect run_command("rays -", input: packed) == CommandResult {
      ..says(3, "the file stops early, after 2 complete reads"),
      stdout: "read,x,y,step\n",
    }
  })
}
