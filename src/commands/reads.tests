// `pack --reads`, which ends the exposure after a number of reads.

import server/scenarios { CommandResult, run_command, start_command, write_file }
import ./helpers { contents, on_machine, pair, read_bytes, says, shape, with_exposure }

test "idle reads that follow the exposure in a pipe aren't packed" with scenarios {
  on_machine(() => {
    expect run_command("pack - idle.ramp {pair} --reads 2", input: "aAbAcAdAeAfAgAhAi")
      == CommandResult {}
    expect run_command("unpack idle.ramp -") == CommandResult { stdout: "aAbAcAdA" }
  })
}

test "the rest of a named file is left out with a warning, and so are its rays" with scenarios {
  on_machine(() => {
    write_file("hits.raw", `@ @ B B D D F F H H J J L L N N P P R R T$T V$V X$X Z$Z$\$\$^$^$`)
    expect run_command("pack hits.raw hits.ramp {pair} --reads 13")
      == says(0, "the reads take 52 of the file's 64 bytes, and the rest was left out")

    expect run_command("rays hits.ramp") == CommandResult { stdout: "read,x,y,step\n10,0,0,1024\n" }
  })
}

// 2^62 reads of 4 bytes would wrap around to none at all.
test "an input with fewer reads than were asked for is kept, with a warning" with scenarios {
  reads = each(4, 1 << 62, Int.max_value())
  on_machine(() => {
    write_file("short.raw", "aAbAcAdAeAfA")
    expect run_command("pack short.raw short.ramp {pair} --reads {reads}")
      == says(0, "the input ends early, with 3 of {reads} reads complete, and every byte was kept")

    expect run_command("unpack short.ramp -") == CommandResult { stdout: "aAbAcAdAeAfA" }
  })
}

test "--reads gives the file that the first reads would alone, however long the input is"
    with scenarios {
  (reads, size, is_named) = (each(1..=3), each(0..=14), each(true, false))
  on_machine(() => {
    raw = "aAbAcAdAeAfAgA".bytes[..size]
    write_file("raw", raw)
    alone = run_command("pack - alone {pair}", input: raw.first_items(4 * reads))
    var warnings = copy alone.stderr
    if size < 4 * reads {
      warnings.add("rampack: the input ends early, with {size / 4} of {reads} reads complete, ")
      warnings.add("and every byte was kept\n")
    } else if size > 4 * reads and is_named {
      warnings.add("rampack: the reads take {4 * reads} of the file's {size} bytes, ")
      warnings.add("and the rest was left out\n")
    }

    source = if is_named { "raw" } else { "-" }
    expect run_command("pack {source} first {pair} --reads {reads}", input: raw)
      == CommandResult { stderr: warnings }
    expect contents("first") == contents("alone")
  })
}

test "the packer finishes with the last read's last byte, though the pipe stays open"
    with scenarios {
  idle_bytes = each(0, 1, read_bytes, 3 * read_bytes + 7)
  with_exposure(() => {
    (raw, packed) = (contents("raw"), contents("packed"))
    packer = start_command("pack - live {shape} --reads 5")
    packer.type_bytes(raw[..raw.size - 1])
    expect packer.wait_for_exit(1m) is none
    packer.type_bytes(concat([raw.last_items(1), raw[..idle_bytes]]))
    expect packer.wait_for_exit(100ms) == 0 and packer.stderr() == ""
    scenarios.power_loss()
    expect contents("live") == packed
  })
}
