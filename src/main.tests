// Packing a raw exposure and restoring it. The commands' other tests are in commands/, by subject.

import server/scenarios { CommandResult, run_command, start_command }
import ./commands/helpers { contents, read_bytes, says, shape, with_exposure }

test "an exposure is restored exactly" with scenarios {
  with_exposure(() => {
    expect contents("raw").size == 5 * read_bytes
    expect run_command("unpack packed restored") == CommandResult {}
    expect contents("restored") == contents("raw")
  })
}

test "pipes carry the same bytes as files" with scenarios {
  with_exposure(() => {
    (command, from, to) =
      each(("pack - - {shape}", "raw", "packed"), ("unpack - -", "packed", "raw"))
    process = start_command(command, piped_input: contents(from))
    expect process.wait_for_exit(1m) == 0
    expect process.stdout_bytes() == contents(to)
  })
}

test "an exposure with no reads is restored" with scenarios {
  with_exposure(() => {
    expect run_command("pack - empty {shape}") == CommandResult {}
    expect run_command("unpack empty -") == CommandResult {}
  })
}

test "a camera that stops partway through a read loses nothing" with scenarios {
  with_exposure(() => {
    sent = contents("raw")[..3 * read_bytes + 7]
    expect run_command("pack - short {shape}", input: sent)
      == says(0, "the last read has only 7 of 128 bytes, which were kept")

    expect run_command("unpack short restored") == CommandResult {}
    expect contents("restored") == sent
  })
}
