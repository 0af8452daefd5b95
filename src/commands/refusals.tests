// Options, inputs and outputs that can't be used, and that nothing is harmed by trying.

import server/scenarios {
  CommandResult, read_file, read_file_bytes, run_command, start_command, write_file,
}
import ../fits_files { filler, primary }
import ./helpers {
  as_fits, contents, cube_file, on_machine, pair, says, shape, unpacked, with_exposure,
}

test "a shape that no array has is refused" with scenarios {
  with_exposure(() => {
    command = each("simulate out", "pack raw out")
    wrong =
      each("--width 0 --height 4", "--width 8 --height 65536", "--width 8 --height 4 --channels 3")
    expect run_command("{command} {wrong}").exit_code == 2
    expect read_file("out") is none
  })
}

test "simulate says why channels can't be of one width" with scenarios {
  on_machine(() => {
    expect run_command("simulate - --width 10 --height 4 --channels 4")
      == says(2, "--width has to be a multiple of --channels (see --help)")
  })
}

test "the width and the height are needed for a raw file, and refused for FITS" with scenarios {
  (options, reason) = each(
    ("", "--width is needed"),
    ("--width 4", "--height is needed"),
    ("--width 4 --height 1 --channels 3", "--width has to be a multiple of --channels"),
    ("--fits --width 4", "--width can't be given with --fits"),
    ("--fits --height 1", "--height can't be given with --fits"),
  )
  on_machine(() => {
    expect run_command("pack - out {options}", input: primary(16, [4, 1, 2]))
      == says(2, "{reason} (see --help)")
    expect read_file_bytes("out") is none
  })
}

test "--reads needs a whole number from 1 up, and a raw file" with scenarios {
  wrong = each("0", "-1", "1.5", "1e3", "two", "")
  on_machine(() => {
    refused = run_command("pack - out {pair} --reads {wrong}", input: "aAbA")
    expect refused.exit_code == 2 and refused.stdout == "" and refused.stderr.contains("--reads")
    expect run_command("pack - out --fits --reads 2")
      == says(2, "--reads can't be given with --fits (see --help)")

    expect read_file_bytes("out") is none
  })
}

test "an input that can't be used leaves no output" with scenarios {
  with_exposure(() => {
    expect run_command("unpack raw out") == says(1, "this isn't a packed exposure")
    expect run_command("pack missing out {shape}") == says(1, "\"missing\": no such file or folder")
    expect read_file("out") is none
  })
}

test "a folder that's given as the raw file doesn't block the retry" with scenarios {
  on_machine(() => {
    is_folder = says(1, "\"night\": it's a folder")
    write_file("night/first.raw", "@ A @$A$@(A(")
    write_file("night/second.raw", "B0C0B4C4B8C")
    expect run_command("pack night night.ramp {pair}") == is_folder
    expect run_command("pack night/first.raw night.ramp {pair}") == CommandResult {}
    expect run_command("pack night/second.raw night.ramp {pair}")
      == says(1, "\"night.ramp\": it already exists")

    expect run_command("pack night night.ramp {pair}") == is_folder
    expect run_command("unpack night.ramp -") == CommandResult { stdout: "@ A @$A$@(A(" }
    expect run_command("pack night - {pair}") == is_folder
    expect run_command("pack night/second.raw second.ramp {pair}")
      == says(0, "the last read has only 3 of 4 bytes, which were kept")

    expect run_command("unpack second.ramp -") == CommandResult { stdout: "B0C0B4C4B8C" }
  })
}

test "no command creates or prints anything for a name that isn't a file's" with scenarios {
  with_exposure(() => {
    write_file("night/raw", contents("raw"))
    input = each("night", "night/", ".", "missing", "night/missing", "raw/below")
    output = each("out", "-")
    outcome = run_command(
      each(
        "pack {input} {output} {shape}",
        "pack {input} {output} --fits",
        "unpack {input} {output}",
        "rays {input}",
      )
    )
    expect outcome.exit_code == 1 and outcome.stdout == ""
    expect read_file_bytes("out") is none
  })
}

test "a FITS file that's refused says why, and leaves no output" with scenarios {
  (file, reason) = each(
    (filler(100), "this isn't a FITS file"),
    (copy primary(16, [6, 1, 2])[..2879], "a FITS header is cut short, before any cube's counts"),
    (primary(16, [6, -1, 2]), "a FITS header has no usable NAXIS2, so the cube can't be found"),
    (primary(8, [1 << 40]), "there's no 16-bit cube whose header ends within the first 16 MiB"),
    (primary(16, [6, 65_536, 2]), "the cube is 6 by 65536, and neither may be over 65535"),
    (primary(16, [7, 1, 2]), "the cube's width, 7, isn't a multiple of --channels"),
  )
  on_machine(() => {
    expect run_command("pack - {each("out", "-")} --fits --channels 2", input: file)
      == says(1, reason)
    expect read_file_bytes("out") is none
  })
}

test "a file that exists is left alone" with scenarios {
  with_exposure(() => {
    write_file("precious", "last night")
    command =
      each("simulate precious {shape}", "pack raw precious {shape}", "unpack packed precious")
    expect run_command(command) == says(1, "\"precious\": it already exists")
    expect read_file("precious") == "last night"
  })
}

test "an output that exists is refused without waiting for the camera" with scenarios {
  with_exposure(() => {
    packer = start_command("pack - packed {each(shape, "--fits")}")
    expect packer.wait_for_exit(100ms) == 1
    expect packer.stderr() == "rampack: \"packed\": it already exists\n"
  })
}

test "of two packers with the same output, one is refused and the other is unharmed"
    with scenarios {
  with_exposure(() => {
    packers = [start_command("pack raw both {shape}"), start_command("pack raw both {shape}")]
    expect packers.map(packer => packer.wait_for_exit(1m) else -1).sorted() == [0, 1]
    expect contents("both") == contents("packed")
  })
}

test "of two packers that wait for a header with the same output, the later is refused"
    with scenarios {
  on_machine(() => {
    later = start_command("pack - both {as_fits}")
    scenarios.wait(1s)
    expect run_command("pack - both {as_fits}", input: cube_file()) == CommandResult {}
    later.type_bytes(cube_file(0))
    expect later.wait_for_exit(1m) == 1
    expect later.stderr() == "rampack: \"both\": it already exists\n"
    expect unpacked("both") == (0, cube_file())
  })
}
