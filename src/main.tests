// These tests run the real main on a simulated machine.
import server/scenarios { CommandResult, read_file, read_file_bytes, run_command, write_file }

fn with_tool(scene: fn()) { scenarios.run(main, autostart: false, scene) }

fn contents(path: Str) -> List<u8> { read_file_bytes(path) else panic("{path} is missing") }

test "simulate writes the reads that it's asked for" with scenarios {
  with_tool(() => {
    expect run_command("simulate raw --width 8 --height 4 --reads 5") == CommandResult {}
    expect contents("raw").size == 8 * 4 * 5 * 2
  })
}

test "a shape that no array has is refused" with scenarios {
  with_tool(() => {
    shape =
      each("--width 0 --height 4", "--width 8 --height 65536", "--width 8 --height 4 --channels 3")
    expect run_command("simulate raw {shape}").exit_code == 2
    expect read_file("raw") is none
  })
}

test "a file that exists is left alone" with scenarios {
  with_tool(() => {
    write_file("precious", "last night")
    expect run_command("simulate precious --width 8 --height 4")
      == CommandResult { exit_code: 1, stderr: "rampack: \"precious\": it already exists\n" }
    expect read_file("precious") == "last night"
  })
}
