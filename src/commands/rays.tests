// What `rays` prints. defects.tests and exposure.tests try the finding of rays on whole fields.

import server/scenarios { CommandResult, run_command, write_file }
import ./helpers { contents, on_machine, read_bytes, says, shape, with_exposure }

test "rays lists a step that was planted, and nothing else" with scenarios {
  with_exposure(() => {
    var raw = contents("raw")
    for read in 3..5 {
      at = read * read_bytes + 2 * (2 * 16 + 9)
      raw.store_le16(at, raw.load_le16(at) + 5000)
    }

    expect run_command("pack - hit {shape}", input: raw) == CommandResult {}
    [title, ray] = run_command("rays hit").stdout.lines() else panic("expected one ray")
    expect title == "read,x,y,step"
    expect ray.strip_prefix("3,9,2,")?.to_int() is some(step) and (step - 5000).abs() < 100
  })
}

// What `rays` prints for one row of pixels, given each one's counts.
fn expect_rays(ramps: [List<Int>], lines: Str) {
  var raw = List<u8>()
  for read in 0..ramps[0].size {
    for ramp in ramps { raw.put_le16(u16(ramp[read])) }
  }

  on_machine(() => {
    expect run_command("pack - row --width {ramps.size} --height 1", input: raw) == CommandResult {}
    expect run_command("rays row") == CommandResult { stdout: "read,x,y,step\n{lines}" }
  })
}

fn climb(reads: Size, rate: Int = 1024, from: Int = 8256, full: Int = 65_535) -> List<Int> {
  List.filled_by(reads, read => min(from + rate * read, full))
}

test "a straight ramp isn't listed when the pixel beside it fills" with scenarios {
  expect_rays([climb(12, full: 16_448), climb(12)], "")
}

test "pixels that fill at different levels aren't listed" with scenarios {
  expect_rays([16_448, 17_984, 19_776, 22_336].map(full => climb(18, full: full)), "")
}

test "ramps that are clipped at one ceiling aren't listed" with scenarios {
  starts = [8256, 8512, 8768, 9024, 9536, 10_816]
  expect_rays(starts.map(from => climb(16, from: from, full: 20_544)), "")
}

test "a ray in a faint pixel is listed beside one that fills" with scenarios {
  var faint = climb(12, rate: 2)
  for edit count in faint[10..] { count += 1024 }
  expect_rays([climb(12, full: 16_448), climb(12), faint], "10,2,0,1024\n")
}

test "a ray right after a dip is listed, and the raw file isn't taken for a packed one"
    with scenarios {
  on_machine(() => {
    write_file("dip.raw", "A0C0E0G0I0K0M0O0Q0S0U/WCYC")
    expect run_command("pack dip.raw dip.ramp --width 1 --height 1") == CommandResult {}
    expect run_command("rays dip.ramp") == CommandResult { stdout: "read,x,y,step\n11,0,0,5120\n" }
    expect run_command("unpack dip.raw -") == says(1, "this isn't a packed exposure")
  })
}
