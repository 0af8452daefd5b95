// Files in each version of the format. If a sample isn't restored, files that were packed earlier
// can't be read, and the format needs a new version.

import crc
import server/scenarios { CommandResult, run_command, write_file }
import ./helpers { contents, from_hex, on_machine, says, with_exposure }

const version1: [u8] = embed "../samples/version1.ramp"
const version1_defects: [u8] = embed "../samples/version1_defects.ramp"
const version2: [u8] = embed "../samples/version2.ramp"
const version3: [u8] = embed "../samples/version3.ramp"
const version4: [u8] = embed "../samples/version4.ramp"

test "a file in version 1 of the format is restored" with scenarios {
  with_exposure(() => {
    expect run_command("unpack - restored", input: version1) == CommandResult {}
    expect contents("restored").size == 15120 and crc.crc32(0, contents("restored")) == 0x4af665d5
  })
}

// This has dead, saturated and hot pixels, and a garbled read that's kept raw.
test "a file with defects in version 1 or 3 of the format is restored" with scenarios {
  packed = each(version1_defects, version3)
  on_machine(() => {
    expect run_command("unpack - restored", input: packed) == CommandResult {}
    expect contents("restored").size == 18432 and crc.crc32(0, contents("restored")) == 0x79538361
  })
}

// This has two ramps, and some bytes after them.
test "a file in version 2 or 4 of the format is restored" with scenarios {
  packed = each(version2, version4)
  on_machine(() => {
    expect run_command("unpack - restored", input: packed) == CommandResult {}
    expect contents("restored").size == 4423 and crc.crc32(0, contents("restored")) == 0x1f077204
  })
}

test "a later version of the format is named" with scenarios {
  with_exposure(() => {
    var packed = contents("packed")
    packed[4] = 5
    packed.store_le32(12, crc.crc32c(0, packed[..12]))
    expect run_command("unpack - -", input: packed)
      == says(1, "the file is in version 5 of the format, which is unknown")
  })
}

test "a file in version 1 that stops early gives its complete reads" with scenarios {
  packed = from_hex([
    "52414d5001000100030001006a2c7930",
    "000000000e0000000000000073105e083867376f0e71086d00000000545879654f62",
    "000000000e000000000000007f7a745c702b1c47030f265600000000784a76524e6a",
    "000000000e0000000000000075501c3a0e395d5b14065c5c000000005a454a6459",
  ])
  on_machine(() => {
    write_file("old.ramp", packed)
    expect run_command("unpack old.ramp -") == CommandResult {
      ..says(3, "the file stops early, after 2 complete reads"),
      stdout: "TXyeObxJvRNj",
    }
  })
}

test "a later version is named from its header alone" with scenarios {
  on_machine(() => {
    expect run_command("unpack - -", input: from_hex(["52414d50050005000200050014525e30"]))
      == says(1, "the file is in version 5 of the format, which is unknown")
  })
}
