// FITS files, and the ramps of their cubes.

import server/scenarios { CommandResult, run_command, write_file }
import ../fits_files { card, extension, header_of, padded, primary, size_cards, stored }
import ./helpers {
  Ramp, as_fits, boundaries, contents, cube_end, cube_file, front_bytes, on_machine, read_bytes,
  says, shape, unpacked,
}

fn unsigned_cards() -> List<Text> { [card("BZERO", "32768"), card("BSCALE", "1")] }

// The counts of 3 x 1 pixels in 12 reads. The last pixel is hit in read 10.
const hit_ramp = " @ @ @$@$@ B(@(@ D,@,@ F0@0@ H4@4@ J8@8@ L8@<@ N8@@@ P8@D@ R8@H@$T8@L@$V"

test "a primary cube comes back with its header, padding and stray bytes, and lists its ray"
    with scenarios {
  on_machine(() => {
    others: List<Text> = [
      "OBJECT  = 'M 42    '           / Orion",
      card("ENDTIME", "120"),
      "COMMENT NAXIS3  = 99",
    ]
    file = concat([
      primary(16, [3, 1, 12], unsigned_cards() + others),
      padded(hit_ramp, ' '),
      "stray bytes\n",
    ])
    write_file("one.fits", file)
    expect run_command("pack one.fits one.ramp --fits") == CommandResult {}
    expect unpacked("one.ramp") == (0, file)
    expect run_command("rays one.ramp") == CommandResult { stdout: "read,x,y,step\n10,2,0,1024\n" }
  })
}

test "a piped cube behind a table has its reads numbered on through its ramps" with scenarios {
  on_machine(() => {
    columns: List<Text> = [
      card("PCOUNT", "0"),
      card("GCOUNT", "1"),
      card("TFIELDS", "1"),
      "TFORM1  = '8A     '",
    ]
    ramps = concat([
      " @ @ @0@$@$@ B0@(@(@ D0@,@,@ F0@0@0@ H0@4@4@ J0@",
      "8@8@ L0@8@<@ N0@8@@@ P0@8@D@ R0@8@H@$T0@8@L@$V0@",
      " @ @ @4@$@$@ B4@(@(@ D4@,@,@ F4@0@0@ H4@4@4@ J4@",
      "8@8@ L4@8@<@ N4@8@@@ P4@8@D@$R4@8@H@$T4@8@L@$V4@",
    ])
    file = concat([
      primary(8, [], [card("EXTEND", "T")]),
      header_of(["XTENSION= 'BINTABLE'"] + size_cards(8, [8, 1]) + columns),
      padded("dither 1", ' '),
      extension("IMAGE", 16, [4, 1, 12, 2]),
      padded(ramps, ' '),
    ])
    expect run_command("pack - two.ramp --fits --channels 2", input: file) == CommandResult {}
    expect unpacked("two.ramp") == (0, file)
    expect run_command("rays two.ramp")
      == CommandResult { stdout: "read,x,y,step\n10,2,0,1024\n21,2,0,1024\n" }
  })
}

test "a file with no cube doesn't block the retry, and a short one is kept whole" with scenarios {
  on_machine(() => {
    short = concat([primary(16, [3, 1, 12], unsigned_cards()), hit_ramp[..33]])
    write_file("flat.fits", primary(16, [3, 1], unsigned_cards()) + padded(hit_ramp[..6], ' '))
    write_file("short.fits", short)
    expect run_command("pack flat.fits out.ramp --fits")
      == says(1, "there's no 16-bit cube whose header ends within the first 16 MiB")

    expect run_command("pack short.fits out.ramp --fits")
      == says(0, "the cube ends early, with 5 of 12 reads complete, and every byte was kept")

    expect unpacked("out.ramp") == (0, short)
  })
}

type RampReads = Int where 1 <= it <= 8

test "each ramp lists the rays, and takes the room, that it would as a raw file" (
  ramps: [Ramp; 3],
  reads: RampReads,
) with scenarios {
  on_machine(() => {
    var file = primary(16, [16, 4, reads, ramps.size]), rays = "read,x,y,step\n", room = file.size
    for i, ramp in ramps {
      file.extend(stored(ramp.raw(reads)))
      expect run_command("pack - ramp{i} {shape}", input: ramp.raw(reads)) == CommandResult {}
      room += contents("ramp{i}").size
      for line in run_command("rays ramp{i}").stdout.lines()[1..] {
        (read, some(rest)) = line.cut(',') else panic("a ray has four columns")
        rays.add("{i * reads + (read.to_int() else panic("a read is a number"))},{rest}\n")
      }
    }

    expect run_command("pack - cube --fits --channels 2", input: file) == CommandResult {}
    expect run_command("rays cube") == CommandResult { stdout: rays }
    expect contents("cube").size <= room
    expect unpacked("cube") == (0, file)
  })
}

test "a FITS file that ends anywhere after the cube's header is kept whole" with scenarios {
  set_time_limit(120s)
  on_machine(() => {
    file = cube_file(3)
    for size in front_bytes..=file.size {
      reads = (size - front_bytes) / read_bytes
      warning = "the cube ends early, with {reads} of 6 reads complete, and every byte was kept"
      expect run_command("pack - {size} {as_fits}", input: file[..size])
        == CommandResult { stderr: if size < cube_end { "rampack: {warning}\n" } else { "" } }
      expect unpacked("{size}") == (0, copy file[..size])
    }
  })
}

test "what follows the cube comes back, however it falls into pieces" with scenarios {
  file = cube_file(each((1 << 20) - 1, 1 << 20, (2 << 20) + 1))
  on_machine(() => {
    expect run_command("pack - cube {as_fits}", input: file) == CommandResult {}
    expect unpacked("cube") == (0, file)
    expect run_command("rays cube").exit_code == 0
  })
}

test "without --fits, a FITS file is packed as a raw one" with scenarios {
  on_machine(() => {
    file = cube_file(0)
    expect run_command("pack - packed {shape}", input: file) == CommandResult {}
    expect contents("packed")[4] == 3
      and boundaries(contents("packed")).size == file.size / read_bytes + 2
    expect unpacked("packed") == (0, file)
  })
}
