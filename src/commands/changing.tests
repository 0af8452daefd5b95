// An input file that changes while it's being packed. test/changing.py does this to a real one.

import io
import server/scenarios { write_file }
import ./helpers {
  as_fits, contents, cube_file, cube_reads, front_bytes, on_machine, pack_slowly, patterned,
  read_bytes, shape, unpacked, with_exposure,
}

test "a raw file that grows while it's packed doesn't pass for the whole exposure" with scenarios {
  with_exposure(() => {
    raw = contents("raw")
    packer = pack_slowly(2)
    write_file("raw", concat([raw, raw]))
    expect packer.wait_for_exit(1m) == 1
    expect packer.stderr()
      == "rampack: the raw file changed while it was being packed, and 5 reads were saved\n"

    expect unpacked("live") == (3, raw)
  })
}

// What another program does to the raw file. Offsets wrap around at its size.
type Meddling = append(u16) | cut(u16) | overwrite(u16) | rename | delete | replace

// Returns whether that changed the file's size or its time.
fn Meddling.apply(self) -> Bool {
  scenarios.main_host().run_function(() => {
    file = io.open_to_write("raw", durable: false)
    match self {
      :append(count) => file.add(List.filled(Int(count) + 1, u8(7)))
      :cut(at) => file.resize(Int(at) % file.size())
      :overwrite(at) => file.write_at(Int(at) % file.size(), "x")
      :rename => io.rename("raw", "renamed", durable: false)
      :delete => io.remove("raw", durable: false)
      :replace => io.save("raw", "another exposure", durable: false)
    }
  })

  self is :append(_) | :cut(_) | :overwrite(_)
}

// A file to pack. It has `front` bytes of headers and then the `reads` reads that are wanted. If
// it's left alone, its first `kept` bytes are restored.
data Job { file: List<u8>, options: Text, front: Size = 0, reads: Size, kept: Size }

// The meddling comes once `moment` reads have been saved.
fn Job.expect_success_just_if_unchanged(self, meddling: Meddling, moment: Size) {
  on_machine(() => {
    write_file("raw", @file)
    header_pieces = if @front > 0 { 1 } else { 0 }
    packer = pack_slowly(header_pieces + moment, @options)
    is_changed = meddling.apply()
    exit_code = packer.wait_for_exit(1m)
    (unpack_code, restored) = unpacked("live")
    if not is_changed {
      expect exit_code == 0 and unpack_code == 0 and restored == @file[..@kept]
      return
    }

    expect exit_code == 1 and unpack_code == 3
    saved = (restored.size - @front) / read_bytes
    count = if saved == 1 { "1 read was" } else { "{saved} reads were" }
    expect packer.stderr()
      == "rampack: the raw file changed while it was being packed, and {count} saved\n"

    // No whole read that's still there is lost, and nothing past the last that's wanted is taken.
    now = contents("raw")
    expect restored.size == @front + saved * read_bytes
    expect max(moment, min((now.size - @front) / read_bytes, @reads)) <= saved <= @reads
    expect restored == @file[..restored.size] or restored == now.first_items(restored.size)
  })
}

// The file takes several chunks to read, so a change can be ahead of the packer or behind it.
const long_reads = 40
type ReadsSaved = Int where 0 <= it <= long_reads

test "pack succeeds just if its raw file stayed as it was, and says what it saved if not" (
  meddling: Meddling,
  moment: ReadsSaved,
  ends_partway: Bool,
) with scenarios {
  size = long_reads * read_bytes + (if ends_partway { 7 } else { 0 })
  job = Job { file: patterned(size), options: shape, reads: long_reads, kept: size }
  job.expect_success_just_if_unchanged(meddling, moment)
}

type ReadsWanted = Int where 1 <= it <= long_reads

// The change may come after the last read has been saved, and may only touch what follows it.
test "with --reads too, pack succeeds just if its raw file stayed as it was" (
  meddling: Meddling,
  reads: ReadsWanted,
  moment: ReadsSaved,
) with scenarios {
  file = patterned(long_reads * read_bytes)
  job = Job { file, options: "{shape} --reads {reads}", reads, kept: reads * read_bytes }
  job.expect_success_just_if_unchanged(meddling, min(moment, reads))
}

type CubeReadsSaved = Int where 0 <= it <= cube_reads

test "pack succeeds just if its FITS file stayed as it was, even after the last read" (
  meddling: Meddling,
  moment: CubeReadsSaved,
) with scenarios {
  file = cube_file(5000)
  job = Job { file, options: as_fits, front: front_bytes, reads: cube_reads, kept: file.size }
  job.expect_success_just_if_unchanged(meddling, moment)
}
