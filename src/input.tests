import system { FakeDisk, FakeStdin }

with Fs, Disk, FileInfo, FileControl = FakeDisk.new(), Stdin = FakeStdin.new([])

// test/changing.py covers the systems that have one.
test "a file on standard input is seen to change where there's no /dev/stdin" {
  Fs.files["raw"] = [1, 2, 3, 4]
  Stdin.open_file.answer_next(:ok(io.open("raw").into_handle()))
  var input = Input.open(none)
  expect input.fill(4, saved: 0) == 4
  input.reader.skip(4)
  expect input.fill(4, saved: 1) == 0

  io.open_to_write("raw").add([5, 6])
  expect input.fill(4, saved: 1) fails InputChanged { saved: 1 }
}
