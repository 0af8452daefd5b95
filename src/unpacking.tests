import system { FakeDisk, FakeStdin }
import ./detector { Detector }
import ./framing { Kind }
import ./packing { Packing }

with Fs, Disk, FileInfo, FileControl = FakeDisk.new(), Stdin = FakeStdin.new([])

const pair = Detector { width: 2, height: 1, channels: 1 }

test "the pieces of a FITS file come back in order, and only its reads are counted" (
  pieces: List<(Kind, [u8; 4])>,
  unfinished: List<u8>,
) {
  var packing = Packing.create("packed", :fits, pair), expected = List<Unpacked>()
  for (kind, bytes) in pieces {
    if kind is :end { break }
    packing.add(kind, bytes)
    expected.push(if kind is :verbatim { :verbatim(copy bytes[..]) } else { :read(copy bytes[..]) })
  }

  packing.finish(unfinished)
  var unpacking = Unpacking.open("packed")
  for piece in expected { expect unpacking.next() == piece }
  expect unpacking.next() == :end(unfinished)
  expect unpacking.reads == expected.count(piece => piece is :read(_))
}
