test "a cube is cut into its headers, its reads and what follows" {
  detector = Detector { width: 3, height: 1, channels: 1 }
  plan = Plan.fits(Cube { start: 5760, detector, ramp_reads: 2, ramps: 2 })
  var at = 0
  for (kind, size, reads) in [
    (Kind.verbatim, 5760, 0),
    (Kind.first_read, 6, 0),
    (Kind.read, 6, 1),
    (Kind.first_read, 6, 2),
    (Kind.read, 6, 3),
    (Kind.verbatim, 1 << 20, 4),
    (Kind.verbatim, 1 << 20, 4),
  ] {
    expect plan.piece_at(at) == Piece { kind, size } and plan.reads_before(at) == reads
    at += size
  }
}
