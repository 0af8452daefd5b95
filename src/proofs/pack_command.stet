// Why `pack` never saves more than the reads that were asked for.

part of pack_command

// The limit never falls inside a read.
proof fn a_whole_read_is_left(at: Int, reads: Int, size: Int) {
  require size > 0
  claim if at % size == 0 and at < reads * size { at + size <= reads * size }
}
