// What `pack` says when it succeeds, but its input had more or less than was expected.

import io
import ./input { Input }
import ./options { ReadCount }
import ./plan { Plan }

pub fn warn_if_left_out(input: Input) {
  opened = input.opened else return
  taken = input.reader.position()
  if opened.size > taken {
    Log.line(
      "rampack: the reads take {taken} of the file's {opened.size} bytes, and the rest was left out"
    )
  }
}

// The input has ended, and what's in its buffer is less than a piece.
pub fn warn_if_short(plan: Plan, input: io.Reader, wanted_reads: ReadCount?) {
  reads = plan.reads_before(input.position())
  match plan {
    :raw(detector) => {
      (unfinished, size) = (input.buffered().size, detector.read_bytes())
      if unfinished > 0 {
        Log.line("rampack: the last read has only {unfinished} of {size} bytes, which were kept")
      }

      if wanted_reads is some(wanted) {
        Log.line(
          "rampack: the input ends early, with {reads} of {wanted} reads complete, and every byte was kept"
        )
      }
    }
    :fits(cube) => {
      if reads < cube.reads() {
        Log.line(
          "rampack: the cube ends early, with {reads} of {cube.reads()} reads complete, and every byte was kept"
        )
      }
    }
  }
}
