// The `pack` command, which saves each piece of its input as it arrives.

part proofs/pack_command

import io
import sockets
import tasks
import ./detector { Extent }
import ./fits { Cube }
import ./input { Input }
import ./options { Shape }
import ./output { Output }
import ./packing { Packing }
import ./plan { Plan }
import ./warnings { warn_if_left_out, warn_if_short }

// Ctrl-C mustn't lose a read that has already arrived, so it takes effect at the next wait for
// input. The file then has no end record, since the input may have had more. But once it has
// all that `--reads` asked for, there's nothing left to stop.
//
// There's no time limit, since any would lose reads to an output that's slow enough.
pub fn pack_until_stopped(raw: Path?, packed: Path?, shape: Shape) {
  (has_reached_limit, received) =
    sockets.until_signal([:int, :term, :hup], forever, () => pack(raw, packed, shape))

  if received is some(signal) and not has_reached_limit { Signals.exit_with_signal(signal) }
}

// Returns whether it saved as many reads as `--reads` asked for.
fn pack(raw: Path?, packed: Path?, shape: Shape) -> Bool {
  // It only writes the end, or succeeds, once the input has ended, which a changed file never does.
  claim before Packing.finish(_, _) {
    last Input.fill(_, wanted, _) returned buffered and buffered < wanted
  }

  claim if succeeds { Packing.finish returned _ }

  // The end has all the bytes that the pieces left, up to the end of the input. After the last read
  // that was asked for, it has none.
  claim before Packing.finish(so_far, rest) {
    if shape.asked_bytes() is some(asked) and so_far.taken + rest.size >= asked {
      so_far.taken == asked and rest.is_empty()
    } else {
      last io.Reader.fill(reader, _) returned _
        and reader.position() == so_far.taken
        and reader.buffered() == rest
    }
  }

  // It never waits for a byte that comes after the last read that was asked for.
  claim before io.Reader.fill(reader, wanted) {
    if shape.asked_bytes() is some(asked) { reader.position() + wanted <= asked }
  }

  // A FITS file that's refused leaves no output.
  claim before Packing.create(_, _, _) { not shape.fits or find_cube returned _ }

  var input = Input.open(raw, shape.limit())
  plan: Plan = if shape.detector() is some(detector) {
    :raw(detector)
  } else {
    Output.refuse_if_taken(packed)
    :fits(find_cube(edit input, shape.channels))
  }

  var packing =
    tasks.uncanceled(forever, () => Packing.create(packed, plan.format(), plan.detector()))
  loop {
    invariant packing.taken == input.reader.position()
    invariant input.limit == shape.limit()
    invariant is_between_reads(plan, packing.taken)

    at = input.reader.position()
    piece = plan.piece_at(at)
    buffered = input.fill(piece.size, saved: plan.reads_before(at)) catch io.Error(e) {
      // Unlike part of a read, part of what follows the cube can be restored.
      if e.reason is :canceled and piece.kind is :verbatim {
        tasks.uncanceled(forever, () => packing.add(:verbatim, input.buffered()))
      }

      fail e
    }

    if buffered < piece.size { break }
    save_buffered_pieces(edit input, edit packing, plan)

    // Reading a file never waits, so a signal would go unnoticed. The next `fill` acts on it.
    _ = tasks.yield_now()
  }

  if input.is_at_limit() {
    tasks.uncanceled(forever, () => packing.finish([]))
    if raw is not none { warn_if_left_out(input) }
    return true
  }

  proof a_whole_read_is_left(packing.taken, shape.reads else 0, plan.detector().read_bytes())
  packing.finish(input.buffered())
  warn_if_short(plan, input.reader, shape.reads)
  false
}

// Leaves all that it has looked at in the input's buffer.
fn find_cube(edit input: Input, channels: Extent) -> Cube {
  var search = fits.Search(channels)
  loop {
    _ = input.fill(search.wanted(), saved: 0)
    if search.advance(input.reader.buffered()) is some(cube) { return cube }
  }
}

spec fn is_between_reads(plan: Plan, at: Int) -> Bool {
  plan is not :raw(detector) or at % detector.read_bytes() == 0
}

fn save_buffered_pieces(edit input: Input, edit packing: Packing, plan: Plan) {
  proved require packing.taken == input.reader.position() and is_between_reads(plan, packing.taken)

  // The pieces are the input's bytes in order, cut as the plan says, and none is skipped unsaved.
  claim before Packing.add(so_far, kind, bytes, _) {
    start = so_far.taken - (old input).reader.position()
    piece = plan.piece_at(so_far.taken)
    kind == piece.kind
      and bytes.size == piece.size
      and (old input).reader.buffered().slice(start, start + bytes.size) == bytes
  }

  // A sync is only put off after a request to stop, and never past the last piece.
  claim before Packing.add(_, _, _, syncs) { syncs or last is_asked_to_stop returned true }
  claim if succeeds {
    Packing.add never called or last Packing.add(syncs: true) returned _
  }

  claim if succeeds {
    packing.taken == input.reader.position() and is_between_reads(plan, packing.taken)
  }

  loop {
    invariant packing.taken == input.reader.position() and is_between_reads(plan, packing.taken)
    invariant (old input).reader.buffered().slice(
      input.reader.position() - (old input).reader.position(),
      (old input).reader.buffered().size,
    ) == input.reader.buffered()

    invariant Packing.add never called
      or last Packing.add(syncs: true) returned _
      or input.buffered().size >= plan.piece_at(input.reader.position()).size

    piece = plan.piece_at(input.reader.position())
    if input.buffered().size < piece.size { return }

    // Whoever asked to stop is waiting, and a backlog can be millions of reads.
    next = plan.piece_at(input.reader.position() + piece.size)
    syncs = input.buffered().size < piece.size + next.size or not is_asked_to_stop()
    tasks.uncanceled(forever, () => packing.add(piece.kind, input.buffered()[..piece.size], syncs))
    input.reader.skip(piece.size)
  }
}

fn is_asked_to_stop() -> Bool { tasks.is_canceled() }
