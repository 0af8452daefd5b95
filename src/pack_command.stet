// The `pack` command, which saves each piece of its input as it arrives.

part proofs/pack_command

import io
import sockets
import tasks
import ./detector { Extent }
import ./fits { Cube }
import ./input { Input }
import ./options { ReadCount, Shape }
import ./output { Output }
import ./packing { Packing }
import ./plan { Piece, Plan }
import ./warnings { warn_if_left_out, warn_if_short }

// Why the packed file was ended: the input had no more, or `--reads` wanted no more.
type Ending = input_ended | limit_reached

// Ctrl-C mustn't lose a read that has already arrived, so it takes effect at the next wait for
// input. The file then has no end record, since the input may have had more. But once it has
// all that `--reads` asked for, there's nothing left to stop.
//
// There's no time limit, since any would lose reads to an output that's slow enough.
pub fn pack_until_stopped(raw: Path?, packed: Path?, shape: Shape) {
  (ending, received) =
    sockets.until_signal([:int, :term, :hup], forever, () => pack(raw, packed, shape))

  if received is some(signal) and ending is :input_ended { Signals.exit_with_signal(signal) }
}

fn pack(raw: Path?, packed: Path?, shape: Shape) -> Ending {
  // It only writes the end, or succeeds, once the input has ended, which a changed file never does.
  claim before Packing.finish(_, _) {
    last Input.fill(_, wanted, _) returned buffered and buffered < wanted
  }

  claim if succeeds { Packing.finish returned _ }

  // The end has all the bytes that the pieces left, up to the end of the input. After the last read
  // that was asked for, it has none.
  claim before Packing.finish(so_far, rest) {
    if shape.asked_bytes() is some(asked) and so_far.taken + rest.size >= asked {
      so_far.taken == asked and rest.is_empty()
    } else {
      last io.Reader.fill(reader, _) returned _
        and reader.position() == so_far.taken
        and reader.buffered() == rest
    }
  }

  // It never waits for a byte that comes after the last read that was asked for.
  claim before io.Reader.fill(reader, wanted) {
    if shape.asked_bytes() is some(asked) { reader.position() + wanted <= asked }
  }

  // A FITS file that's refused leaves no output.
  claim before Packing.create(_, _, _) { not shape.fits or find_cube returned _ }

  var input = Input.open(raw, shape.limit())
  plan = make_plan(edit input, packed, shape)
  var packing =
    tasks.uncanceled(forever, () => Packing.create(packed, plan.format(), plan.detector()))
  save_pieces(edit input, edit packing, plan)

  if input.is_at_limit() {
    finish_at_limit(edit packing, input, is_named: raw is not none)
    return :limit_reached
  }

  proof a_whole_read_is_left(packing.taken, shape.reads else 0, plan.detector().read_bytes())
  finish_with_rest(edit packing, input, plan, shape.reads)
  :input_ended
}

fn make_plan(edit input: Input, packed: Path?, shape: Shape) -> Plan {
  if shape.detector() is some(detector) { return :raw(detector) }

  // The cube's header may be long in coming, and a name that's taken shouldn't wait for it.
  Output.refuse_if_taken(packed)
  :fits(find_cube(edit input, shape.channels))
}

// Leaves all that it has looked at in the input's buffer.
fn find_cube(edit input: Input, channels: Extent) -> Cube {
  var search = fits.Search(channels)
  loop {
    _ = input.fill(search.wanted(), saved: 0)
    if search.advance(input.reader.buffered()) is some(cube) { return cube }
  }
}

spec fn is_between_reads(plan: Plan, at: Int) -> Bool {
  plan is not :raw(detector) or at % detector.read_bytes() == 0
}

// Saves each piece as it arrives, until the input ends or reaches its limit.
fn save_pieces(edit input: Input, edit packing: Packing, plan: Plan) {
  proved require packing.taken == input.reader.position() and is_between_reads(plan, packing.taken)

  loop {
    invariant packing.taken == input.reader.position() and is_between_reads(plan, packing.taken)
    invariant input.limit == old input.limit

    at = input.reader.position()
    piece = plan.piece_at(at)
    buffered = input.fill(piece.size, saved: plan.reads_before(at)) catch io.Error(e) {
      if e.reason is :canceled { save_trailer_so_far(input, edit packing, piece) }
      fail e
    }

    if buffered < piece.size { return }
    save_buffered_pieces(edit input, edit packing, plan)

    // Reading a file never waits, so a signal would go unnoticed. The next `fill` acts on it.
    _ = tasks.yield_now()
  }
}

// Unlike part of a read, part of what follows the cube can be restored, so a signal saves that.
fn save_trailer_so_far(input: Input, edit packing: Packing, piece: Piece) {
  if piece.kind is not :verbatim { return }
  tasks.uncanceled(forever, () => packing.add(:verbatim, input.buffered()))
}

fn save_buffered_pieces(edit input: Input, edit packing: Packing, plan: Plan) {
  proved require packing.taken == input.reader.position() and is_between_reads(plan, packing.taken)

  // The pieces are the input's bytes in order, cut as the plan says, and none is skipped unsaved.
  claim before Packing.add(so_far, kind, bytes, _) {
    start = so_far.taken - (old input).reader.position()
    piece = plan.piece_at(so_far.taken)
    kind == piece.kind
      and bytes.size == piece.size
      and (old input).reader.buffered().slice(start, start + bytes.size) == bytes
  }

  // A sync is only put off after a request to stop, and never past the last piece.
  claim before Packing.add(_, _, _, syncs) { syncs or last is_asked_to_stop returned true }
  claim if succeeds {
    Packing.add never called or last Packing.add(syncs: true) returned _
  }

  claim if succeeds {
    packing.taken == input.reader.position() and is_between_reads(plan, packing.taken)
  }

  loop {
    invariant packing.taken == input.reader.position() and is_between_reads(plan, packing.taken)
    invariant (old input).reader.buffered().slice(
      input.reader.position() - (old input).reader.position(),
      (old input).reader.buffered().size,
    ) == input.reader.buffered()

    invariant Packing.add never called
      or last Packing.add(syncs: true) returned _
      or input.buffered().size >= plan.piece_at(input.reader.position()).size

    piece = plan.piece_at(input.reader.position())
    if input.buffered().size < piece.size { return }

    // Whoever asked to stop is waiting, and a backlog can be millions of reads.
    next = plan.piece_at(input.reader.position() + piece.size)
    syncs = input.buffered().size < piece.size + next.size or not is_asked_to_stop()
    tasks.uncanceled(forever, () => packing.add(piece.kind, input.buffered()[..piece.size], syncs))
    input.reader.skip(piece.size)
  }
}

// A claim can't name a function in `tasks`, and the one on syncs above has to name this question.
fn is_asked_to_stop() -> Bool { tasks.is_canceled() }

// The exposure is whole, so a request to stop mustn't keep it from saying so.
fn finish_at_limit(edit packing: Packing, input: Input, is_named: Bool) {
  tasks.uncanceled(forever, () => packing.finish([]))
  if is_named { warn_if_left_out(input) }
}

// What's left of the input is less than a piece, and goes in the end record.
fn finish_with_rest(edit packing: Packing, input: Input, plan: Plan, wanted_reads: ReadCount?) {
  packing.finish(input.buffered())
  warn_if_short(plan, input.reader, wanted_reads)
}
