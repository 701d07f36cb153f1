// Lets several cores each prepare a piece of work, and then finish the pieces in order.
import cores
import tasks
import ./gauge { Gauge }

// Pieces are numbered from 0.
type Counts { given: Size = 0, finished: Size = 0, has_sleepers: Bool = false }

fn Counts.next_piece(edit self) -> Size {
  @given += 1
  @given - 1
}

fn Counts.is_turn_of(self, piece: Size) -> Bool { @finished == piece }

fn Counts.ask_to_be_woken(edit self, piece: Size) -> Bool {
  @has_sleepers = true
  @is_turn_of(piece)
}

// Returns the caller's next piece, and whether any core has to be woken.
fn Counts.finish(edit self) -> (Size, Bool) {
  @finished += 1
  (@next_piece(), replace(edit @has_sleepers, false))
}

locked port Turns = Counts { next_piece, is_turn_of, ask_to_be_woken, finish }

// A turn usually comes sooner than a sleeping core could be woken, so it looks this often first.
const max_looks = 1000

// Each core makes a buffer. For each piece that it takes, it calls `prepare`, and then `finish`
// once that has been called for every earlier piece.
pub fn in_order<E: Copy>(
  piece_count: Size,
  core_count: Size,
  buffer_size: Size,
  looks: Size = max_looks,
  prepare: concurrent fn(Size, edit [u8]) fails E,
  finish: concurrent fn(Size, [u8]) fails E,
) {
  if core_count == 1 {
    var buffer = List.filled(buffer_size, u8(0))
    for piece in 0..piece_count {
      prepare(piece, edit buffer)
      finish(piece, buffer)
    }

    return
  }

  moved_on = tasks.Notify.new()
  with Turns = Counts {} {
    _ = cores.map(List.filled(core_count, 0), _ => {
      Gauge.core_begins()
      var buffer = List.filled(buffer_size, u8(0)), piece = Turns.next_piece()
      Gauge.look()
      while piece < piece_count {
        prepare(piece, edit buffer)

        // The wait is canceled only when another core has failed.
        if not wait_for_turn(piece, looks, moved_on) { return }
        finish(piece, buffer)
        (next, has_sleepers) = Turns.finish()
        if has_sleepers { moved_on.wake_all() }
        piece = next
      }
    })
  }

  Gauge.cores_end()
}

fn wait_for_turn(piece: Size, looks: Size, moved_on: tasks.Notify) -> Bool {
  for _ in 0..looks {
    if Turns.is_turn_of(piece) { return true }
  }

  moved_on.wait_until(() => Turns.ask_to_be_woken(piece))
}
