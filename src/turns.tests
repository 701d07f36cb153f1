import sim

type Log { pieces: List<(Int, u8)> = [] }

fn Log.add(edit self, piece: Size, byte: u8) { @pieces.push((piece, byte)) }

fn Log.all(self) -> List<(Int, u8)> { @pieces }

locked port Finished = Log { add, all }

data Unreadable { piece: Size }

// Some pieces take long enough to prepare that the other cores go to sleep.
fn run(core_count: Size, failing: Size) {
  in_order(
    7,
    core_count,
    1,
    looks: 2,
    (piece, edit buffer) => {
      if piece % 3 == 0 { _ = tasks.sleep(5ms) }
      if piece == failing { fail Unreadable { piece } }
      buffer[0] = u8(piece)
    },
    (piece, buffer) => Finished.add(piece, buffer[0]),
  )
}

test "each piece is finished once, in order, with its own buffer" with Finished = Log {} {
  simulate(() => run(each(1, 3), 99))
  expect Finished.all() == List.filled_by(7, piece => (piece, u8(piece)))
}

test "a failure ends the waits of the other cores" with Finished = Log {} {
  expect run(3, 3) fails Unreadable { piece: 3 }
  expect Finished.all().size <= 3
}
