// Gathers small writes into large ones, in a buffer whose size the caller chooses.
import io

// Calls `fill` with a function that writes. `flush` gets all that's written by the time that this
// returns. No write is split, so if each is whole lines, a failure never leaves half of one. A
// piece has at most `size` bytes, unless it's a single write.
pub fn with_buffer<E>(
  size: Size,
  flush: fn([u8]) fails io.Error,
  fill: fn(fn([u8]) fails io.Error) fails E | io.Error,
) {
  require size > 0

  var buffer = List.filled(size, u8(0)), filled = 0
  fill(bytes => {
    if filled > 0 and bytes.size > size - filled {
      flush(buffer[..filled])
      filled = 0
    }

    if bytes.size > size { return flush(bytes) }

    buffer[filled..filled + bytes.size].copy_from(bytes)
    filled += bytes.size
  })

  if filled > 0 { flush(buffer[..filled]) }
}

test "all that's written is flushed, in order" (writes: List<List<u8>>) {
  size = each(1, 3, 100)
  var pieces = List<List<u8>>()
  with_buffer(size, piece => pieces.push(copy piece), write => for bytes in writes { write(bytes) })
  expect pieces.flatten() == writes.flatten()
  expect pieces.all(piece => 0 < piece.size <= size or (piece.size > size and writes.has(piece)))
}

test "whenever it stops, just the first few writes have been flushed" (writes: List<List<u8>>) {
  var ends = Set.of([0]), written = 0, flushed = 0
  for bytes in writes {
    written += bytes.size
    ends.add(written)
  }

  with_buffer(
    each(1, 3, 100),
    piece => {
      flushed += piece.size
      expect ends.has(flushed)
    },
    write => for bytes in writes { write(bytes) },
  )
}
