// Gathers small writes into large ones, in a buffer whose size the caller chooses.
import io

// Calls `fill` with a function that writes. `flush` gets all that's written, in pieces of at most
// `size` bytes, by the time that this returns.
pub fn with_buffer<E>(
  size: Size,
  flush: fn([u8]) fails io.Error,
  fill: fn(fn([u8]) fails io.Error) fails E | io.Error,
) {
  require size > 0

  var buffer = List.filled(size, u8(0)), filled = 0
  fill(bytes => {
    var rest = bytes
    while rest.size > size - filled {
      buffer[filled..].copy_from(rest[..size - filled])
      flush(buffer)
      rest = rest[size - filled..]
      filled = 0
    }

    buffer[filled..filled + rest.size].copy_from(rest)
    filled += rest.size
  })

  if filled > 0 { flush(buffer[..filled]) }
}

test "all that's written is flushed, in order" (writes: List<List<u8>>) {
  size = each(1, 3, 100)
  var pieces = List<List<u8>>()
  with_buffer(size, piece => pieces.push(copy piece), write => for bytes in writes { write(bytes) })
  expect pieces.flatten() == writes.flatten()
  expect pieces.all(piece => 0 < piece.size <= size)
}

test "whenever it stops, just the first few writes have been flushed" (writes: List<List<u8>>) {
  var ends = Set.of([0]), written = 0, flushed = 0
  for bytes in writes {
    written += bytes.size
    ends.add(written)
  }

  with_buffer(
    each(1, 3, 100),
    piece => {
      flushed += piece.size
      expect ends.has(flushed)
    },
    write => for bytes in writes { write(bytes) },
  )
}
