// Reads the current roots, which are ids in decimal with whitespace between them. There may be more
// of them than memory holds.
import io
import ./spool { Spool }

pub data BadRoot { line_number: Int }

BadRoot is Shown {
  fn text(self) -> LogLine {
    "line {@line_number} of the roots: an id must be a whole number below 2^64"
  }
}

fn append_digit(id: u64, byte: u8) -> u64? {
  digit = try byte.to_digit(10)
  (try id.checked_mul(10)).checked_add(u64(digit))
}

// Adds each root to the spool, in order.
pub fn read_into(edit ids: Spool, file: io.File, buffer_size: Size) {
  require buffer_size > 0

  var buffer = List.filled(buffer_size, u8(0)), offset = 0, line_number = 1
  var unfinished: u64? = none
  loop {
    size = file.read_at(offset, edit buffer)
    if size == 0 { break }
    offset += size

    for byte in buffer[..size] {
      if byte.is_space() {
        if unfinished.take() is some(id) { ids.add(id) }
        if byte == '\n' { line_number += 1 }
      } else {
        unfinished = append_digit(unfinished else 0, byte) else fail BadRoot { line_number }
      }
    }
  }

  if unfinished is some(id) { ids.add(id) }
}
