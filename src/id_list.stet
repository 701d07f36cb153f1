// Reads ROOTS or IDS, each of which is ids in decimal with whitespace between them. There may be
// more of them than memory holds.
import io
import ./budget { must_fit, resting_buffer }
import ./object_file { id_size }
import ./spool { Spool }

// Which list it is, for messages.
pub type Role = roots | ids(name: Text)

pub data BadId { role: Role, line_number: Int }

BadId is Shown {
  fn text(self) -> LogLine {
    list: LogLine = match @role {
      :roots => "the roots"
      :ids(name) => "the ids {name}"
    }

    "line {@line_number} of {list}: an id must be a whole number below 2^64"
  }
}

// Returns the ids in order.
pub fn read(file: io.File, role: Role, scratch_folder: Path, memory: Size) -> Spool {
  size = memory / 2
  var ids = Spool(scratch_folder, id_size, size)
  must_fit(ids.buffer_size() + size, memory)
  read_into(edit ids, file, role, size)
  ids.resize_buffer(resting_buffer)
  ids
}

fn append_digit(id: u64, byte: u8) -> u64? {
  digit = try byte.to_digit(10)
  (try id.checked_mul(10)).checked_add(u64(digit))
}

fn read_into(edit ids: Spool, file: io.File, role: Role, buffer_size: Size) {
  require buffer_size > 0

  var buffer = List.filled(buffer_size, u8(0)), offset = 0, line_number = 1
  var unfinished: u64? = none
  loop {
    size = file.read_at(offset, edit buffer)
    if size == 0 { break }
    offset += size

    for byte in buffer[..size] {
      if byte.is_space() {
        if unfinished.take() is some(id) { ids.add(id) }
        if byte == '\n' { line_number += 1 }
      } else {
        unfinished = append_digit(unfinished else 0, byte) else fail BadId { role, line_number }
      }
    }
  }

  if unfinished is some(id) { ids.add(id) }
}
