import system { FakeDisk }
import ./helpers { file_with, read_numbers }

with Fs, Disk, FileInfo, FileControl = FakeDisk.new()

fn parse(text: Str, buffer_size: Size = 3) -> List<u64> {
  var ids = Spool(".", id_size, 16)
  read_into(edit ids, file_with(text), :roots, buffer_size)
  read_numbers(ids, ids.all())
}

test "ids are read wherever the buffer ends" (ids: List<u64>) {
  text = ids.map(id => "{id}").join(each("\n", " \r\n\n"))
  expect parse(text, each(1, 7, 4096)) == ids
}

test "anything but an id is refused" {
  expect parse("18446744073709551615\n") == [u64.max_value()]
  expect parse("1\n\n{each("18446744073709551616", "-1", "2x", "1,2")}\n") fails BadId {
    role: :roots,
    line_number: 3,
  }
}
