import system { FakeDisk }
import ./helpers { file_with }

with Fs, Disk, FileInfo, FileControl = FakeDisk.new()

fn pattern(size: Size) -> List<u8> { List.filled_by(size, i => u8(i % 251)) }

test "words and pieces may cross the buffer's edge" {
  bytes = pattern(3 * block_size + 5)
  file = file_with(bytes)
  var reader = Reader(file, bytes.size, each(block_size, 2 * block_size + 1, 9 * block_size))
  reader.request(Extent { start: 0, end: bytes.size })
  at = block_size - each(0..=8)
  expect reader.word(at) == bytes.load_le64(at)

  var rest = List<u8>()
  reader.each_piece(at + 8, bytes.size, piece => rest.extend(piece))
  expect rest == bytes[at + 8..]
  expect reader.blocks_read == 4
}

test "a seek reads only its own blocks, and none twice" {
  bytes = pattern(9 * block_size)
  file = file_with(bytes)
  var reader = Reader(file, bytes.size, each(block_size, 9 * block_size))
  for at in [block_size, block_size + 8, 2 * block_size - 3, 7 * block_size] {
    reader.request(Extent { start: at, end: at + 8 })
    expect reader.word(at) == bytes.load_le64(at)
  }

  expect reader.blocks_read == 3
}

test "a file that has become shorter is refused" {
  file = file_with(pattern(100))
  var reader = Reader(file, 100, block_size)
  io.open_to_write("in").resize(50)
  reader.request(Extent { start: 0, end: 8 })
  expect reader.word(0) fails io.Error { reason: :changed, .. }
}
