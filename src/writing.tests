import system { FakeDisk }

with Fs, Disk, FileInfo, FileControl = FakeDisk.new()

test "a writer fills its range, and nothing else" (start: u8, pieces: List<(List<u8>, u64)>) {
  file = io.open_to_write("out")
  expected = pieces.flat_map(((bytes, word)) => concat([bytes, word.le_bytes(), [255; 24]]))
  file.add(List.filled(start + expected.size + 9, u8(1)))
  var writer = Writer(file, start, each(8, 13, 100))
  for (bytes, word) in pieces {
    writer.add(bytes)
    writer.add_word(word)
    writer.add_changed_words([0; 24], zero => ~zero)
  }

  expect writer.finish() == start + expected.size
  expect file.read_all() == concat([List.filled(start, u8(1)), expected, [u8(1); 9]])
}

test "a large file is synced while it's written, and a sync that fails is a failure" {
  file = io.open_to_write("out")
  syncs = Disk.sync_yielding.calls.size
  streaming(file, min_streamed_size, () => { _ = tasks.sleep(10ms) })
  expect Disk.sync_yielding.calls.size > syncs

  Disk.sync_yielding.answer_next(:failed(:full))
  expect streaming(file, min_streamed_size, () => { _ = tasks.sleep(10ms) }) fails io.Error {
    reason: :full,
    ..,
  }
}
