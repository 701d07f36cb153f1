import system { FakeDisk }
import ./helpers { blocks_moved, read_numbers }

with Fs, Disk, FileInfo, FileControl = FakeDisk.new()

test "a spool gives back each batch of numbers" (batches: List<List<u64>>, width: Width) {
  var spool = Spool(".", width, each(min_buffer, 50, 4096))
  for i, words in batches {
    batch = words.map(word => word >> (64 - 8 * width))
    if i % 3 == 1 { spool.clear() }
    start = spool.end()
    if i % 2 == 0 {
      for number in batch { spool.add(number) }
    } else {
      spool.add_each(batch.size, at => batch[at])
    }

    expect read_numbers(spool, spool.since(start)) == batch
    if i % 4 == 2 { spool.resize_buffer(min_buffer + i) }
    var cursor = Cursor(spool.since(start), min_cursor + 11), traffic = Traffic {}
    for number in batch { expect cursor.next(spool, edit traffic) == number }
    expect cursor.is_done()
  }
}

test "numbers are changed in place, and their neighbors aren't" (width: Width) {
  var spool = Spool(".", width, 40), traffic = Traffic {}
  for number in 0..50 { spool.add(u64(number)) }
  var cursor = Cursor(spool.all().slice(10, 47), each(min_cursor, 110, 1000))
  while cursor.load(spool, edit traffic) {
    cursor.change_loaded(number => number + 200)
    cursor.store_changed(edit spool)
  }

  expected = List.filled_by(50, i => u64(if 10 <= i < 47 { i + 200 } else { i }))
  expect read_numbers(spool, spool.all()) == expected
}

test "a spool uses the disk only when its buffer is full" {
  var spool = Spool(".", 8, block_size), traffic = Traffic {}
  for word in 0..512 { spool.add(u64(word)) }
  spool.each(spool.all(), 2 * block_size, edit traffic, _ => {})
  expect blocks_moved(spool, traffic) == (0, 0)

  spool.add(512)
  spool.each(spool.all(), 2 * block_size, edit traffic, _ => {})
  expect blocks_moved(spool, traffic) == (1, 1)
  expect io.list_names(".") == []
}
