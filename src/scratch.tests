import system { FakeDisk }

with Fs, Disk, FileInfo, FileControl = FakeDisk.new()

test "a spool gives back each batch of words" (batches: List<List<u64>>) {
  var spool = Spool(".", each(8, 28, 4096))
  for batch in batches {
    for word in batch { spool.add(word) }
    expect spool.size() == batch.size

    for _ in 0..2 {
      var words = List<u64>()
      spool.each_word(word => words.push(word))
      expect words == batch
    }

    spool.clear()
  }
}

test "a spool uses the disk only when its buffer is full" {
  var spool = Spool(".", block_size)
  for word in 0..512 { spool.add(u64(word)) }
  spool.each_word(_ => {})
  expect spool.traffic() == Traffic {}

  spool.clear()
  for word in 0..513 { spool.add(u64(word)) }
  spool.each_word(_ => {})
  expect spool.traffic() == Traffic { blocks_read: 2, blocks_written: 2 }
  expect io.list_names(".") == []
}
