import system { FakeDisk }

with Fs, Disk, FileInfo, FileControl = FakeDisk.new()

fn Sorter.sorted<width>(edit self) -> List<(u64, u64)> {
  @sort()
  var items = List<(u64, u64)>()
  while @next() is some(item) { items.push((item.key, item.value)) }
  items
}

// The least memory holds three pairs, so even a short batch takes several passes.
test "each batch comes out in order, with nothing lost" (batches: List<List<(u64, u64)>>) {
  var sorter = Sorter<16>(".", each(min_memory, 500, 20_000))
  for batch in batches {
    for (key, value) in batch { sorter.add(key, value) }
    items = sorter.sorted()
    expect items.map(item => item.0).is_sorted()
    expect items.sorted() == batch.sorted()
  }
}

test "every count of keys, at the edges of runs and passes" {
  var sorter = Sorter<8>(".", min_memory)
  for count in 0..100 {
    keys = List.filled_by(count, i => u64.max_value() - u64(i * 37 % 23))
    for key in keys { sorter.add(key) }
    expect sorter.sorted().map(item => item.0) == keys.sorted()
  }
}

test "wide merges, in more than one pass" {
  var sorter = Sorter<16>(".", 5 * (block_size + bytes_per_run))
  pairs = List.filled_by(12_000, i => (u64(i * 7919 % 12_007), u64(i)))
  for (key, value) in pairs { sorter.add(key, value) }
  expect sorter.sorted() == pairs.sorted()

  // The 19 runs become 5 and then 2, so the items are written three times.
  expect sorter.traffic().blocks_written >= 3 * 16 * pairs.size / block_size
}

test "a batch that fits in memory doesn't use the disk" {
  var sorter = Sorter<16>(".", ample_memory(1000))
  for key in 0..1000 { sorter.add(u64(1000 - key)) }
  expect sorter.sorted().size == 1000
  expect sorter.traffic() == scratch.Traffic {}
}
