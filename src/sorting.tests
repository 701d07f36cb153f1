import system { FakeDisk }
import ./helpers { clustered_keys, numbers_in }

with Fs, Disk, FileInfo, FileControl = FakeDisk.new()

// Also checks that the keys, and the number before them, are left as they were.
fn sorted_run(keys: [u64], memory: Size) -> (List<u64>, Traffic) {
  largest = keys.max() else 0
  var source = Spool(".", spool.width_for(largest), 9000), run = Spool(".", source.width, 9000)
  var traffic = Traffic {}
  source.add(7)
  for key in keys { source.add(key) }
  stretch = source.since(source.width)
  sort_distinct(edit source, stretch, largest, edit run, memory, edit traffic)
  expect numbers_in(source, source.since(0)) == [7] + keys
  (numbers_in(run, run.since(0)), traffic.plus(source.traffic()))
}

fn distinct(keys: [u64]) -> List<u64> { Set.of(keys).keys().sorted() }

test "a few keys are sorted without the disk" (keys: List<u64>) {
  few = keys.first_items(200)
  expect sorted_run(few, splitting.min_memory) == (distinct(few), Traffic {})
}

test "many keys, however they're spread" (seed: u32, centers: List<u64>, bits: u8) {
  keys = clustered_keys(seed, 1500, centers, bits % 65)
  expect sorted_run(keys, each(splitting.min_memory, 20_000)).0 == distinct(keys)
}

test "keys that need a split for every few bits" {
  keys = List.filled(400, u64(0)) + List.filled_by(64, i => u64.max_value() >> i)
  expect sorted_run(keys, splitting.min_memory).0 == distinct(keys)
}
