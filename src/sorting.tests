import system { FakeDisk }
import ./gauge { Way }
import ./helpers { blocks_moved, clustered_keys, keys_up_to, read_numbers, ways_at_edge }

with Fs, Disk, FileInfo, FileControl = FakeDisk.new()

// Also checks that the keys, and the number before them, are left as they were.
fn sorted_run(keys: [u64], memory: Size) -> (List<u64>, (Int, Int)) {
  largest = keys.max() else 0
  var source = Spool(".", spool.width_for(largest), 9000), run = Spool(".", source.width, 9000)
  var traffic = Traffic {}
  source.add(7)
  for key in keys { source.add(key) }
  stretch = source.since(source.width)
  sort_distinct(edit source, stretch, largest, edit run, memory, edit traffic)
  expect read_numbers(source, source.all()) == [7] + keys
  (read_numbers(run, run.all()), blocks_moved(source, traffic))
}

fn distinct(keys: [u64]) -> List<u64> { Set.of(keys).keys().sorted() }

test "a few keys are sorted without the disk" (keys: List<u64>) {
  few = keys.first_items(200)
  expect sorted_run(few, splitting.min_memory) == (distinct(few), (0, 0))
}

test "many keys, however they're spread" (seed: u32, centers: List<u64>, bits: u8) {
  keys = clustered_keys(seed, 1500, centers, bits % 65)
  expect sorted_run(keys, each(splitting.min_memory, 20_000)).0 == distinct(keys)
}

test "keys that need a split for every few bits" {
  keys = List.filled(400, u64(0)) + List.filled_by(64, i => u64.max_value() >> i)
  expect sorted_run(keys, splitting.min_memory).0 == distinct(keys)
}

// Returns the ways that are taken on each side of an edge.
fn check_edge(keys: [u64], most: Size) -> (Way, Way) {
  expected = distinct(keys)
  ways_at_edge(splitting.min_memory, most, memory => {
    earlier = Gauge.took.calls.size
    expect sorted_run(keys, memory).0 == expected
    Gauge.took.calls[earlier].args.way
  })
}

test "a byte more of memory may change the way, but not the run" {
  set_time_limit(120s)
  expect check_edge(keys_up_to((1 << 20) - 1, 511), 20_000) == (:sort_by_splitting, :sort_by_list)
  expect check_edge(keys_up_to((1 << 16) - 1, 600), 20_000) == (:sort_by_splitting, :sort_by_bitmap)
  expect check_edge(keys_up_to(50_047, 900), 10_000)
    == (:sort_by_splitting, :sort_by_crowded_bitmap)
  expect check_edge(keys_up_to(33_023, 900), 20_000) == (:sort_by_crowded_bitmap, :sort_by_bitmap)
  expect check_edge(keys_up_to((1 << 16) - 1, 200), 20_000) == (:sort_by_list, :sort_by_bitmap)
  expect check_edge(keys_up_to(u64.max_value(), 511), 20_000) == (:tighten_bounds, :sort_by_list)
}
