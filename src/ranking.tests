import system { FakeDisk }
import ./gauge { Way }
import ./object_file { no_record }
import ./helpers { clustered_keys, keys_up_to, read_numbers, ways_at_edge }

with Fs, Disk, FileInfo, FileControl = FakeDisk.new()

// The survivors are in several lists, some of them empty.
fn check(ids: [u64], kept: [u64], memory: Size) {
  survivors = Set.of(kept).keys().filter(id => id != no_record).sorted()
  largest = max(ids.max() else 0, survivors.max() else 0)
  width = spool.width_for(largest)
  var lists = List.filled_by(5, _ => Spool(".", width, 500))
  for i, id in survivors {
    lists[if i < survivors.size / 3 { 1 } else { 3 }].add(id)
  }

  var source = Spool(".", width, 9000), traffic = Traffic {}
  source.add(7)
  for id in ids { source.add(id) }
  renumber(edit source, source.since(width), largest, lists, memory, edit traffic)

  var new_ids = Map<u64, u64>()
  for i, id in survivors { new_ids[id] = u64(i + 1) }
  expect read_numbers(source, source.all()) == [7] + ids.map(id => new_ids.get(id) else 0)

  least = survivors.first() else return
  if largest - least < 1 << 20 {
    var reader = Survivors(lists, 200, edit traffic)
    table = reader.table(least, u32(largest - least), edit traffic)
    for id in ids + [0, least - 1, u64.max_value()] {
      expect table.new_id_of(id) == (new_ids.get(id) else 0)
    }
  }
}

test "a few ids" (lost: List<u64>, kept: List<u64>, unused: List<u64>) {
  check(kept + lost + kept, kept + unused, min_memory)
}

test "many ids, however they're spread" (seed: u32, centers: List<u64>, bits: u8) {
  keys = clustered_keys(seed, 1000, centers, bits % 65)
  check(keys[..800], keys[300..], each(min_memory, 20_000))
}

test "ids that need a split for every few bits" {
  ids = List.filled(400, u64(1)) + List.filled_by(64, i => u64.max_value() >> i)
  check(ids, ids[..450], min_memory)
}

test "a new id may take more bytes than an id's distance into its group" {
  kept = List.filled_by(70_000, i => u64(i + 1))
  check(List.filled_by(500, i => u64(70_100 - 139 * i)), kept, min_memory)
}

// Returns the ways that are taken on each side of an edge. The first few ids are missing.
fn check_edge(ids: [u64], most: Size) -> (Way, Way) {
  ways_at_edge(min_memory, most, memory => {
    earlier = Gauge.took.calls.size
    check(ids, ids[9..], memory)
    Gauge.took.calls[earlier].args.way
  })
}

test "a byte more of memory may change the way, but not the new ids" {
  set_time_limit(120s)
  expect check_edge(keys_up_to((1 << 15) - 1, 300), 20_000)
    == (:renumber_by_splitting, :renumber_by_table)
  expect check_edge(keys_up_to((1 << 20) - 1, 255), 20_000)
    == (:renumber_by_splitting, :renumber_by_sorting)
  expect check_edge(keys_up_to((1 << 15) - 1, 100), 20_000)
    == (:renumber_by_sorting, :renumber_by_table)
  expect check_edge(keys_up_to(u64.max_value(), 255), 20_000)
    == (:tighten_bounds, :renumber_by_sorting)
}
