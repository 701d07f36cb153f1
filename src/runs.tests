import system { FakeDisk }
import ./helpers { clustered_keys }
import ./object_file { id_size }

with Fs, Disk, FileInfo, FileControl = FakeDisk.new()

test "the ids in a range come out once each, in order" (seed: u32, centers: List<u64>, bits: u8) {
  keys = clustered_keys(seed, 150, centers, bits % 20)
  var traffic = Traffic {}, merged = List<u64>()
  spools = [keys[..100], [], keys[50..], keys[70..71]].map(ids => {
    var run = Spool(".", id_size, 100)
    for id in Set.of(ids).keys().sorted() { run.add(id) }
    run
  })

  (before, last) = each((u64(0), u64.max_value()), (min(keys[0], keys[1]), max(keys[0], keys[1])))
  stretches = within(spools, before, last, edit traffic)
  expect overlap(spools, before, last, edit traffic) or stretches.all(stretch => stretch.count == 0)
  merge(spools, stretches, 4 * (spool.min_cursor + 50), edit traffic, id => merged.push(id))
  expect merged == Set.of(keys).keys().filter(id => before < id <= last).sorted()
}
