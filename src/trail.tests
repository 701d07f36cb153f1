import random
import system { FakeDisk }
import ./helpers { file_with, read_numbers }

with Fs, Disk, FileInfo, FileControl = FakeDisk.new()

// Record i has i % 7 + 1 references, and is read in the round that's chosen for it.
fn check(round_of_record: [Int]) {
  // With no memory, no two rounds share a leg.
  memory = each(0, 20 * memory_per_loose_target)
  largest_id: u64 = 900
  var bytes = List.filled(3, u8(0)), starts = List<Size>(), references = List<List<u64>>()
  for i in 0..round_of_record.size {
    starts.push(bytes.size)
    ids = List.filled_by(i % 7 + 1, k => u64((31 * i + k) % 1000))
    for id in ids { bytes.put_le64(id) }
    references.push(ids.map(id => if id > largest_id { no_record } else { id }))
  }

  file = file_with(bytes)
  var traffic = Traffic {}
  var trail = Trail(".", bytes.size, largest_id, 40), roots = Spool(".", id_size, 40)
  for id in [u64(5), 1 << 40, 5] { roots.add(id) }
  trail.add_roots(roots, 2 * spool.min_cursor, edit traffic)
  found_roots = trail.end_round(memory, edit traffic)
  expect read_numbers(trail.targets, found_roots) == [5, 0, 5]

  for round in 0..=(round_of_record.max() else 0) {
    var expected = List<u64>()
    for i, chosen in round_of_record {
      if chosen != round { continue }
      trail.add_place(starts[i], references[i].size)
      expected.extend(references[i])
    }

    var reader = blocks.Reader(file, bytes.size, blocks.block_size)
    trail.read_references(edit reader, :seek, expected.size, 3 * spool.min_cursor, edit traffic)
    found = trail.end_round(memory, edit traffic)
    expect read_numbers(trail.targets, found) == expected
  }

  merged = trail.merged(min_memory, edit traffic)
  expect read_numbers(trail.targets, merged) == [5, 0, 5] + references.flatten()
}

// The least memory merges four legs at once.
test "every count of rounds, at the edges of merges and passes" {
  count = each(0..22)
  check(List.filled_by(3 * count, i => i * 23 % count))
}

test "rounds of any size" (seed: u32, rounds: u8) {
  var rng = random.new(seed)
  check(List.filled_by(300, _ => rng.below(1 + rng.below(1 + Int(rounds)))))
}
