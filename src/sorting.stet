// Sorts the references that a round has found into a run, in fixed memory, and drops the repeats.
part proofs/sorting

import ./bitmap
import ./budget { must_fit }
import ./gauge { Gauge }
import ./packed { ascend, limit_for, same_below }
import ./radix
import ./scratch { Traffic }
import ./splitting { Goal, Group, Split, reading_memory }
import ./spool { Batch, Cursor, Spool, Stretch }

// A bitmap with this many keys stays in a core's cache.
const cached_bitmap_bits = 21

// One with this many doesn't, but it's still faster than a split if it gets enough keys.
const max_bitmap_bits = 26

// More keys than this are sorted faster by splitting them first.
const max_listed = 16 * 1024

// A key takes a word, and the radix sort needs another to move it to.
const bytes_per_listed_key = 16

// Whether `after` is `before` and then the ids of these keys, each once and in ascending order. An
// id is `base` plus a key.
pub spec fn adds_sorted(after: [u64], before: [u64], keys: [u64], base: Int) -> Bool {
  adds_below(after, before, keys, base, 1 << 64)
}

// The same, but the keys from `end` up are left out.
spec fn adds_below(after: [u64], before: [u64], keys: [u64], base: Int, end: Int) -> Bool {
  before.is_prefix_of(after) and ascend(after[before.size..]) and every id: u64 {
    after[before.size..].has(id) == any key in keys { key < end and base + key == id }
  }
}

// Adds the distinct keys to `run`, in ascending order. None may be above `largest`.
pub fn sort_distinct(
  edit source: Spool,
  keys: Stretch,
  largest: u64,
  edit run: Spool,
  memory: Size,
  edit traffic: Traffic,
) {
  require memory >= splitting.min_memory
  require keys.width == source.width, keys.start + keys.size() <= source.end()
  require spool.width_for(largest) <= run.width

  // No id is lost or made up, whichever ways are taken.
  spec ids = (old source).numbers(keys)
  claim if succeeds and traffic.is_intact and (every id in ids { id <= largest }) {
    adds_sorted(run.added(), old run.added(), ids, 0)
  }

  // In a long chain, every round finds one.
  if keys.count == 1 { return run.add(source.number_at(keys.start, edit traffic)) }

  sort_group(
    edit source,
    Group { keys, most: largest },
    source.end(),
    edit run,
    memory,
    edit traffic,
  )
}

// Whether the group's bounds are true, and the run has room for its ids.
spec fn can_sort(group: Group, keys: [u64], run_width: Int) -> Bool {
  group.bounds(keys) and group.base + group.most < limit_for(run_width)
}

// The groups that can be sorted in this much room without a split.
fn goal_for(room: Size) -> Goal {
  // A bitmap has a bit for each key in its range, and that range is rounded down to a power of two.
  bitmap_bits = (8 * room).bit_width() - 1
  listed = spool.common_size_within(room) / bytes_per_listed_key
  Goal { spread_bits: min(bitmap_bits, cached_bitmap_bits), count: min(listed, max_listed) }
}

fn sort_group(
  edit source: Spool,
  loose: Group,
  free: Size,
  edit run: Spool,
  memory: Size,
  edit traffic: Traffic,
) {
  require splitting.min_group_memory <= memory <= budget.max_work
  spec keys = (old source).numbers(loose.keys)
  claim run.width == old run.width
  claim if succeeds and traffic.is_intact { old traffic.is_intact }
  claim if succeeds and old source.is_on_disk() {
    source.is_on_disk() and same_below(source.bytes(), old source.bytes(), free)
  }

  claim if succeeds
      and traffic.is_intact
      and old source.has(loose.keys)
      and can_sort(loose, keys, run.width) {
    adds_sorted(run.added(), old run.added(), keys, loose.base)
  }

  if loose.keys.count == 0 { return }

  room = memory - reading_memory(memory)
  goal = goal_for(room)
  group = loose.tightened(source, goal, memory, edit traffic)
  is_few = group.keys.count <= goal.count
  is_close = group.spread().bit_width() <= goal.spread_bits
  words = group.spread() / 64 + 1
  is_crowded =
    words <= u64(min(room / 8, group.keys.count)) and group.spread() < 1 << max_bitmap_bits
  if is_few and not (is_close and words / 8 < u64(group.keys.count)) {
    Gauge.took(:sort_by_list)
    sort_as_list(source, group, edit run, memory, edit traffic)
  } else if is_close or is_crowded {
    Gauge.took(if is_close { :sort_by_bitmap } else { :sort_by_crowded_bitmap })
    sort_as_bitmap(source, group, edit run, memory, edit traffic)
  } else {
    Gauge.took(:sort_by_splitting)
    split = group.split(edit source, free, 1, goal, memory, edit traffic)
    left = memory - split.memory()
    must_fit(split.memory() + left, memory)
    sort_subgroups(edit source, split, edit run, left, edit traffic, proof_only(keys))
  }
}

fn sort_subgroups(
  edit source: Spool,
  split: Split,
  edit run: Spool,
  memory: Size,
  edit traffic: Traffic,
  keys: ProofOnly<List<u64>>,
) {
  spec is_dealt =
    split.has_dealt(old source.bytes(), keys) and can_sort(split.parent, keys, old run.width)
  proved require source.is_on_disk()
  claim run.width == old run.width
  claim if succeeds and traffic.is_intact { old traffic.is_intact }
  claim if succeeds {
    source.is_on_disk() and same_below(source.bytes(), old source.bytes(), split.starts[0])
  }

  claim if succeeds and traffic.is_intact and is_dealt {
    adds_sorted(run.added(), old run.added(), keys, split.parent.base)
  }

  proof split.digit.spans(split.parent.most)
  for place in 0..split.count() {
    invariant source.is_on_disk()
      and same_below(source.bytes(), old source.bytes(), split.starts[split.counts.size])
    invariant if traffic.is_intact and is_dealt {
      adds_below(run.added(), old run.added(), keys, split.parent.base, split.digit.first(place))
    }

    subgroup = split.subgroup(place)
    proof split.keeps_subgroup(source.bytes(), old source.bytes(), place)
    proof if is_dealt { split.digit.deals_a_range(keys, place) }
    spec earlier = run.added()
    sort_group(edit source, subgroup, split.end(), edit run, memory, edit traffic)
    proof if traffic.is_intact and is_dealt {
      next_range(
        run.added(),
        earlier,
        old run.added(),
        keys,
        split.digit.dealt(keys, place),
        split.parent.base,
        split.digit.first(place),
        split.digit.first(place + 1),
      )
    }
  }
}

fn sort_as_list(source: Spool, group: Group, edit run: Spool, memory: Size, edit traffic: Traffic) {
  proved require spool.common_size(bytes_per_listed_key * group.keys.count)
    <= memory - reading_memory(memory)
  spec keys = source.numbers(group.keys)
  claim if succeeds and traffic.is_intact { old traffic.is_intact }
  claim if succeeds and traffic.is_intact and can_sort(group, keys, run.width) {
    adds_sorted(run.added(), old run.added(), keys, group.base)
  }

  count = group.keys.count
  var items = List.filled(spool.common_size(bytes_per_listed_key * count) / 8, [u64(0)])
  reading = reading_memory(memory)
  must_fit(8 * items.size + reading, memory)
  radix.load(edit items[..count], source, group.keys, reading, edit traffic)
  spec unsorted = items[..count]
  radix.sort(edit items[..count], edit items[count..2 * count])
  add_distinct(items[..count], group.base, edit run)
  proof if traffic.is_intact and can_sort(group, keys, run.width) {
    same_keys(items[..count], unsorted, keys)
  }
}

inline fn add_distinct(items: [[u64; 1]], base: u64, edit run: Spool) {
  spec keys = items.map(item => item[0])
  spec have_room = every key in keys { base + key < limit_for(old run.width) }
  proved require radix.is_sorted(items, u64.max_value())
  claim if succeeds and have_room { adds_sorted(run.added(), old run.added(), keys, base) }

  spec var added = List<u64>()
  for at, [key] in items {
    invariant if have_room { run.added() == old run.added() + added }
    invariant ascend(added) and every id: u64 {
      added.has(id) == any i in 0..at { base + keys[i] == id }
    }

    if at == 0 or key != items[at - 1][0] {
      id = base + key
      run.add(id)
      spec added = added + [id]
    }
  }
}

fn sort_as_bitmap(
  source: Spool,
  group: Group,
  edit run: Spool,
  memory: Size,
  edit traffic: Traffic,
) {
  proved require 8 * (group.spread() / 64 + 1) <= memory - reading_memory(memory)
  spec keys = source.numbers(group.keys)
  claim if succeeds and traffic.is_intact { old traffic.is_intact }
  claim if succeeds and traffic.is_intact and can_sort(group, keys, run.width) {
    adds_sorted(run.added(), old run.added(), keys, group.base)
  }

  least = group.least
  var words = List.filled(Int(group.spread() / 64) + 1, u64(0))
  var cursor = Cursor(group.keys, reading_memory(memory))
  must_fit(8 * words.size + cursor.memory(), memory)
  while cursor.load(source, edit traffic) {
    invariant if traffic.is_intact {
      old traffic.is_intact and every key: u64 {
        bitmap.has(words, key - least) == keys[..cursor.done()].has(key)
      }
    }

    set_bits(cursor.batch(), least, edit words)
  }

  ids = add_bits(words, group.base + least, edit run)
  proof if traffic.is_intact and can_sort(group, keys, run.width) {
    listed_keys(ids, words, keys, group)
  }
}

simd fn set_bits(batch: Batch, least: u64, edit words: [u64]) {
  spec keys = batch.numbers()
  claim every key: u64 {
    bitmap.has(words, key - least) == (bitmap.has(old words, key - least) or keys.has(key))
  }

  spec var seen = 0
  batch.each(next => {
    invariant 0 <= seen <= keys.size and every key: u64 {
      bitmap.has(words, key - least)
        == (bitmap.has(old words, key - least) or keys[..seen].has(key))
    }

    prove seen < keys.size and next == keys[seen]
    bitmap.add(edit words, next - least)
    spec seen += 1
  })
}

// For the claims, it returns the ids that it added.
inline fn add_bits(words: [u64], base: u64, edit run: Spool) -> ProofOnly<List<u64>> {
  claim if succeeds { bitmap.lists(result, words, base, 64 * words.size) }
  claim if succeeds and packed.all_fit(result, run.width) {
    run.added() == old run.added() + result
  }

  spec var added = List<u64>()
  for index, word in words {
    invariant bitmap.lists(added, words, base, 64 * index)

    in_word = add_word(word, base, index, edit run)
    spec added = added + in_word
  }

  proof_only(added)
}

inline fn add_word(word: u64, base: u64, index: Size, edit run: Spool) -> ProofOnly<List<u64>> {
  claim if succeeds { bitmap.lists_word(result, word, base + 64 * index) }
  claim if succeeds and packed.all_fit(result, run.width) {
    run.added() == old run.added() + result
  }

  spec var added = List<u64>()
  bitmap.each_bit(word, base, index, id => {
    // The run has gained just the ids that were passed on.
    invariant if packed.all_fit(added, run.width) { run.added() == old run.added() + added }

    run.add(id)
    spec added = added + [id]
  })
}
