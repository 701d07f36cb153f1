// Sorts the references that a round has found into a run, in fixed memory, and drops the repeats.
import ./gauge { Gauge }
import ./radix
import ./scratch { Traffic }
import ./splitting { Goal, Group, reading_memory }
import ./spool { Batch, Cursor, Spool, Stretch }

// A bitmap with this many keys stays in a core's cache.
const cached_bitmap_bits = 21

// One with this many doesn't, but it's still faster than a split if it gets enough keys.
const max_bitmap_bits = 26

// More keys than this are sorted faster by splitting them first.
const max_listed = 16 * 1024

// Adds the distinct keys to `run`, in ascending order. None may be above `largest`.
pub fn sort_distinct(
  edit source: Spool,
  keys: Stretch,
  largest: u64,
  edit run: Spool,
  memory: Size,
  edit traffic: Traffic,
) {
  require memory >= splitting.min_memory

  // In a long chain, every round finds one.
  if keys.count == 1 { return run.add(source.number_at(keys.start, edit traffic)) }

  sort_group(
    edit source,
    Group { keys, most: largest },
    source.end(),
    edit run,
    memory,
    edit traffic,
  )
}

fn sort_group(
  edit source: Spool,
  loose: Group,
  free: Size,
  edit run: Spool,
  memory: Size,
  edit traffic: Traffic,
) {
  if loose.keys.count == 0 { return }

  room = memory - reading_memory(memory)
  goal = Goal {
    spread_bits: min((8 * room).bit_width() - 1, cached_bitmap_bits),
    count: min(spool.common_size(room + 1) / 32, max_listed),
  }

  group = loose.tightened(source, goal, memory, edit traffic)
  is_few = group.keys.count <= goal.count
  is_close = group.spread().bit_width() <= goal.spread_bits
  words = group.spread() / 64 + 1
  is_crowded =
    words <= u64(min(room / 8, group.keys.count)) and group.spread() < 1 << max_bitmap_bits
  if is_few and not (is_close and words / 8 < u64(group.keys.count)) {
    Gauge.took(:sort_by_list)
    sort_as_list(source, group, edit run, memory - room, edit traffic)
  } else if is_close or is_crowded {
    Gauge.took(if is_close { :sort_by_bitmap } else { :sort_by_crowded_bitmap })
    sort_as_bitmap(source, group, edit run, memory - room, edit traffic)
  } else {
    Gauge.took(:sort_by_splitting)
    split = group.split(edit source, free, 1, goal, memory, edit traffic)
    left = memory - split.memory()
    for place in 0..split.count() {
      sort_group(edit source, split.subgroup(place), split.end(), edit run, left, edit traffic)
    }
  }
}

fn sort_as_list(
  source: Spool,
  group: Group,
  edit run: Spool,
  reading: Size,
  edit traffic: Traffic,
) {
  count = group.keys.count
  var items = List.filled(spool.common_size(16 * count) / 8, [u64(0)]), filled = 0
  source.each(group.keys, reading, edit traffic, key => {
    items[filled] = [key]
    filled += 1
  })

  radix.sort(edit items[..count], edit items[count..2 * count])
  for at in 0..count {
    key = items[at][0]
    if at == 0 or key != items[at - 1][0] { run.add(group.base + key) }
  }
}

fn sort_as_bitmap(
  source: Spool,
  group: Group,
  edit run: Spool,
  reading: Size,
  edit traffic: Traffic,
) {
  least = group.least
  var words = List.filled(Int(group.spread() / 64) + 1, u64(0))
  var cursor = Cursor(group.keys, reading)
  while cursor.load(source, edit traffic) { set_bits(cursor.batch(), least, edit words) }

  for i, word in words {
    var rest = word
    while rest != 0 {
      run.add(group.base + least + u64(64 * i + rest.trailing_zeros()))
      rest &= rest - 1
    }
  }
}

simd fn set_bits(batch: Batch, least: u64, edit words: [u64]) {
  batch.each(key => {
    words[Int((key - least) / 64)] |= u64(1) << Int((key - least) % 64)
  })
}
