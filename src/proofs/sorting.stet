part of sorting

proof fn next_range(
  after: [u64],
  earlier: [u64],
  before: [u64],
  keys: [u64],
  lows: [u64],
  base: Int,
  first: Int,
  end: Int,
) {
  require adds_below(earlier, before, keys, base, first),
    adds_sorted(after, earlier, lows, base + first)
  require splitting.is_range_of(lows, keys, first, end), first <= end
  claim adds_below(after, before, keys, base, end)

  (had, more) = (earlier[before.size..], after[earlier.size..])
  prove every id in had { id < base + first } by { prove had.has(id) }
  prove every id in more { id >= base + first } by { prove more.has(id) }
}

proof fn same_keys(sorted: [[u64; 1]], unsorted: [[u64; 1]], keys: [u64]) {
  require radix.same_items(sorted, unsorted), unsorted.size == keys.size
  require every i in 0..keys.size { unsorted[i][0] == keys[i] }
  claim every key: u64 { sorted.map(item => item[0]).has(key) == keys.has(key) }
}

proof fn listed_keys(ids: [u64], words: [u64], keys: [u64], group: Group) {
  require bitmap.lists(ids, words, group.base + group.least, 64 * words.size), group.bounds(keys)
  require every key: u64 { bitmap.has(words, key - group.least) == keys.has(key) }
  claim every id: u64 {
    ids.has(id) == any key in keys { group.base + key == id }
  }
}
