import random

fn check_pairs(pairs: [[u64; 2]]) {
  var items = copy pairs, spare = copy pairs
  sort(edit items, edit spare)
  expect items == pairs.sorted_by(pair => pair[0])
}

// The mask leaves gaps between the bits that vary, and makes ties.
test "agrees with the library's stable sort" (seed: u64, count: u8, mask: u64) {
  var rng = random.new(Int(seed >> 1))
  check_pairs(List.filled_by(count, i => [
    (u64(rng.below(1 << 62)) *% 0x9e37_79b9_7f4a_7c15) & mask,
    u64(i),
  ]))
}

test "keys with no values" (keys: List<u64>) {
  repeated = keys.repeat(each(1, 9))
  var items = repeated.map(key => [key]), spare = copy items
  sort(edit items, edit spare)
  expect items.map(item => item[0]) == repeated.sorted()
}

test "more items than the cache holds" {
  check_pairs(List.filled_by(32 * 1024, i => {
    [u64(i * 7919 % 10_007) | if i % 9 == 0 { u64(1) << 63 } else { 0 }, u64(i)]
  }))
}
