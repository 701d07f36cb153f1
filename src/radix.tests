import random

fn encoded(pairs: [(u64, u64)]) -> List<u8> {
  pairs.flat_map(((key, value)) => concat([key.le_bytes(), value.le_bytes()]))
}

// The mask leaves gaps between the bits that vary, and makes ties.
test "agrees with the library's stable sort" (seed: u64, count: u8, mask: u64) {
  var rng = random.new(Int(seed >> 1))
  pairs = List.filled_by(count, i => {
    ((u64(rng.below(1 << 62)) *% 0x9e37_79b9_7f4a_7c15) & mask, u64(i))
  })

  var items = encoded(pairs), spare = List.filled(16 * pairs.size, u8(0))
  sort<16>(edit items, edit spare)
  expect items == encoded(pairs.sorted_by(pair => pair.0))
}

test "keys with no values" (keys: List<u64>) {
  repeated = keys.repeat(each(1, 9))
  var items = repeated.flat_map(key => key.le_bytes()), spare = List.filled(items.size, u8(0))
  sort<8>(edit items, edit spare)
  expect items.load_le64s(key => key) == repeated.sorted()
}

// The keys with the top bit clear are still too many after the first split.
test "more items than the cache holds" {
  pairs = List.filled_by(max_cached_size / 8, i => {
    (u64(i * 7919 % 10_007) | if i % 9 == 0 { u64(1) << 63 } else { 0 }, u64(i))
  })

  var items = encoded(pairs), spare = List.filled(16 * pairs.size, u8(0))
  sort<16>(edit items, edit spare)
  expect items == encoded(pairs.sorted_by(pair => pair.0))
}
