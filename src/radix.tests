import random

fn encoded(pairs: [(u64, u64)]) -> List<u8> {
  pairs.flat_map(((key, value)) => concat([key.le_bytes(), value.le_bytes()]))
}

// The mask leaves gaps between the bits that vary, and makes ties.
test "agrees with the library's stable sort" (seed: u64, count: u8, mask: u64) {
  var rng = random.new(Int(seed >> 1))
  pairs = List.filled_by(count, i => {
    ((u64(rng.below(1 << 62)) *% 0x9e37_79b9_7f4a_7c15) & mask, u64(i))
  })

  var items = encoded(pairs), spare = List.filled(16 * pairs.size, u8(0))
  sort<16>(edit items, edit spare)
  expect items == encoded(pairs.sorted_by(pair => pair.0))
}

test "keys with no values" (keys: List<u64>) {
  repeated = keys.repeat(each(1, 9))
  var items = repeated.flat_map(key => key.le_bytes()), spare = List.filled(items.size, u8(0))
  sort<8>(edit items, edit spare)
  expect items.load_le64s(key => key) == repeated.sorted()
}
