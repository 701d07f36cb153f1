// How the claims read numbers that are packed into bytes, lowest byte first. None of this is built.

pub spec fn byte_in(bytes: [u8], at: Int) -> u8 {
  if 0 <= at < bytes.size { bytes[at] } else { 0 }
}

// One more than the largest number that fits in this many bytes.
pub spec fn limit_for(width: Int) -> Int { 1 << (8 * width.clamp(0, 8)) }

pub spec fn all_fit(numbers: [u64], width: Int) -> Bool {
  every number in numbers { number < limit_for(width) }
}

// Whether each is above all those before it.
pub spec fn ascend(numbers: [u64]) -> Bool {
  every j in 0..numbers.size {
    every i in 0..j { numbers[i] < numbers[j] }
  }
}

pub spec fn number_in(bytes: [u8], at: Int, width: Int) -> u64 {
  opaque

  u64(
    Int(byte_in(bytes, at))
      + (if width > 1 { Int(byte_in(bytes, at + 1)) << 8 } else { 0 })
      + (if width > 2 { Int(byte_in(bytes, at + 2)) << 16 } else { 0 })
      + (if width > 3 { Int(byte_in(bytes, at + 3)) << 24 } else { 0 })
      + (if width > 4 { Int(byte_in(bytes, at + 4)) << 32 } else { 0 })
      + (if width > 5 { Int(byte_in(bytes, at + 5)) << 40 } else { 0 })
      + (if width > 6 { Int(byte_in(bytes, at + 6)) << 48 } else { 0 })
      + (if width > 7 { Int(byte_in(bytes, at + 7)) << 56 } else { 0 })
  )
}

pub spec fn numbers_in(bytes: [u8], start: Int, count: Int, width: Int) -> [u64] {
  opaque

  decreases max(count, 0)
  claim result.size == max(count, 0)

  if count <= 0 { return [] }
  numbers_in(bytes, start, count - 1, width)
    + [number_in(bytes, start + (count - 1) * width, width)]
}

// Whether `size` bytes of `a` from `a_start` are those of `b` from `b_start`.
pub spec fn same_bytes(a: [u8], a_start: Int, b: [u8], b_start: Int, size: Int) -> Bool {
  every at in a_start..a_start + size { byte_in(a, at) == byte_in(b, at - a_start + b_start) }
}

// Whether the two differ only from `start` up to `end`.
pub spec fn same_outside(a: [u8], b: [u8], start: Int, end: Int) -> Bool {
  every at in 0..max(a.size, b.size) { start <= at < end or byte_in(a, at) == byte_in(b, at) }
}

// Whether the two are the same below `limit`, apart from `start` up to `end`.
pub spec fn same_around(a: [u8], b: [u8], start: Int, end: Int, limit: Int) -> Bool {
  every at in 0..limit { start <= at < end or byte_in(a, at) == byte_in(b, at) }
}

pub spec fn same_below(a: [u8], b: [u8], end: Int) -> Bool {
  every at in 0..end { byte_in(a, at) == byte_in(b, at) }
}

// What a file holds after a write.
pub spec fn overwritten(bytes: [u8], start: Int, data: [u8]) -> [u8] {
  opaque

  require start >= 0
  claim same_bytes(result, start, data, 0, data.size)
  claim same_outside(result, bytes, start, start + data.size)

  range_list(0, max(bytes.size, start + data.size)).map(at => {
    if start <= at < start + data.size { data[at - start] } else { byte_in(bytes, at) }
  })
}

pub proof fn masked_load(bytes: [u8], at: Int, width: Int, mask: u64) {
  require 0 <= at <= bytes.size - 8, 1 <= width <= 8, mask == limit_for(width) - 1
  claim bytes.load_le64(at) & mask == number_in(bytes, at, width)
}

pub proof fn small_load(bytes: [u8], at: Int, width: Int) {
  require 0 <= at <= bytes.size - 8, 1 <= width <= 8, bytes.load_le64(at) < limit_for(width)
  claim bytes.load_le64(at) == number_in(bytes, at, width)
}

pub proof fn same_numbers(a: [u8], a_start: Int, b: [u8], b_start: Int, count: Int, width: Int) {
  require 1 <= width <= 8, same_bytes(a, a_start, b, b_start, count * width)
  decreases max(count, 0)
  claim numbers_in(a, a_start, count, width) == numbers_in(b, b_start, count, width)

  if count > 0 { same_numbers(a, a_start, b, b_start, count - 1, width) }
}

pub proof fn same_number(a: [u8], a_start: Int, b: [u8], b_start: Int, width: Int) {
  require 1 <= width <= 8, same_bytes(a, a_start, b, b_start, width)
  claim number_in(a, a_start, width) == number_in(b, b_start, width)
}

pub proof fn numbers_join(bytes: [u8], start: Int, first: Int, second: Int, width: Int) {
  require first >= 0, second >= 0
  decreases second
  claim numbers_in(bytes, start, first + second, width)
    == numbers_in(bytes, start, first, width)
      + numbers_in(bytes, start + first * width, second, width)

  if second > 0 { numbers_join(bytes, start, first, second - 1, width) }
}

pub proof fn number_at_index(bytes: [u8], start: Int, count: Int, width: Int, index: Int) {
  require 0 <= index < count
  decreases count
  claim numbers_in(bytes, start, count, width)[index]
    == number_in(bytes, start + index * width, width)

  if index < count - 1 { number_at_index(bytes, start, count - 1, width, index) }
}

// Storing a word after some numbers adds one to them.
pub proof fn stored_after(before: [u8], after: [u8], start: Int, count: Int, width: Int) {
  spec at = start + count * width

  require 1 <= width <= 8, count >= 0, start >= 0, at + 8 <= after.size
  require after.load_le64(at) < limit_for(width),
    same_bytes(after, start, before, start, count * width)

  claim numbers_in(after, start, count + 1, width)
    == numbers_in(before, start, count, width) + [after.load_le64(at)]

  same_numbers(after, start, before, start, count, width)
}

pub proof fn first_number(bytes: [u8], at: Int, count: Int, width: Int, mask: u64) {
  require 0 <= at <= bytes.size - 8, 1 <= width <= 8, mask == limit_for(width) - 1, count > 0
  claim numbers_in(bytes, at, count, width)
    == [bytes.load_le64(at) & mask] + numbers_in(bytes, at + width, count - 1, width)

  masked_load(bytes, at, width, mask)
}

pub proof fn numbers_slice(bytes: [u8], start: Int, count: Int, width: Int, from: Int, to: Int) {
  require 0 <= from <= to <= count
  claim numbers_in(bytes, start, count, width)[from..to]
    == numbers_in(bytes, start + from * width, to - from, width)

  numbers_join(bytes, start, from, to - from, width)
}

pub proof fn numbers_replaced(
  after: [u8],
  before: [u8],
  start: Int,
  count: Int,
  width: Int,
  from: Int,
  to: Int,
) {
  require 1 <= width <= 8, 0 <= from <= to <= count, start >= 0
  require same_outside(after, before, start + from * width, start + to * width)

  spec was = numbers_in(before, start, count, width)
  claim numbers_in(after, start, count, width)
    == was[..from] + numbers_in(after, start + from * width, to - from, width) + was[to..]

  numbers_slice(before, start, count, width, 0, from)
  numbers_join(after, start, from, to - from, width)
  same_numbers(after, start, before, start, from, width)
  same_numbers(after, start + to * width, before, start + to * width, count - to, width)
}

// Whether these numbers lie side by side from `start`.
pub spec fn holds(bytes: [u8], start: Int, width: Int, numbers: [u64]) -> Bool {
  numbers_in(bytes, start, numbers.size, width) == numbers
}

// Numbers stay as they are when other bytes change.
pub proof fn untouched(
  after: [u8],
  before: [u8],
  from: Int,
  to: Int,
  start: Int,
  count: Int,
  width: Int,
) {
  require 1 <= width <= 8, start >= 0, same_outside(after, before, from, to)
  claim if start + count * width <= from or to <= start {
    numbers_in(after, start, count, width) == numbers_in(before, start, count, width)
  }
}
