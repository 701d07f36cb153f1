part of radix

spec fn digit_mask(shift: Int) -> u64 {
  if 0 <= shift < 64 { u64(255) <<% shift } else { 0 }
}

spec fn digit_in(key: u64, shift: Int) -> Int {
  claim 0 <= result < digit_count

  if 0 <= shift < 64 { Int((key >> shift) % digit_count) } else { 0 }
}

// The items that have this digit, in their order.
spec fn with_digit<words>(items: [[u64; words]], shift: Int, wanted: Int) -> [[u64; words]] {
  items.filter(item => digit_in(key_of(item), shift) == wanted)
}

spec fn start_of<words>(items: [[u64; words]], shift: Int, wanted: Int) -> Int {
  items.count(item => digit_in(key_of(item), shift) < wanted)
}

spec fn holds_at<words>(target: [[u64; words]], start: Int, items: [[u64; words]]) -> Bool {
  0 <= start
    and start + items.size <= target.size
    and every at in start..start + items.size { target[at] == items[at - start] }
}

proof fn one_more_item<words>(items: [[u64; words]], at: Int, shift: Int) {
  require 0 <= at < items.size

  spec own = digit_in(key_of(items[at]), shift)
  claim with_digit(items[..at + 1], shift, own) == with_digit(items[..at], shift, own) + [items[at]]
  claim every d in 0..digit_count {
    d == own or with_digit(items[..at + 1], shift, d) == with_digit(items[..at], shift, d)
  }

  claim every d in 0..digit_count {
    with_digit(items[..at + 1], shift, d).size <= with_digit(items, shift, d).size
  }
}

proof fn starts_ascend<words>(items: [[u64; words]], shift: Int) {
  claim start_of(items, shift, 0) == 0 and start_of(items, shift, digit_count) == items.size
  claim every d in 0..digit_count {
    start_of(items, shift, d + 1) == start_of(items, shift, d) + with_digit(items, shift, d).size
  }

  claim every e in 0..digit_count + 1 {
    every d in 0..e {
      start_of(items, shift, d) + with_digit(items, shift, d).size <= start_of(items, shift, e)
    }
  }
}

proof fn digits_come_first(a: u64, b: u64, shift: Int, done: u64) {
  require 0 <= shift < 64, done >> shift == 0
  require digit_in(a, shift) < digit_in(b, shift)
    or (digit_in(a, shift) == digit_in(b, shift) and a & done <= b & done)
  claim a & (done | digit_mask(shift)) <= b & (done | digit_mask(shift)) by bits
}

proof fn digit_is_sorted<words>(items: [[u64; words]], shift: Int, wanted: Int, done: u64) {
  require is_sorted(items, done)
  decreases items.size
  claim is_sorted(with_digit(items, shift, wanted), done)

  if items.size > 0 {
    digit_is_sorted(items[..items.size - 1], shift, wanted, done)
  }
}

// The groups of the digits below `end` lie side by side.
proof fn distributed<words>(
  source: [[u64; words]],
  target: [[u64; words]],
  shift: Int,
  done: u64,
  end: Int,
) {
  require 0 <= shift < 64, done >> shift == 0, is_sorted(source, done), target.size == source.size
  require 0 <= end <= digit_count,
    every d in 0..digit_count {
      holds_at(target, start_of(source, shift, d), with_digit(source, shift, d))
    }

  decreases end

  spec placed = target[..start_of(source, shift, end)]
  claim is_sorted(placed, done | digit_mask(shift))
  claim every item in placed { source.has(item) and digit_in(key_of(item), shift) < end }
  claim every item in source { digit_in(key_of(item), shift) >= end or placed.has(item) }

  starts_ascend(source, shift)
  if end > 0 {
    distributed(source, target, shift, done, end - 1)
    digit_is_sorted(source, shift, end - 1, done)
    earlier = target[..start_of(source, shift, end - 1)]
    group = with_digit(source, shift, end - 1)
    prove placed == earlier + group
    sorted_groups(earlier, group, shift, done, end - 1)
  }
}

proof fn sorted_groups<words>(
  earlier: [[u64; words]],
  group: [[u64; words]],
  shift: Int,
  done: u64,
  own: Int,
) {
  spec mask = done | digit_mask(shift)

  require 0 <= shift < 64, done >> shift == 0, is_sorted(earlier, mask), is_sorted(group, done)
  require every item in earlier { digit_in(key_of(item), shift) < own }
  require every item in group { digit_in(key_of(item), shift) == own }

  claim is_sorted(earlier + group, mask)

  all = earlier + group
  prove every j in earlier.size..all.size {
    every i in 0..j { key_of(all[i]) & mask <= key_of(all[j]) & mask }
  } by {
    digits_come_first(key_of(all[i]), key_of(all[j]), shift, done)
  }
}

proof fn next_digit(done: u64, varying: u64, shift: Int) {
  require varying != 0, shift == varying.trailing_zeros(), done >> shift == 0

  spec (now_done, left) = (done | digit_mask(shift), varying & ~digit_mask(shift))
  claim left == 0 or now_done >> left.trailing_zeros() == 0 by bits
  claim every bits: u64 {
    if bits & ~(done | varying) == 0 { bits & ~(now_done | left) == 0 }
  }
}

proof fn sorted_by_all_bits<words>(items: [[u64; words]], first: u64, done: u64) {
  require is_sorted(items, done), every item in items { (key_of(item) ^ first) & ~done == 0 }
  claim is_sorted(items, u64.max_value())
}
