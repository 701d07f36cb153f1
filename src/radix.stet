// Sorts items in place by their keys. An item is an array of words, the first of which is its key.
part proofs/radix

import ./budget { must_fit }
import ./scratch { Traffic }
import ./spool { Batch, Cursor, Spool, Stretch }

const digit_bits = 8
const digit_count = 1 << digit_bits

// Below this many items, clearing the counts costs more than comparing the items.
const min_radix_items = 32

pub spec fn same_items<words>(a: [[u64; words]], b: [[u64; words]]) -> Bool {
  (every item in a { b.has(item) }) and every item in b { a.has(item) }
}

// Whether they're in order of the bits of their keys that the mask has.
pub spec fn is_sorted<words>(items: [[u64; words]], mask: u64) -> Bool {
  every j in 0..items.size {
    every i in 0..j { key_of(items[i]) & mask <= key_of(items[j]) & mask }
  }
}

pub spec fn key_of<words>(item: [u64; words]) -> u64 {
  if words > 0 { item[0] } else { 0 }
}

// Whether the item has this key, and this position in any other words.
pub spec fn is_item_for<words>(item: [u64; words], key: u64, position: Int) -> Bool {
  key_of(item) == key and every word in 1..words { item[word] == position }
}

// Fills `items` with the keys in a stretch.
pub fn load<words>(
  edit items: [[u64; words]],
  source: Spool,
  stretch: Stretch,
  memory: Size,
  edit traffic: Traffic,
) {
  require items.size == stretch.count
  spec keys = source.numbers(stretch)
  claim if succeeds and traffic.is_intact {
    old traffic.is_intact and every i, item in items { is_item_for(item, keys[i], i) }
  }

  var cursor = Cursor(stretch, memory), filled: Size = 0
  must_fit(cursor.memory(), memory)
  while cursor.load(source, edit traffic) {
    invariant cursor.whole == stretch and filled == cursor.done()
    invariant if traffic.is_intact {
      old traffic.is_intact and every i in 0..filled { is_item_for(items[i], keys[i], i) }
    }

    load_batch(cursor.batch(), edit items, edit filled)
  }
}

inline fn load_batch<words>(batch: Batch, edit items: [[u64; words]], edit filled: Size) {
  spec keys = batch.numbers()
  proved require filled + keys.size <= items.size
  claim filled == old filled + keys.size and every i in 0..old filled { items[i] == (old items)[i] }
  claim every i in old filled..filled { is_item_for(items[i], keys[i - old filled], i) }

  spec var seen = 0
  batch.each(key => {
    // Each key that has been seen has its item.
    invariant filled == old filled + seen
    invariant every i in old filled..filled { is_item_for(items[i], keys[i - old filled], i) }

    items[filled] = [u64(filled); words]
    items[filled][0] = key
    filled += 1
    spec seen += 1
  })
}

// Sorts the items by key, and keeps the order of those that tie. It overwrites `spare`. It's for
// lists that stay in a core's cache.
pub fn sort<words>(edit items: [[u64; words]], edit spare: [[u64; words]]) {
  require spare.size == items.size
  claim same_items(items, old items) and is_sorted(items, u64.max_value())
  claim never allocates

  if items.size < min_radix_items { return insertion_sort(edit items) }

  // Ids have many bits that are the same in all of them, and those need no pass.
  first = items[0][0]
  var varying = varying_bits(items, first), is_in_spare = false
  spec var done: u64 = 0
  while varying != 0 {
    spec current = if is_in_spare { spare } else { items }

    invariant same_items(current, old items) and is_sorted(current, done)
    invariant every item in old items { (key_of(item) ^ first) & ~(done | varying) == 0 }
    invariant varying == 0 or done >> varying.trailing_zeros() == 0

    shift = varying.trailing_zeros()
    if is_in_spare {
      distribute(spare, edit items, shift, proof_only(done))
    } else {
      distribute(items, edit spare, shift, proof_only(done))
    }

    is_in_spare = not is_in_spare
    proof next_digit(done, varying, shift)
    spec done = done | digit_mask(shift)
    varying &= ~(u64(digit_count - 1) <<% shift)
  }

  if is_in_spare { items.copy_from(spare) }
  proof sorted_by_all_bits(items, first, done)
}

inline fn varying_bits<words>(items: [[u64; words]], first: u64) -> u64 {
  claim every item in items { (key_of(item) ^ first) & ~result == 0 }

  var varying: u64 = 0
  for item in items { varying |= item[0] ^ first }

  varying
}

fn digit(key: u64, shift: Int) -> Size { Int((key >> shift) % digit_count) }

// Copies the items in order of one digit of their keys. They're already in order of the bits in
// `done`, which are below that digit.
fn distribute<words>(
  source: [[u64; words]],
  edit target: [[u64; words]],
  shift: Int,
  done: ProofOnly<u64>,
) {
  require 0 <= shift < 64, target.size == source.size
  proved require is_sorted(source, done) and done >> shift == 0
  claim same_items(target, source) and is_sorted(target, done | digit_mask(shift))

  var places = [0; digit_count]
  for at, item in source {
    invariant every d in 0..digit_count { places[d] == with_digit(source[..at], shift, d).size }

    places[digit(item[0], shift)] += 1
  }

  proof starts_ascend(source, shift)
  var total = 0
  for next, edit place in places {
    invariant total == start_of(source, shift, next)
    invariant every d in 0..next { places[d] == start_of(source, shift, d) }
    invariant every d in next..digit_count { places[d] == with_digit(source, shift, d).size }

    total += replace(edit place, total)
  }

  for at, item in source {
    invariant every d in 0..digit_count {
      places[d] == start_of(source, shift, d) + with_digit(source[..at], shift, d).size
        and holds_at(target, start_of(source, shift, d), with_digit(source[..at], shift, d))
    }

    proof one_more_item(source, at, shift)
    edit place = places[digit(item[0], shift)]
    target[place] = item
    place += 1
  }

  proof distributed(source, target, shift, done, digit_count)
}

fn insertion_sort<words>(edit items: [[u64; words]]) {
  claim same_items(items, old items) and is_sorted(items, u64.max_value())

  for next in 0..items.size {
    var at = next
    while at > 0 and items[at - 1][0] > items[at][0] {
      // Only the item that's being moved can be out of order.
      invariant every j in 0..next + 1 {
        every i in 0..j { j == at or key_of(items[i]) <= key_of(items[j]) }
      }

      items.swap(at - 1, at)
      at -= 1
    }
  }
}
