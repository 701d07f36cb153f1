// Sorts items where they lie in a buffer of bytes, so that a run is written with no encoding and
// the same buffer can later be used for merging. An item is `width` bytes, which is 8 or 16, and
// begins with its little-endian key.

const digit_bits = 8
const digit_count = 1 << digit_bits

// Below this many items, clearing the counts costs more than comparing the items.
const min_radix_items = 32

// This many bytes of items, and as many spare, stay in a core's cache from one pass to the next.
const max_cached_size = 256 * 1024

// Sorts the items by key, and keeps the order of those that tie. It overwrites `spare`.
pub fn sort<width>(edit items: [u8], edit spare: [u8]) {
  require items.size % width == 0, spare.size == items.size
  claim never allocates

  if items.size < min_radix_items * width { return insertion_sort<width>(edit items) }

  // Ids and offsets have many bits that are the same in all of them, and those need no pass.
  var varying: u64 = 0
  for at in 0..items.size by width { varying |= items.load_le64(at) ^ items.load_le64(0) }

  if items.size > max_cached_size and varying.bit_width() > digit_bits {
    // Splitting by the top digit is then the only pass that has to wait for memory.
    var start = 0
    for end in distribute<width>(items, edit spare, varying.bit_width() - digit_bits) {
      sort<width>(edit spare[start..end], edit items[start..end])
      items[start..end].copy_from(spare[start..end])
      start = end
    }

    return
  }

  var is_in_spare = false
  while varying != 0 {
    shift = varying.trailing_zeros()
    if is_in_spare {
      _ = distribute<width>(spare, edit items, shift)
    } else {
      _ = distribute<width>(items, edit spare, shift)
    }

    is_in_spare = not is_in_spare
    varying &= ~(u64(digit_count - 1) <<% shift)
  }

  if is_in_spare { items.copy_from(spare) }
}

fn digit(key: u64, shift: Int) -> Size { Int((key >> shift) % digit_count) }

// Copies the items in order of one digit of their keys, and returns where each group ends.
fn distribute<width>(source: [u8], edit target: [u8], shift: Int) -> [Int; digit_count] {
  require 0 <= shift < 64

  var places = [0; digit_count]
  for at in 0..source.size by width { places[digit(source.load_le64(at), shift)] += width }

  var total = 0
  for edit place in places { total += replace(edit place, total) }

  for at in 0..source.size by width {
    edit place = places[digit(source.load_le64(at), shift)]
    target[place..place + width].copy_from(source[at..at + width])
    place += width
  }

  places
}

fn insertion_sort<width>(edit items: [u8]) {
  for next in width..items.size by width {
    var at = next
    while at > 0 and items.load_le64(at - width) > items.load_le64(next) { at -= width }
    items[at..next + width].rotate_right(width)
  }
}
