part of survivors

// The ids after the current one.
spec fn Survivors.upcoming(self) -> [u64] {
  if @started_lists > @lists.size { return [] }
  later = ids_in(@lists[@started_lists..])
  if @started_lists == 0 { later } else { @cursor.rest(@lists[@started_lists - 1]) + later }
}

spec fn Survivors.has_read(self, count: Int) -> Bool {
  0 <= count <= @ids.size
    and @upcoming() == @ids[count..]
    and @started_lists <= @lists.size
    and (@started_lists > 0 or @cursor.loaded().size + @cursor.unloaded.count == 0)
}

spec fn Survivors.is_in_place(self) -> Bool {
  if @old_id == no_record { return @new_id == @ids.size + 1 }
  @new_id >= 1 and @has_read(@new_id) and @ids[@new_id - 1] == @old_id
}

spec fn is_marked(words: [u64], distance: Int) -> Bool {
  0 <= distance < 32 * words.size and has_bit(words[distance / 32], distance % 32)
}

spec fn marked_below(words: [u64], end: Int) -> Int {
  decreases max(end, 0)
  claim 0 <= result <= max(end, 0)

  if end <= 0 {
    0
  } else {
    marked_below(words, end - 1) + Int(is_marked(words, end - 1))
  }
}

spec fn are_uncounted(words: [u64]) -> Bool {
  every word in words { word < 1 << 32 }
}

// Whether the marks are those of the ids from the index `from` up to `to`.
spec fn marks_just(words: [u64], ids: [u64], from: Int, to: Int, least: Int) -> Bool {
  0 <= from <= to <= ids.size
    and (every i in from..to {
      ids[i] - least < 1 << 32 and is_marked(words, ids[i] - least)
    })
    and every n in 0..32 * words.size {
      not is_marked(words, n) or any i in from..to { ids[i] == least + n }
    }
}

proof fn one_more_bit(word: u64, bit: Int) {
  require 0 <= bit < 32
  claim (word & ((u64(1) << (bit + 1)) - 1)).count_ones()
    == (word & ((u64(1) << bit) - 1)).count_ones() + Int(has_bit(word, bit))
}

proof fn counted_bits(words: [u64], index: Int, bits: Int) {
  require 0 <= index < words.size, 0 <= bits <= 32
  decreases bits
  claim marked_below(words, 32 * index + bits)
    == marked_below(words, 32 * index) + (words[index] & ((u64(1) << bits) - 1)).count_ones()

  if bits > 0 {
    counted_bits(words, index, bits - 1)
    one_more_bit(words[index], bits - 1)
  }
}

proof fn counted_word(words: [u64], index: Int) {
  require 0 <= index < words.size, words[index] < 1 << 32
  claim marked_below(words, 32 * index + 32)
    == marked_below(words, 32 * index) + words[index].count_ones()

  counted_bits(words, index, 32)
}

proof fn same_low_bits(word: u64, low: u64, bit: Int) {
  require word % (1 << 32) == low, 0 <= bit < 32
  claim has_bit(word, bit) == has_bit(low, bit) by bits
}

proof fn same_marks(counted: [u64], uncounted: [u64]) {
  require counted.size == uncounted.size,
    every i, word in counted { word % (1 << 32) == uncounted[i] }
  claim every n in 0..32 * counted.size { is_marked(counted, n) == is_marked(uncounted, n) }
  claim every i in 0..counted.size {
    marked_below(counted, 32 * i) == marked_below(uncounted, 32 * i)
  }

  prove every n in 0..32 * counted.size { is_marked(counted, n) == is_marked(uncounted, n) } by {
    same_low_bits(counted[n / 32], uncounted[n / 32], n % 32)
  }
}

// Counting the marks below a distance finds the first id that's as far.
proof fn counts_to_index(words: [u64], ids: [u64], from: Int, to: Int, least: Int, end: Int) {
  require ascend(ids), marks_just(words, ids, from, to, least), end >= 0
  decreases end

  spec index = from + marked_below(words, end)
  claim index <= to
    and (index == from or ids[index - 1] < least + end)
    and (index == to or ids[index] >= least + end)

  if end > 0 { counts_to_index(words, ids, from, to, least, end - 1) }
}

proof fn Table.marks_rank(self, ids: [u64], to: Int, spread: Int) {
  spec from = @first_new_id - 1

  require ascend(ids), marks_just(@words, ids, from, to, @least)
  require from == 0 or ids[from - 1] < @least
  require (to == 0 or ids[to - 1] <= @least + spread)
    and (to == ids.size or ids[to] > @least + spread)

  claim @ranks(ids, spread)

  prove every distance in 0..spread + 1 {
    is_new_id(ids, @least + distance, @answer(distance))
  } by {
    counts_to_index(@words, ids, from, to, @least, distance)
  }
}
