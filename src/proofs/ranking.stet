part of ranking

proof fn few_enough(ids: [u64], largest: u64) {
  require are_old_ids(ids), every id in ids { id <= largest }
  claim ids.size <= largest

  prove every i in 0..ids.size { ids[i] > i }
}

spec fn is_partly_replaced(now: [u64], keys: [u64], answers: [Int], done: Int) -> Bool {
  now.size == keys.size and answers.size == keys.size and every i in 0..keys.size {
    now[i] == if i < done { answers[i] } else { Int(keys[i]) }
  }
}

// Whether the subgroups before `end` have their new ids, and the rest still have their keys.
spec fn is_partly_renumbered(split: Split, bytes: [u8], keys: [u64], ids: [u64], end: Int) -> Bool {
  every place in 0..split.counts.size {
    if place < end {
      is_renumbered(
        split.numbers(bytes, place),
        split.digit.dealt(keys, place),
        split.parent.base + split.digit.first(place),
        ids,
      )
    } else {
      split.numbers(bytes, place) == split.digit.dealt(keys, place)
    }
  }
}

proof fn answers_are_new_ids(split: Split, bytes: [u8], keys: [u64], ids: [u64]) {
  require is_partly_renumbered(split, bytes, keys, ids, split.counts.size),
    split.parent.bounds(keys)
  claim every i in 0..keys.size {
    is_new_id(ids, split.parent.base + keys[i], split.answer(bytes, keys, i))
  } by {
    split.answers_from(bytes, keys, i)
  }
}

// Whether they're in order, and each key is there with its own position.
spec fn are_sorted_pairs(pairs: [Pair], keys: [u64]) -> Bool {
  (every j in 0..pairs.size {
    every i in 0..j { pairs[i][0] <= pairs[j][0] }
  })
    and (every pair in pairs { pair[1] < keys.size and keys[Int(pair[1])] == pair[0] })
    and every position, key in keys {
      any pair in pairs { pair[0] == key and pair[1] == position }
    }
}

proof fn sorted_pairs(pairs: [Pair], unsorted: [Pair], keys: [u64]) {
  require radix.same_items(pairs, unsorted),
    radix.is_sorted(pairs, u64.max_value()),
    unsorted.size == keys.size
  require every i, pair in unsorted { pair[0] == keys[i] and pair[1] == i }
  claim are_sorted_pairs(pairs, keys)
}
