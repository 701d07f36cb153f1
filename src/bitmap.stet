// A set of small numbers, with one bit for each.
import ./packed { ascend }

pub spec fn has(words: [u64], number: Int) -> Bool {
  0 <= number < 64 * words.size and has_bit(words[number / 64], number % 64)
}

pub inline fn with_bit(word: u64, bit: Int) -> u64 {
  require 0 <= bit < 64
  claim every k in 0..64 { has_bit(result, k) == (has_bit(word, k) or k == bit) }

  word | (u64(1) << bit)
}

pub inline fn add(edit words: [u64], number: u64) {
  claim number < 64 * words.size
  claim every n in 0..64 * words.size { has(words, n) == (has(old words, n) or n == number) }
  claim every i in 0..words.size { i == number / 64 or words[i] == (old words)[i] }

  words[Int(number / 64)] = with_bit(words[Int(number / 64)], Int(number % 64))
}

// Clears the word's lowest set bit, and returns which that was.
pub inline fn take_lowest(edit word: u64) -> Int {
  require word != 0
  claim 0 <= result < 64 and has_bit(old word, result)
  claim every k in 0..64 { has_bit(word, k) == (has_bit(old word, k) and k > result) }
  claim every k in 0..result { not has_bit(old word, k) }

  lowest = word.trailing_zeros()
  word &= word - 1
  lowest
}

// Whether `ids` are the numbers in the bitmap that are below `end`, in order, each added to `base`.
pub spec fn lists(ids: [u64], words: [u64], base: Int, end: Int) -> Bool {
  ascend(ids) and every id: u64 { ids.has(id) == (has(words, id - base) and id - base < end) }
}

pub spec fn lists_word(ids: [u64], word: u64, first: Int) -> Bool {
  ascend(ids) and every id: u64 { ids.has(id) == has_bit(word, id - first) }
}

// Passes on the numbers in the word at this index, each added to `base`. For the claims, it returns
// what it passed on.
pub inline fn each_bit<E>(
  word: u64,
  base: u64,
  index: Size,
  visit: fn(u64) fails E,
) -> ProofOnly<List<u64>> {
  spec first = base + 64 * index
  claim if succeeds { lists_word(result, word, first) }

  var rest = word
  spec var passed = List<u64>()
  spec var done = 0
  while rest != 0 {
    invariant ascend(passed)
    invariant every k in 0..64 { has_bit(rest, k) == (has_bit(word, k) and k >= done) }
    invariant every id: u64 {
      passed.has(id) == (has_bit(word, id - first) and id - first < done)
    }

    bit = take_lowest(edit rest)
    next = base + u64(64 * index + bit)
    visit(next)
    spec passed = passed + [next]
    spec done = bit + 1
  }

  proof_only(passed)
}

pub proof fn next_word(ids: [u64], more: [u64], words: [u64], base: Int, index: Int) {
  require 0 <= index < words.size, lists(ids, words, base, 64 * index)
  require lists_word(more, words[index], base + 64 * index)
  claim lists(ids + more, words, base, 64 * (index + 1))
}
