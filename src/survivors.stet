// Works out new ids from the lists of the survivors' old ones. A new id is the old one's rank.
part proofs/survivors

import ./bitmap
import ./object_file { no_record }
import ./packed { ascend }
import ./scratch { Traffic }
import ./spool { Cursor, Spool, Stretch }

pub spec fn ids_in(lists: [Spool]) -> [u64] { lists.flat_map(list => list.added()) }

pub spec fn are_old_ids(ids: [u64]) -> Bool {
  ascend(ids) and every id in ids { id != no_record }
}

// Whether a reference to `id` leads to the same record once it's `new_id`. It leads nowhere if no
// survivor has that id, and only then.
pub spec fn is_new_id(ids: [u64], id: Int, new_id: Int) -> Bool {
  if new_id == no_record {
    return every survivor in ids { survivor != id }
  }

  1 <= new_id <= ids.size and ids[new_id - 1] == id
}

// Reads the old ids of the survivors, which ascend through all of the lists.
pub type Survivors {
  lists: [Spool],
  pub readonly memory: Size,
  cursor: Cursor,
  started_lists: Size = 0,

  // The lowest id that hasn't been passed, and the new id that it gets. It's `no_record` at the
  // end.
  old_id: u64 = no_record,
  new_id: u64 = 0,
  pub readonly ids: ProofOnly<List<u64>>,
}
  claim @cursor.memory() <= @memory

// Whether it has kept its place, and has passed no id from this one up.
pub spec fn Survivors.can_answer(self, id: Int) -> Bool {
  are_old_ids(@ids) and @is_in_place() and (@new_id < 2 or @ids[@new_id - 2] < id)
}

pub fn Survivors.new(lists: [Spool], memory: Size, edit traffic: Traffic) -> Survivors {
  claim if succeeds { result.ids == ids_in(lists) and result.memory == memory }
  claim if succeeds and traffic.is_intact { old traffic.is_intact }
  claim if succeeds and traffic.is_intact and are_old_ids(result.ids) { result.can_answer(0) }

  nothing = Stretch { start: 0, count: 0, width: 1 }
  cursor = Cursor(nothing, memory)
  var survivors = Survivors { lists, memory, cursor, ids: proof_only(ids_in(lists)) }
  survivors.advance(edit traffic)
  survivors
}

inline fn Survivors.advance(edit self, edit traffic: Traffic) {
  claim @ids == old @ids
  claim if succeeds {
    @new_id == old @new_id + 1 and (not traffic.is_intact or old traffic.is_intact)
  }

  claim if succeeds
      and traffic.is_intact
      and are_old_ids(@ids)
      and (old self).has_read(old @new_id) {
    @is_in_place()
  }

  @new_id += 1
  @old_id = if @cursor.is_done() and not @start_next_list() {
    no_record
  } else {
    @cursor.next(@lists[@started_lists - 1], edit traffic)
  }
}

fn Survivors.start_next_list(edit self) -> Bool {
  claim @ids == old @ids and @new_id == old @new_id and @upcoming() == (old self).upcoming()
  claim result or @upcoming().size == 0
  claim @started_lists >= old @started_lists
    and (old @started_lists > @lists.size or @started_lists <= @lists.size)

  while @cursor.is_done() and @started_lists < @lists.size {
    prove @lists[@started_lists..] == [@lists[@started_lists]] + @lists[@started_lists + 1..]
    @cursor.restart(@lists[@started_lists].all(), @memory)
    @started_lists += 1
  }

  not @cursor.is_done()
}

// The ids that are asked for must not descend.
pub inline fn Survivors.new_id_of(edit self, id: u64, edit traffic: Traffic) -> u64 {
  claim @ids == old @ids
  claim if succeeds {
    (@old_id == no_record or @old_id >= id) and (not traffic.is_intact or old traffic.is_intact)
  }

  claim if succeeds and traffic.is_intact and (old self).can_answer(id) {
    is_new_id(@ids, id, result) and @can_answer(id)
  }

  while @old_id != no_record and @old_id < id { @advance(edit traffic) }

  if @old_id == id and id != no_record { @new_id } else { no_record }
}

// The new ids for a range of old ones. Each word covers 32 ids: its low half says which of them
// survive, and its high half counts the survivors in the words before.
pub type Table { words: List<u64>, pub readonly least: u64, first_new_id: u64 }
  claim every i, word in @words { word >> 32 == marked_below(@words, 32 * i) }

// What it gives for the id that's this far into it.
pub spec fn Table.answer(self, distance: Int) -> Int {
  if is_marked(@words, distance) {
    @first_new_id + marked_below(@words, distance)
  } else {
    no_record
  }
}

// Whether it's right for each id that it covers, and takes the rest to be missing.
pub spec fn Table.ranks(self, ids: [u64], spread: Int) -> Bool {
  every distance: Int {
    if 0 <= distance <= spread {
      is_new_id(ids, @least + distance, @answer(distance))
    } else {
      @answer(distance) == no_record
    }
  }
}

// The memory for a table that covers `spread` more ids after its least.
pub fn table_size(spread: u32) -> Size { 8 * (Int(spread / 32) + 1) }

pub fn Table.memory(self) -> Int { 8 * @words.size }

pub simd fn Survivors.table(edit self, least: u64, spread: u32, edit traffic: Traffic) -> Table {
  claim @ids == old @ids
  claim if succeeds {
    result.least == least
      and result.memory() == table_size(spread)
      and (not traffic.is_intact or old traffic.is_intact)
  }

  claim if succeeds and traffic.is_intact and (old self).can_answer(least) {
    result.ranks(@ids, spread) and @can_answer(least + spread + 1)
  }

  _ = @new_id_of(least, edit traffic)
  first_new_id = @new_id
  var words = List.filled(table_size(spread) / 8, u64(0))
  while @old_id != no_record and @old_id - least <= spread {
    invariant if traffic.is_intact and (old self).can_answer(least) {
      @can_answer(least + spread + 1)
        and 1 <= first_new_id <= @new_id
        and marks_just(words, @ids, first_new_id - 1, @new_id - 1, least)
        and (first_new_id < 2 or @ids[first_new_id - 2] < least)
    }

    @mark_loaded(edit words, least, spread, proof_only(first_new_id))
    @advance(edit traffic)
  }

  spec uncounted = words
  count_survivors(edit words)
  table = Table { words, least, first_new_id }
  proof if traffic.is_intact and (old self).can_answer(least) {
    table.marks_rank(@ids, @new_id - 1, spread)
  }

  table
}

// Marks the current id, and those after it that are loaded and in the table.
inline fn Survivors.mark_loaded(
  edit self,
  edit words: [u64],
  least: u64,
  spread: u32,
  first_new_id: ProofOnly<u64>,
) {
  spec first = first_new_id - 1
  spec was_right = are_old_ids(old @ids)
    and (old self).is_in_place()
    and 0 <= first < old @new_id
    and marks_just(old words, old @ids, first, old @new_id - 1, least)
  proved require are_uncounted(words)
    and @old_id != no_record
    and least <= @old_id <= least + spread
  claim are_uncounted(words) and @ids == old @ids and @new_id >= old @new_id
  claim if was_right {
    @has_read(@new_id)
      and @ids[@new_id - 1] <= least + spread
      and marks_just(words, @ids, first, @new_id, least)
  }

  mark(edit words, @old_id - least)
  spec (loaded, ids, start) = (@cursor.loaded(), @ids, Int(@new_id))
  prove if was_right {
    start + loaded.size <= ids.size and every i in 0..loaded.size { loaded[i] == ids[start + i] }
  }

  spec var taken = 0
  count = @cursor.pass_while(id => {
    invariant are_uncounted(words) and 0 <= taken <= loaded.size
    invariant if was_right {
      marks_just(words, ids, first, start + taken, least)
        and ids[start + taken - 1] <= least + spread
    }

    prove taken < loaded.size and id == loaded[taken]
    if id - least > spread { return false }
    mark(edit words, id - least)
    spec taken += 1
    true
  })

  prove count == taken
  @new_id += u64(count)
  prove if was_right { (old self).upcoming() == loaded[..count] + @upcoming() }
}

inline fn mark(edit words: [u64], distance: u64) {
  proved require are_uncounted(words)
  claim are_uncounted(words)
  claim every n: Int {
    is_marked(words, n) == (is_marked(old words, n) or n == distance)
  }

  words[Int(distance / 32)] = bitmap.with_bit(words[Int(distance / 32)], Int(distance % 32))
}

inline fn count_survivors(edit words: [u64]) {
  proved require are_uncounted(words) and words.size <= 1 << 27
  claim every n: Int { is_marked(words, n) == is_marked(old words, n) }
  claim every i, word in words { word >> 32 == marked_below(words, 32 * i) }

  var before: u64 = 0
  for next, edit word in words {
    invariant before == marked_below(old words, 32 * next)
    invariant every i in 0..next {
      words[i] == (old words)[i] + (marked_below(old words, 32 * i) << 32)
    }

    proof counted_word(old words, next)
    count = word.count_ones()
    word |= before << 32
    before += u64(count)
  }

  proof same_marks(words, old words)
}

// Returns the new id of the old one that's this far into the table.
pub inline fn Table.new_id_at(self, distance: u64) -> u64 {
  claim result == @answer(distance)

  word = @words[Int(distance / 32)]
  bit = u64(1) << Int(distance % 32)
  proof counted_bits(@words, distance / 32, distance % 32)
  before = (word >> 32) + u64((word & (bit - 1)).count_ones())
  if word & bit != 0 { @first_new_id + before } else { no_record }
}

// An id that the table doesn't cover is taken to be missing.
pub inline fn Table.new_id_of(self, id: u64) -> u64 {
  claim result == @answer(id - @least)

  if id < @least or (id - @least) / 32 >= u64(@words.size) { return no_record }

  @new_id_at(id - @least)
}
