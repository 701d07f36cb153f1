// Replaces each id in a stretch with its new id, and leaves them in their order.
//
// No table of all the new ids may fit in memory, so the ids are split into groups until each has a
// table that does. A group keeps its order, so its answers can be dealt back to where they came
// from, and no id has to carry its position.
part proofs/ranking

import tasks
import ./budget { max_window, must_fit }
import ./gauge { Gauge }
import ./packed { all_fit, limit_for, same_around, same_below }
import ./radix
import ./scratch { Traffic }
import ./splitting { Goal, Group, Split, reading_memory }
import ./spool { Cursor, Spool, Stretch, Width, end_of }
import ./survivors { Survivors, Table, are_old_ids, ids_in, is_new_id }

// A table for this many ids stays in a core's cache.
const max_table_bits = 20

// More ids than this are renumbered faster by splitting them first.
const max_listed = 8 * 1024

// Each word of a table covers 32 ids.
const table_ids_per_byte = 4

// An id and its position take two words, and the radix sort needs two more to move them to.
const bytes_per_listed_id = 32

// Whether each of `after` is the new id for the key in its place. A key's old id is `base` more.
pub spec fn is_renumbered(after: [u64], keys: [u64], base: Int, old_ids: [u64]) -> Bool {
  after.size == keys.size and every i, key in keys { is_new_id(old_ids, base + key, after[i]) }
}

// Changes an id that isn't a survivor's to `no_record`. No id may be above `largest`.
pub fn renumber(
  edit source: Spool,
  ids: Stretch,
  largest: u64,
  survivor_lists: [Spool],
  memory: Size,
  edit traffic: Traffic,
) {
  require memory >= min_memory
  require ids.start + ids.size() <= source.end(), spool.width_for(largest) <= ids.width

  // Each id becomes its rank among the survivors, or 0 just if it's missing, whichever ways are
  // taken. The rest of the spool stays as it was.
  spec keys = (old source).numbers(ids)
  spec old_ids = ids_in(survivor_lists)
  claim if succeeds
      and traffic.is_intact
      and are_old_ids(old_ids)
      and none_above(old_ids, largest)
      and none_above(keys, largest) {
    is_renumbered(source.numbers(ids), keys, 0, old_ids)
  }

  claim if succeeds {
    same_around(source.bytes(), old source.bytes(), ids.start, end_of(ids), old source.end())
  }

  source.spill()
  proof packed.same_numbers(
    source.bytes(),
    ids.start,
    old source.bytes(),
    ids.start,
    ids.count,
    ids.width,
  )
  proof if are_old_ids(old_ids) and none_above(old_ids, largest) { few_enough(old_ids, largest) }
  listing = min(memory / 10, max_window)
  var job = Renumberer {
    survivors: Survivors(survivor_lists, listing, edit traffic),
    new_id_width: spool.width_for(u64(count_of(survivor_lists))),
  }

  left = memory - listing
  must_fit(job.survivors.memory + left, memory)
  job.renumber(edit source, Group { keys: ids, most: largest }, source.end(), left)
  traffic = traffic.plus(job.traffic)
}

pub spec fn none_above(ids: [u64], largest: u64) -> Bool {
  every id in ids { id <= largest }
}

fn count_of(lists: [Spool]) -> Size {
  claim result == ids_in(lists).size

  var count = 0
  for list in lists { count += list.count() }

  count
}

pub const min_memory = splitting.min_memory * 9 / 8

type Renumberer { survivors: Survivors, new_id_width: Width, traffic: Traffic = Traffic {} }

// Whether the group's bounds are true, its ids haven't been passed, and any new id will fit.
spec fn Renumberer.is_ready(self, group: Group, keys: [u64]) -> Bool {
  group.bounds(keys)
    and @survivors.can_answer(group.base + group.least)
    and @survivors.ids.size < min(limit_for(group.keys.width), limit_for(@new_id_width))
}

spec fn Renumberer.has_done(self, group: Group, keys: [u64], after: [u64]) -> Bool {
  is_renumbered(after, keys, group.base, @survivors.ids)
    and @survivors.can_answer(group.base + group.most + 1)
}

// What stays true of it from one step to the next.
spec fn Renumberer.follows(self, before: Renumberer) -> Bool {
  @survivors.ids == before.survivors.ids
    and @new_id_width == before.new_id_width
    and (not @traffic.is_intact or before.traffic.is_intact)
}

// Whether nothing has changed before `free` but these keys.
spec fn keeps_the_rest(source: Spool, before: Spool, keys: Stretch, free: Int) -> Bool {
  source.is_on_disk()
    and same_around(source.bytes(), before.bytes(), keys.start, end_of(keys), free)
}

// The groups that can be renumbered in this much room without a split.
fn goal_for(room: Size) -> Goal {
  // A table's range is rounded down to a power of two.
  table_bits = (table_ids_per_byte * room).bit_width() - 1
  listed = spool.common_size_within(room) / bytes_per_listed_id
  Goal { spread_bits: min(table_bits, max_table_bits), count: min(listed, max_listed) }
}

fn Renumberer.renumber(edit self, edit source: Spool, loose: Group, free: Size, memory: Size) {
  require splitting.min_group_memory <= memory <= budget.max_work
  spec keys = (old source).numbers(loose.keys)
  proved require source.is_on_disk()
  claim if succeeds {
    @follows(old self) and keeps_the_rest(source, old source, loose.keys, free)
  }

  claim if succeeds and @traffic.is_intact and (old self).is_ready(loose, keys) {
    @has_done(loose, keys, source.numbers(loose.keys))
  }

  if loose.keys.count == 0 { return }

  // This lets a sync of the copy begin.
  _ = tasks.yield_now()

  goal = goal_for(memory - reading_memory(memory))
  group = loose.tightened(source, goal, memory, edit @traffic)
  if group.spread().bit_width() <= goal.spread_bits {
    Gauge.took(:renumber_by_table)
    @renumber_by_table(edit source, group, memory)
  } else if group.keys.count <= goal.count {
    Gauge.took(:renumber_by_sorting)
    @renumber_by_sorting(edit source, group, memory)
  } else {
    Gauge.took(:renumber_by_splitting)
    @renumber_by_splitting(edit source, group, free, goal, memory)
  }
}

fn Renumberer.renumber_by_splitting(
  edit self,
  edit source: Spool,
  group: Group,
  free: Size,
  goal: Goal,
  memory: Size,
) {
  spec keys = (old source).numbers(group.keys)
  proved require source.is_on_disk()
  claim if succeeds {
    @follows(old self) and keeps_the_rest(source, old source, group.keys, free)
  }

  claim if succeeds and @traffic.is_intact and (old self).is_ready(group, keys) {
    @has_done(group, keys, source.numbers(group.keys))
  }

  split = group.split(edit source, free, @new_id_width, goal, memory, edit @traffic)
  left = memory - split.memory()
  must_fit(split.memory() + left, memory)
  spec is_ready = (old self).is_ready(group, keys)
  spec ids = @survivors.ids
  proof split.digit.spans(group.most)
  for place in 0..split.count() {
    invariant @follows(old self)
      and source.is_on_disk()
      and same_below(source.bytes(), old source.bytes(), free)
    invariant if @traffic.is_intact and is_ready {
      @survivors.can_answer(group.base + min(split.digit.first(place), group.most + 1))
        and is_partly_renumbered(split, source.bytes(), keys, ids, place)
    }

    subgroup = split.subgroup(place)
    proof if is_ready { split.digit.deals_a_range(keys, place) }
    prove if @traffic.is_intact and is_ready {
      source.numbers(subgroup.keys) == split.digit.dealt(keys, place)
        and @is_ready(subgroup, split.digit.dealt(keys, place))
    }

    spec before = source.bytes()
    @renumber(edit source, subgroup, split.end(), left)
    proof split.keeps_others(source.bytes(), before, place)
  }

  proof split.keeps_parent(source.bytes(), old source.bytes())
  proof if @traffic.is_intact and is_ready { answers_are_new_ids(split, source.bytes(), keys, ids) }
  split.gather(edit source, left, edit @traffic)
}

fn Renumberer.renumber_by_table(edit self, edit source: Spool, group: Group, memory: Size) {
  proved require 8 * (group.spread() / 32 + 1) <= memory - reading_memory(memory)
  spec keys = (old source).numbers(group.keys)
  proved require source.is_on_disk()
  claim if succeeds {
    @follows(old self) and source.changed_only(old source, group.keys)
  }

  claim if succeeds and @traffic.is_intact and (old self).is_ready(group, keys) {
    @has_done(group, keys, source.numbers(group.keys))
  }

  least = group.least
  table = @survivors.table(group.base + least, u32(group.spread()), edit @traffic)
  spec answers = keys.map(key => table.answer(key - least))
  spec is_ready = @traffic.is_intact and (old self).is_ready(group, keys)

  var cursor = Cursor(group.keys, reading_memory(memory))
  must_fit(table.memory() + cursor.memory(), memory)
  while cursor.load(source, edit @traffic) {
    invariant if @traffic.is_intact and (old self).is_ready(group, keys) {
      is_ready and is_partly_replaced(source.numbers(group.keys), keys, answers, cursor.done())
    }

    spec first = cursor.done() - cursor.loaded().size
    prove if @traffic.is_intact and is_ready { cursor.loaded() == keys[first..cursor.done()] }
    look_up_batch(table, edit cursor, least)
    prove if @traffic.is_intact and is_ready {
      (every i, new_id in cursor.changed { new_id == answers[first + i] })
        and all_fit(cursor.changed, group.keys.width)
    }

    cursor.store_changed(edit source)
  }
}

simd fn look_up_batch(table: Table, edit cursor: Cursor, least: u64) {
  spec keys = old cursor.loaded()
  proved require cursor.is_fresh()
  claim cursor.holds_changed()
    and cursor.whole == old cursor.whole
    and cursor.unloaded == old cursor.unloaded
  claim cursor.changed.size == keys.size
    and every i, key in keys { cursor.changed[i] == table.answer(key - least) }

  spec var answers = List<u64>()
  cursor.change_loaded(key => {
    invariant answers.size <= keys.size
      and every i, answer in answers { answer == table.answer(keys[i] - least) }

    prove answers.size < keys.size and key == keys[answers.size]
    new_id = table.new_id_at(key - least)
    spec answers = answers + [new_id]
    new_id
  })

  prove cursor.changed == answers
}

// A key, and its position among the keys.
type Pair = [u64; 2]

// This is for ids that are too far apart for a table. Each is sorted along with its position.
fn Renumberer.renumber_by_sorting(edit self, edit source: Spool, group: Group, memory: Size) {
  proved require spool.common_size(bytes_per_listed_id * group.keys.count)
    <= memory - reading_memory(memory)
  spec keys = (old source).numbers(group.keys)
  proved require source.is_on_disk()
  claim if succeeds {
    @follows(old self) and source.changed_only(old source, group.keys)
  }

  claim if succeeds and @traffic.is_intact and (old self).is_ready(group, keys) {
    @has_done(group, keys, source.numbers(group.keys))
  }

  count = group.keys.count
  var pairs = List.filled(spool.common_size(bytes_per_listed_id * count) / 16, [u64(0), 0])
  reading = reading_memory(memory)
  must_fit(16 * pairs.size + reading, memory)
  radix.load(edit pairs[..count], source, group.keys, reading, edit @traffic)
  spec unsorted = pairs[..count]
  radix.sort(edit pairs[..count], edit pairs[count..2 * count])
  proof if @traffic.is_intact { sorted_pairs(pairs[..count], unsorted, keys) }
  @look_up_pairs(pairs[..count], edit pairs[count..2 * count], group, proof_only(keys))
  store_answers(pairs[count..2 * count], edit source, group.keys, reading, edit @traffic)
}

// Puts each pair's new id first in the pair of `answers` that's at its position.
inline fn Renumberer.look_up_pairs(
  edit self,
  sorted: [Pair],
  edit answers: [Pair],
  group: Group,
  keys: ProofOnly<List<u64>>,
) {
  spec is_ready = (old self).is_ready(group, keys) and are_sorted_pairs(sorted, keys)
  proved require answers.size == keys.size
  claim if succeeds { @follows(old self) }
  claim if succeeds and @traffic.is_intact and is_ready {
    @has_done(group, keys, answers.map(pair => pair[0]))
  }

  for at, [key, position] in sorted {
    invariant if @traffic.is_intact and is_ready {
      @survivors.can_answer(group.base + if at == 0 { group.least } else { sorted[at - 1][0] })
        and every i in 0..at {
          sorted[i][1] < answers.size
            and is_new_id(@survivors.ids, group.base + sorted[i][0], answers[Int(sorted[i][1])][0])
        }
    }

    answers[Int(position)][0] = @survivors.new_id_of(group.base + key, edit @traffic)
  }
}

// Replaces each number in the stretch with the first of its pair.
inline fn store_answers(
  answers: [Pair],
  edit source: Spool,
  keys: Stretch,
  reading: Size,
  edit traffic: Traffic,
) {
  spec firsts = answers.map(pair => pair[0])
  proved require source.is_on_disk() and answers.size == keys.count
  claim if succeeds {
    source.changed_only(old source, keys) and (not traffic.is_intact or old traffic.is_intact)
  }

  claim if succeeds and all_fit(firsts, keys.width) { source.numbers(keys) == firsts }

  var cursor = Cursor(keys, reading), done: Size = 0
  must_fit(cursor.memory(), reading)
  while cursor.load(source, edit traffic) {
    invariant cursor.whole == keys
      and done == cursor.done()
      and source.changed_only(old source, keys)
    invariant if all_fit(firsts, keys.width) {
      every i in 0..done { source.numbers(keys)[i] == firsts[i] }
    }

    copy_answers(answers, edit done, edit cursor)
    cursor.store_changed(edit source)
  }
}

inline fn copy_answers(answers: [Pair], edit done: Size, edit cursor: Cursor) {
  spec count = old cursor.loaded().size
  proved require cursor.is_fresh() and done + count <= answers.size
  claim cursor.holds_changed()
    and cursor.whole == old cursor.whole
    and cursor.unloaded == old cursor.unloaded
  claim done == old done + count and cursor.changed.size == count
  claim every i, answer in cursor.changed { answer == answers[old done + i][0] }

  spec var copied = List<u64>()
  cursor.change_loaded(_ => {
    // The answers are copied in order, from the first that wasn't done.
    invariant done == old done + copied.size
    invariant every i, answer in copied { answer == answers[old done + i][0] }

    spec copied = copied + [answers[done][0]]
    done += 1
    answers[done - 1][0]
  })
}
