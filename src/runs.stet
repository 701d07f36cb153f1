// Merges the sorted runs of ids that the parts have written.
import io
import ./bitmap
import ./budget { max_window, must_fit }
import ./packed { ascend }
import ./scratch { Traffic }
import ./spool { Cursor, Spool, Stretch }

spec fn has_id_between(run: Spool, before: u64, last: u64) -> Bool {
  any id in run.added() { before < id <= last }
}

// Whether a run begins at or below `last` and ends above `before`. It's quicker than `within`.
pub inline fn overlap(runs: [Spool], before: u64, last: u64, edit traffic: Traffic) -> Bool {
  // A part is never skipped while a run has one of its ids.
  claim if succeeds and traffic.is_intact and not result {
    every run in runs {
      not (ascend(run.added()) and has_id_between(run, before, last))
    }
  }

  for run in runs {
    if not run.is_empty()
        and id_at(run, 0, edit traffic) <= last
        and id_at(run, run.count() - 1, edit traffic) > before {
      return true
    }
  }

  false
}

inline fn id_at(run: Spool, index: Size, edit traffic: Traffic) -> u64 {
  proved require index < run.added().size
  claim if succeeds and traffic.is_intact { old traffic.is_intact and result == run.added()[index] }

  run.number_at(index * run.width, edit traffic)
}

// Whether the stretch has just the run's ids that are above `before`, up to `last`.
spec fn selects(run: Spool, stretch: Stretch, before: u64, last: u64) -> Bool {
  every id: u64 {
    run.numbers(stretch).has(id) == (run.added().has(id) and before < id <= last)
  }
}

// Returns the stretch of each run whose ids are above `before`, up to `last`.
pub fn within(runs: [Spool], before: u64, last: u64, edit traffic: Traffic) -> List<Stretch> {
  claim if succeeds and traffic.is_intact {
    result.size == runs.size and every i, run in runs {
      if ascend(run.added()) { selects(run, result[i], before, last) }
    }
  }

  runs.map(run => stretch_within(run, before, last, edit traffic))
}

fn stretch_within(run: Spool, before: u64, last: u64, edit traffic: Traffic) -> Stretch {
  claim if succeeds and traffic.is_intact {
    old traffic.is_intact and (not ascend(run.added()) or selects(run, result, before, last))
  }

  if run.is_empty() { return Stretch { start: 0, count: 0, width: run.width } }
  (from, to) = (count_up_to(run, before, edit traffic), count_up_to(run, last, edit traffic))
  stretch = run.all().slice(from, to)
  proof packed.numbers_slice(run.bytes(), 0, run.added().size, run.width, from, to)
  stretch
}

fn count_up_to(run: Spool, id: u64, edit traffic: Traffic) -> Size {
  spec ids = run.added()
  claim if succeeds and traffic.is_intact {
    old traffic.is_intact
      and result <= ids.size
      and (not ascend(ids) or every i in 0..ids.size { (ids[i] <= id) == (i < result) })
  }

  var low = 0, high = run.count()
  while low < high {
    invariant 0 <= low <= high <= ids.size
    invariant if traffic.is_intact and ascend(ids) {
      (every i in 0..low { ids[i] <= id }) and every i in high..ids.size { ids[i] > id }
    }

    middle = (low + high) / 2
    if id_at(run, middle, edit traffic) <= id { low = middle + 1 } else { high = middle }
  }

  low
}

// A run that isn't used up, and its next id.
type Source { run: Size, cursor: Cursor, id: u64 }

// The memory for one, apart from its cursor.
const source_overhead = 16

// Whether this id is still to come from it.
spec fn Source.has(self, run: Spool, id: u64) -> Bool { @id == id or @cursor.rest(run).has(id) }

spec fn is_pending(sources: [Source], runs: [Spool], id: u64) -> Bool {
  any source in sources { source.run < runs.size and source.has(runs[source.run], id) }
}

pub spec fn is_in_runs(runs: [Spool], stretches: [Stretch], id: u64) -> Bool {
  any i in 0..min(runs.size, stretches.size) { runs[i].numbers(stretches[i]).has(id) }
}

// Each step of a merge takes the ids in a range this long.
const step_size = 64 * 64

// Whether `used_words` has a bit for each word that isn't 0.
spec fn covers(used_words: u64, words: [u64]) -> Bool {
  every i, word in words { word == 0 or has_bit(used_words, i) }
}

// Passes on the distinct ids of these stretches in ascending order. They're gathered in a small
// bitmap, since which run comes next is too hard for the processor to predict. For the claims, it
// returns the ids that it passed on.
pub inline fn merge<E>(
  runs: [Spool],
  stretches: [Stretch],
  memory: Size,
  edit traffic: Traffic,
  visit: fn(u64) fails E | io.Error,
) -> ignorable ProofOnly<List<u64>> {
  // No id is lost or made up, and none comes twice.
  claim if succeeds and traffic.is_intact {
    every id: u64 { result.has(id) == is_in_runs(runs, stretches, id) }
  }

  claim if succeeds { ascend(result) }

  var sources = open_sources(runs, stretches, memory, edit traffic)
  var words = [u64(0); 64]
  spec var passed = List<u64>()
  while sources.min_by(source => source.id)?.id is some(lowest) {
    invariant every id in passed {
      every source in sources { id < source.id }
    }

    invariant if traffic.is_intact {
      every id: u64 {
        is_in_runs(runs, stretches, id) == (passed.has(id) or is_pending(sources, runs, id))
      }
    }

    used_words = take_steps(edit sources, runs, lowest, edit words, edit traffic)
    step = drain(edit words, used_words, lowest, visit)
    spec passed = passed + step
  }

  proof_only(passed)
}

inline fn open_sources(
  runs: [Spool],
  stretches: [Stretch],
  memory: Size,
  edit traffic: Traffic,
) -> List<Source> {
  claim if succeeds and traffic.is_intact {
    every id: u64 {
      is_pending(result, runs, id) == is_in_runs(runs, stretches, id)
    }
  }

  var sources = List<Source>(), held = 0
  sources.reserve(runs.size)
  for run, stretch in stretches {
    invariant held <= min(run, runs.size) * (memory / max(runs.size, 1))
    invariant if traffic.is_intact {
      every id: u64 {
        is_pending(sources, runs, id) == is_in_runs(runs, stretches[..run], id)
      }
    }

    if stretch.count == 0 { continue }
    var cursor = Cursor(stretch, min(memory / runs.size - source_overhead, max_window))
    held += cursor.memory() + source_overhead
    first = cursor.next(runs[run], edit traffic)
    sources.push(Source { run, cursor, id: first })
  }

  must_fit(held, memory)
  sources
}

// Moves every id in this step from the sources to the bitmap, and returns which words it used.
inline fn take_steps(
  edit sources: List<Source>,
  runs: [Spool],
  lowest: u64,
  edit words: [u64; 64],
  edit traffic: Traffic,
) -> u64 {
  proved require covers(0, words)
  claim if succeeds {
    covers(result, words) and every source in sources { source.id >= lowest + step_size }
  }

  claim if succeeds and traffic.is_intact {
    old traffic.is_intact and every id: u64 {
      is_pending(old sources, runs, id)
        == (is_pending(sources, runs, id) or bitmap.has(words, id - lowest))
    }
  }

  var used_words: u64 = 0
  for index in reverse 0..sources.size {
    // An id leaves the sources only by getting its bit.
    invariant if traffic.is_intact {
      old traffic.is_intact and every id: u64 {
        is_pending(old sources, runs, id)
          == (is_pending(sources, runs, id) or bitmap.has(words, id - lowest))
      }
    }

    run = sources[index].run
    has_more =
      sources[index].take_step(runs[run], lowest, edit words, edit used_words, edit traffic)
    if not has_more { _ = sources.swap_remove(index) }
  }

  used_words
}

// Sets a bit for each id in this step, and returns whether any are left.
inline fn Source.take_step(
  edit self,
  run: Spool,
  lowest: u64,
  edit words: [u64; 64],
  edit used_words: u64,
  edit traffic: Traffic,
) -> Bool {
  proved require covers(used_words, words)
  claim @run == old @run
  claim if succeeds {
    covers(used_words, words) and (not result or @id >= lowest + step_size)
  }

  claim if succeeds and traffic.is_intact {
    old traffic.is_intact and every id: u64 {
      ((old self).has(run, id) or bitmap.has(old words, id - lowest))
        == (result and @has(run, id) or bitmap.has(words, id - lowest))
    }
  }

  loop {
    invariant if traffic.is_intact {
      old traffic.is_intact and every id: u64 {
        ((old self).has(run, id) or bitmap.has(old words, id - lowest))
          == (@has(run, id) or bitmap.has(words, id - lowest))
      }
    }

    if not set_bit(@id - lowest, edit words, edit used_words) { return true }
    set_loaded_bits(edit @cursor, lowest, edit words, edit used_words)
    if @cursor.is_done() { return false }
    @id = @cursor.next(run, edit traffic)
  }
}

inline fn set_loaded_bits(
  edit cursor: Cursor,
  lowest: u64,
  edit words: [u64; 64],
  edit used_words: u64,
) {
  proved require covers(used_words, words)
  claim covers(used_words, words) and cursor.unloaded == old cursor.unloaded
  claim every id: u64 {
    ((old cursor).loaded().has(id) or bitmap.has(old words, id - lowest))
      == (cursor.loaded().has(id) or bitmap.has(words, id - lowest))
  }

  claim every n in 0..step_size {
    if bitmap.has(old words, n) { bitmap.has(words, n) }
  }

  spec loaded = cursor.loaded()
  spec var taken = 0
  count = cursor.pass_while(next => {
    invariant covers(used_words, words) and 0 <= taken <= loaded.size
    invariant every n in 0..step_size {
      if bitmap.has(old words, n) { bitmap.has(words, n) }
    }

    invariant every id: u64 {
      bitmap.has(words, id - lowest)
        == (bitmap.has(old words, id - lowest) or loaded[..taken].has(id))
    }

    is_taken = set_bit(next - lowest, edit words, edit used_words)
    spec taken += Int(is_taken)
    is_taken
  })

  prove count == taken and loaded == loaded[..taken] + cursor.loaded()
}

// Returns false if it's past this step.
inline fn set_bit(distance: u64, edit words: [u64; 64], edit used_words: u64) -> Bool {
  claim result == (distance < step_size)
  claim every n in 0..step_size {
    bitmap.has(words, n) == (bitmap.has(old words, n) or n == distance)
  }

  claim if covers(old used_words, old words) { covers(used_words, words) }

  if distance >= step_size { return false }

  bitmap.add(edit words, distance)
  used_words = bitmap.with_bit(used_words, Int(distance / 64))
  true
}

// Passes on the ids in the bitmap, and clears it.
inline fn drain<E>(
  edit words: [u64; 64],
  used_words: u64,
  lowest: u64,
  visit: fn(u64) fails E | io.Error,
) -> ProofOnly<List<u64>> {
  proved require covers(used_words, words)
  claim if succeeds {
    covers(0, words) and bitmap.lists(result, old words, lowest, step_size)
  }

  var unread = used_words
  spec var passed = List<u64>()
  spec var done = 0
  while unread != 0 {
    invariant 0 <= done <= 64
      and covers(unread, words)
      and bitmap.lists(passed, old words, lowest, 64 * done)
    invariant every i in 0..done { not has_bit(unread, i) }
    invariant every i in done..64 { words[i] == (old words)[i] }

    index = bitmap.take_lowest(edit unread)
    in_word = bitmap.each_bit(replace(edit words[index], 0), lowest, index, visit)
    proof bitmap.next_word(passed, in_word, old words, lowest, index)
    spec passed = passed + in_word
    spec done = index + 1
  }

  proof_only(passed)
}
