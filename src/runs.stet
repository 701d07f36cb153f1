// Merges the sorted runs of ids that the parts have written.
import io
import ./scratch { Traffic }
import ./splitting { max_window }
import ./spool { Cursor, Spool, Stretch }

// Whether a run begins at or below `last` and ends above `before`. It's quicker than `within`.
pub inline fn overlap(runs: [Spool], before: u64, last: u64, edit traffic: Traffic) -> Bool {
  runs.any(run => {
    not run.is_empty()
      and run.number_at(0, edit traffic) <= last
      and run.number_at(run.end() - run.width, edit traffic) > before
  })
}

// Returns the stretch of each run whose ids are above `before`, up to `last`.
pub fn within(runs: [Spool], before: u64, last: u64, edit traffic: Traffic) -> List<Stretch> {
  runs.map(run => {
    if run.is_empty() { return Stretch { start: 0, count: 0, width: run.width } }
    run.since(0).slice(count_up_to(run, before, edit traffic), count_up_to(run, last, edit traffic))
  })
}

fn count_up_to(run: Spool, id: u64, edit traffic: Traffic) -> Size {
  var low = 0, high = run.since(0).count
  while low < high {
    middle = (low + high) / 2
    if run.number_at(middle * run.width, edit traffic) <= id {
      low = middle + 1
    } else {
      high = middle
    }
  }

  low
}

// A run that isn't used up, and its next id.
type Source { run: Size, cursor: Cursor, id: u64 }

// Each step of a merge takes the ids in a range this long.
const step_size = 64 * 64

// Passes on the distinct ids of these stretches in ascending order. They're gathered in a small
// bitmap, since which run comes next is too hard for the processor to predict.
pub inline fn merge<E>(
  runs: [Spool],
  stretches: [Stretch],
  memory: Size,
  edit traffic: Traffic,
  visit: fn(u64) fails E | io.Error,
) {
  var sources = List<Source>()
  sources.reserve(runs.size)
  for run, stretch in stretches {
    if stretch.count == 0 { continue }
    var cursor = Cursor(stretch, min(memory / runs.size - 16, max_window))
    id = cursor.next(runs[run], edit traffic)
    sources.push(Source { run, cursor, id })
  }

  var words = [u64(0); 64]
  while sources.min_by(source => source.id)?.id is some(lowest) {
    var used_words: u64 = 0
    for index in reverse 0..sources.size {
      run = sources[index].run
      if not sources[index].take_step(
        runs[run],
        lowest,
        edit words,
        edit used_words,
        edit traffic,
      ) {
        _ = sources.swap_remove(index)
      }
    }

    while used_words != 0 {
      index = used_words.trailing_zeros()
      var word = replace(edit words[index], 0)
      while word != 0 {
        visit(lowest + u64(64 * index + word.trailing_zeros()))
        word &= word - 1
      }

      used_words &= used_words - 1
    }
  }
}

// Sets a bit for each id in this step, and returns whether any are left.
inline fn Source.take_step(
  edit self,
  run: Spool,
  lowest: u64,
  edit words: [u64; 64],
  edit used_words: u64,
  edit traffic: Traffic,
) -> Bool {
  while set_bit(@id - lowest, edit words, edit used_words) {
    _ = @cursor.pass_while(id => set_bit(id - lowest, edit words, edit used_words))
    if @cursor.is_done() { return false }
    @id = @cursor.next(run, edit traffic)
  }

  true
}

// Returns false if it's past this step.
inline fn set_bit(distance: u64, edit words: [u64; 64], edit used_words: u64) -> Bool {
  if distance >= step_size { return false }

  words[Int(distance / 64)] |= u64(1) << Int(distance % 64)
  used_words |= u64(1) << Int(distance / 64)
  true
}
