// Looks up a list of old ids in a map. Both may be far larger than memory, so the ids are
// renumbered on disk, just as a trail of references is.
import io
import ./budget { Allowance, max_window, must_fit, resting_buffer }
import ./buffering { with_buffer }
import ./id_list
import ./input
import ./map_file
import ./object_file { id_size, no_record }
import ./packed { numbers_in }
import ./ranking { is_renumbered, none_above }
import ./scratch { Traffic }
import ./spool { Cursor, Spool }
import ./survivors { are_old_ids, ids_in }

pub data Request { map: Path, ids: Path, scratch_folder: Path, allowance: Allowance }

// Prints a line for each id, and then passes `warn` a line for each that the map doesn't list.
// Returns how many of those there were.
pub fn translate(
  request: Request,
  print: fn([u8]) fails io.Error,
  warn: fn([u8]) fails io.Error,
) -> Size {
  var translator = Translator {
    folder: request.scratch_folder,
    memory: budget.work_memory(request.allowance, 1),
  }

  // The map is read before the ids are opened, since one program may be filling two pipes in turn.
  map = input.open(request.map)
  input.watch([map], check_map => {
    listed = map_file.read(map.file, translator.folder, translator.memory)
    largest = listed.last_id
    (kept, dropped) = listed.into_lists()
    asked = input.open(request.ids)
    input.watch([asked], check_ids => {
      ids = translator.read_ids(asked.file)
      new_ids = translator.ranks(ids, kept, largest)
      missing = translator.missing(ids, new_ids, dropped, largest)
      check_map()
      check_ids()
      translator.print_each("", new_ids, print)
      translator.print_each("missing record ", missing, warn)
      missing.count()
    })
  })
}

// It works on one core. Between its steps, it has no more spools than a part does.
type Translator { folder: Path, memory: Size, traffic: Traffic = Traffic {} }

// No step has more than three buffers of this size.
fn Translator.window(self) -> Size { min(@memory / 3, max_window) }

fn Translator.read_ids(self, file: io.File) -> Spool {
  reading = 2 * @window()
  must_fit(reading, @memory)
  id_list.read(file, :ids(file.name), @folder, reading)
}

// Returns each id's rank in the list, or 0 if it isn't there. The list has none above `largest`.
fn Translator.ranks(edit self, ids: Spool, list: [Spool], largest: u64) -> Spool {
  spec asked = ids.added()
  spec listed = ids_in(list)

  // That holds for every id, even one that's too wide for the spool that's renumbered.
  claim if succeeds and @traffic.is_intact and are_old_ids(listed) and none_above(listed, largest) {
    is_renumbered(numbers_in(result.bytes(), 0, asked.size, result.width), asked, 0, listed)
  }

  var ranks = Spool(@folder, spool.width_for(largest), @window())
  {
    var cursor = Cursor(ids.all(), @window())
    must_fit(ranks.buffer_size() + cursor.memory(), @memory)
    while not cursor.is_done() {
      spec done = ranks.added().size

      invariant if @traffic.is_intact {
        done <= asked.size and cursor.rest(ids) == asked[done..] and every i, key in ranks.added() {
          key == if asked[i] <= largest { asked[i] } else { no_record }
        }
      }

      id = cursor.next(ids, edit @traffic)
      ranks.add(if id <= largest { id } else { no_record })
    }
  }

  ranks.resize_buffer(resting_buffer)
  ranking.renumber(edit ranks, ranks.all(), largest, list, @memory, edit @traffic)
  ranks
}

// Returns the ids, other than 0, that are neither kept nor dropped.
fn Translator.missing(
  edit self,
  ids: Spool,
  new_ids: Spool,
  dropped: [Spool],
  largest: u64,
) -> Spool {
  not_kept = @unranked(ids, new_ids)
  @unranked(not_kept, @ranks(not_kept, dropped, largest))
}

// Returns the ids, other than 0, whose rank is 0.
fn Translator.unranked(edit self, ids: Spool, ranks: Spool) -> Spool {
  var left = Spool(@folder, id_size, @window())
  var id_cursor = Cursor(ids.all(), @window()), rank_cursor = Cursor(ranks.all(), @window())
  must_fit(left.buffer_size() + id_cursor.memory() + rank_cursor.memory(), @memory)
  while not id_cursor.is_done() {
    id = id_cursor.next(ids, edit @traffic)
    if rank_cursor.next(ranks, edit @traffic) == 0 and id != no_record { left.add(id) }
  }

  left.resize_buffer(resting_buffer)
  left
}

// Prints a line for each number, which is the prefix and then its digits.
fn Translator.print_each(edit self, prefix: Str, numbers: Spool, print: fn([u8]) fails io.Error) {
  window = @window()
  must_fit(2 * window, @memory)
  var line = ""
  with_buffer(window, print, say => numbers.each(numbers.all(), window, edit @traffic, number => {
    line.clear()
    line.add("{prefix}{number}\n")
    say(line)
  }))
}
