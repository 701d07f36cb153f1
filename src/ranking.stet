// Replaces each id in a stretch with its new id, and leaves them in their order.
//
// No table of all the new ids may fit in memory, so the ids are split into groups until each has a
// table that does. A group keeps its order, so its answers can be dealt back to where they came
// from, and no id has to carry its position.
import tasks
import ./gauge { Gauge }
import ./radix
import ./scratch { Traffic }
import ./splitting { Goal, Group, reading_memory }
import ./spool { Cursor, Spool, Stretch, Width }
import ./survivors { Survivors, Table }

// A table for this many ids stays in a core's cache.
const max_table_bits = 20

// More ids than this are renumbered faster by splitting them first.
const max_listed = 8 * 1024

simd fn look_up_batch(table: Table, edit cursor: Cursor, least: u64) {
  proved require cursor.is_fresh()
  claim cursor.holds_changed()

  cursor.change_loaded(key => table.new_id_at(key - least))
}

// Changes an id that isn't a survivor's to `no_record`. No id may be above `largest`.
pub fn renumber(
  edit source: Spool,
  ids: Stretch,
  largest: u64,
  survivor_lists: [Spool],
  memory: Size,
  edit traffic: Traffic,
) {
  require memory >= min_memory

  listing = min(memory / 10, splitting.max_window)
  var job = Renumberer {
    survivors: Survivors(survivor_lists, listing, edit traffic),
    new_id_width: spool.width_for(u64(survivor_lists.sum(list => list.since(0).count))),
  }

  job.renumber(edit source, Group { keys: ids, most: largest }, source.end(), memory - listing)
  traffic = traffic.plus(job.traffic)
}

pub const min_memory = splitting.min_memory * 9 / 8

type Renumberer { survivors: Survivors, new_id_width: Width, traffic: Traffic = Traffic {} }

fn Renumberer.renumber(edit self, edit source: Spool, loose: Group, free: Size, memory: Size) {
  if loose.keys.count == 0 { return }

  // This lets a sync of the copy begin.
  _ = tasks.yield_now()

  room = memory - reading_memory(memory)
  goal = Goal {
    spread_bits: min((4 * room).bit_width() - 1, max_table_bits),
    count: min(spool.common_size(room + 1) / 64, max_listed),
  }

  group = loose.tightened(source, goal, memory, edit @traffic)
  if group.spread().bit_width() <= goal.spread_bits {
    Gauge.took(:renumber_by_table)
    @renumber_by_table(edit source, group, memory - room)
  } else if group.keys.count <= goal.count {
    Gauge.took(:renumber_by_sorting)
    @renumber_by_sorting(edit source, group, memory - room)
  } else {
    Gauge.took(:renumber_by_splitting)
    split = group.split(edit source, free, @new_id_width, goal, memory, edit @traffic)
    left = memory - split.memory()
    for place in 0..split.count() {
      @renumber(edit source, split.subgroup(place), split.end(), left)
    }

    split.gather(edit source, left, edit @traffic)
  }
}

fn Renumberer.renumber_by_table(edit self, edit source: Spool, group: Group, reading: Size) {
  least = group.least
  table = @survivors.table(group.base + least, u32(group.spread()), edit @traffic)
  var cursor = Cursor(group.keys, reading)
  while cursor.load(source, edit @traffic) {
    look_up_batch(table, edit cursor, least)
    cursor.store_changed(edit source)
  }
}

// This is for ids that are too far apart for a table. Each is sorted along with its position.
fn Renumberer.renumber_by_sorting(edit self, edit source: Spool, group: Group, reading: Size) {
  count = group.keys.count
  var pairs = List.filled(spool.common_size(32 * count) / 16, [u64(0), 0]), at = 0
  source.each(group.keys, reading, edit @traffic, key => {
    pairs[at] = [key, u64(at)]
    at += 1
  })

  radix.sort(edit pairs[..count], edit pairs[count..2 * count])
  for sorted in 0..count {
    [key, position] = pairs[sorted]
    pairs[count + Int(position)][0] = @survivors.new_id_of(group.base + key, edit @traffic)
  }

  var cursor = Cursor(group.keys, reading)
  while cursor.load(source, edit @traffic) {
    cursor.change_loaded(_ => {
      at += 1
      pairs[at - 1][0]
    })

    cursor.store_changed(edit source)
  }
}
