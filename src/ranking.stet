// Replaces each id in a stretch with its new id, and leaves them in their order.
//
// No table of all the new ids may fit in memory, so the ids are split into groups until each has a
// table that does. A group keeps its order, so its answers can be dealt back to where they came
// from, and no id has to carry its position.
import tasks
import ./gauge { Gauge }
import ./object_file { no_record }
import ./radix
import ./scratch { Traffic }
import ./splitting { Goal, Group, reading_memory }
import ./spool { Cursor, Spool, Stretch, Width }

// A table for this many ids stays in a core's cache.
const max_table_bits = 20

// More ids than this are renumbered faster by splitting them first.
const max_listed = 8 * 1024

// Reads the old ids of the survivors, which ascend through all of the lists.
pub type Survivors {
  lists: [Spool],
  memory: Size,
  cursor: Cursor,
  started_lists: Size = 0,

  // The lowest id that hasn't been passed, and the new id that it gets. It's `no_record` at the
  // end.
  old_id: u64 = no_record,
  new_id: u64 = 0,
}

pub fn Survivors.new(lists: [Spool], memory: Size, edit traffic: Traffic) -> Survivors {
  nothing = Stretch { start: 0, count: 0, width: 1 }
  var survivors = Survivors { lists, memory, cursor: Cursor(nothing, memory) }
  survivors.advance(edit traffic)
  survivors
}

inline fn Survivors.advance(edit self, edit traffic: Traffic) {
  @new_id += 1
  @old_id = if @cursor.is_done() and not @start_next_list() {
    no_record
  } else {
    @cursor.next(@lists[@started_lists - 1], edit traffic)
  }
}

fn Survivors.start_next_list(edit self) -> Bool {
  while @cursor.is_done() and @started_lists < @lists.size {
    @cursor.restart(@lists[@started_lists].since(0), @memory)
    @started_lists += 1
  }

  not @cursor.is_done()
}

// The ids that are asked for must not descend.
inline fn Survivors.new_id_of(edit self, id: u64, edit traffic: Traffic) -> u64 {
  while @old_id != no_record and @old_id < id { @advance(edit traffic) }
  if @old_id == id and id != no_record { @new_id } else { no_record }
}

// The new ids for a range of old ones. Each word covers 32 ids: its low half says which of them
// survive, and its high half counts the survivors in the words before.
pub type Table { words: List<u64>, least: u64, first_new_id: u64 }

// The memory for a table that covers `spread` more ids after its least.
pub fn table_size(spread: u32) -> Size { 8 * (Int(spread / 32) + 1) }

pub simd fn Survivors.table(edit self, least: u64, spread: u32, edit traffic: Traffic) -> Table {
  _ = @new_id_of(least, edit traffic)
  first_new_id = @new_id
  var words = List.filled(table_size(spread) / 8, u64(0))
  while @old_id != no_record and add_survivor(edit words, @old_id - least, spread) {
    @new_id += u64(@cursor.pass_while(id => add_survivor(edit words, id - least, spread)))
    @advance(edit traffic)
  }

  count_survivors(edit words)
  Table { words, least, first_new_id }
}

// Returns false if it's past the table's end.
inline fn add_survivor(edit words: [u64], distance: u64, spread: u32) -> Bool {
  if distance > spread { return false }

  words[Int(distance / 32)] |= u64(1) << Int(distance % 32)
  true
}

inline fn count_survivors(edit words: [u64]) {
  var before: u64 = 0
  for edit word in words {
    count = word.count_ones()
    word |= before << 32
    before += u64(count)
  }
}

// Returns the new id of the old one that's this far into the table.
inline fn Table.new_id_at(self, distance: u64) -> u64 {
  word = @words[Int(distance / 32)]
  bit = u64(1) << Int(distance % 32)
  before = (word >> 32) + u64((word & (bit - 1)).count_ones())
  if word & bit != 0 { @first_new_id + before } else { no_record }
}

// An id that the table doesn't cover is taken to be missing.
pub inline fn Table.new_id_of(self, id: u64) -> u64 {
  if id < @least or (id - @least) / 32 >= u64(@words.size) { return no_record }

  @new_id_at(id - @least)
}

simd fn Table.look_up_batch(self, edit cursor: Cursor, least: u64) {
  proved require cursor.is_fresh()
  claim cursor.holds_changed()

  cursor.change_loaded(key => @new_id_at(key - least))
}

// Changes an id that isn't a survivor's to `no_record`. No id may be above `largest`.
pub fn renumber(
  edit source: Spool,
  ids: Stretch,
  largest: u64,
  survivor_lists: [Spool],
  memory: Size,
  edit traffic: Traffic,
) {
  require memory >= min_memory

  listing = min(memory / 10, splitting.max_window)
  var job = Renumberer {
    survivors: Survivors(survivor_lists, listing, edit traffic),
    new_id_width: spool.width_for(u64(survivor_lists.sum(list => list.since(0).count))),
  }

  job.renumber(edit source, Group { keys: ids, most: largest }, source.end(), memory - listing)
  traffic = traffic.plus(job.traffic)
}

pub const min_memory = splitting.min_memory * 9 / 8

type Renumberer { survivors: Survivors, new_id_width: Width, traffic: Traffic = Traffic {} }

fn Renumberer.renumber(edit self, edit source: Spool, loose: Group, free: Size, memory: Size) {
  if loose.keys.count == 0 { return }

  // This lets a sync of the copy begin.
  _ = tasks.yield_now()

  room = memory - reading_memory(memory)
  goal = Goal {
    spread_bits: min((4 * room).bit_width() - 1, max_table_bits),
    count: min(spool.common_size(room + 1) / 64, max_listed),
  }

  group = loose.tightened(source, goal, memory, edit @traffic)
  if group.spread().bit_width() <= goal.spread_bits {
    Gauge.took(:renumber_by_table)
    @renumber_by_table(edit source, group, memory - room)
  } else if group.keys.count <= goal.count {
    Gauge.took(:renumber_by_sorting)
    @renumber_by_sorting(edit source, group, memory - room)
  } else {
    Gauge.took(:renumber_by_splitting)
    split = group.split(edit source, free, @new_id_width, goal, memory, edit @traffic)
    left = memory - split.memory()
    for place in 0..split.count() {
      @renumber(edit source, split.subgroup(place), split.end(), left)
    }

    split.gather(edit source, left, edit @traffic)
  }
}

fn Renumberer.renumber_by_table(edit self, edit source: Spool, group: Group, reading: Size) {
  least = group.least
  table = @survivors.table(group.base + least, u32(group.spread()), edit @traffic)
  var cursor = Cursor(group.keys, reading)
  while cursor.load(source, edit @traffic) {
    table.look_up_batch(edit cursor, least)
    cursor.store_changed(edit source)
  }
}

// This is for ids that are too far apart for a table. Each is sorted along with its position.
fn Renumberer.renumber_by_sorting(edit self, edit source: Spool, group: Group, reading: Size) {
  count = group.keys.count
  var pairs = List.filled(spool.common_size(32 * count) / 16, [u64(0), 0]), at = 0
  source.each(group.keys, reading, edit @traffic, key => {
    pairs[at] = [key, u64(at)]
    at += 1
  })

  radix.sort(edit pairs[..count], edit pairs[count..2 * count])
  for sorted in 0..count {
    [key, position] = pairs[sorted]
    pairs[count + Int(position)][0] = @survivors.new_id_of(group.base + key, edit @traffic)
  }

  var cursor = Cursor(group.keys, reading)
  while cursor.load(source, edit @traffic) {
    cursor.change_loaded(_ => {
      at += 1
      pairs[at - 1][0]
    })

    cursor.store_changed(edit source)
  }
}
