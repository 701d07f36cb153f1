// A scratch file that lists every record in order of id, with its place in the object file and
// whether it has been visited. Sorted ids are merged against it in one forward pass. An index over
// its pages lets that pass skip ahead, so a round that finds few references costs only a few
// blocks, however many records have been visited.
//
// Level 0 has an entry for each record: its header, and then its offset and mark. Each higher level
// has the first id of each page of the level below, and the top one has a single page.
import io
import ./blocks { block_size }
import ./object_file { Record, RecordHeader }
import ./scratch

const entry_size = 24
const entries_per_page = block_size / entry_size
const ids_per_page = block_size / object_file.id_size
const visited_mark: u64 = 1 << 63

// No file can hold more than this many records.
pub type RecordCount = Int where 0 <= it <= (1 << 56) / object_file.record_header_size

// Each level keeps one page in memory.
const max_levels = 6
pub const max_memory = max_levels * block_size

type Level {
  // Where its pages begin in the file.
  offset: Size,
  entry_count: Size,
  page: List<u8>,
  page_number: Size = 0,
  is_dirty: Bool = false,
}

pub type Directory {
  file: scratch.File,
  levels: List<Level>,
  added: Size = 0,
  pub readonly visited_count: Size = 0,
}

// Returns the number of entries in each level.
fn level_sizes(record_count: RecordCount) -> List<Size> {
  claim 1 <= result.size <= max_levels

  var sizes: List<Size> = [record_count]
  var pages = record_count.ceil_div(entries_per_page)
  while pages > 1 {
    // Each level has 2^9 times fewer pages than the one below.
    invariant 1 <= sizes.size <= max_levels and pages <= 1 << (9 * (max_levels - sizes.size))

    sizes.push(pages)
    pages = pages.ceil_div(ids_per_page)
  }

  sizes
}

fn page_capacity(level: Size) -> Size {
  if level == 0 { entries_per_page } else { ids_per_page }
}

// Add exactly `record_count` records before any other call.
pub fn Directory.new(folder: Path, record_count: RecordCount) -> Directory {
  var levels = List<Level>(), offset = 0
  for level, entry_count in level_sizes(record_count) {
    levels.push(Level { offset, entry_count, page: List.filled(block_size, u8(0)) })
    offset += entry_count.ceil_div(page_capacity(level)) * block_size
  }

  Directory { file: scratch.File(folder), levels }
}

pub fn Directory.traffic(self) -> scratch.Traffic { @file.traffic }

fn Directory.save_page(edit self, level: Size) {
  edit held = @levels[level]
  if held.is_dirty {
    @file.write(held.offset + held.page_number * block_size, held.page)
  }

  held.is_dirty = false
}

fn Directory.load_page(edit self, level: Size, page_number: Size) {
  if @levels[level].page_number == page_number { return }

  @save_page(level)
  edit held = @levels[level]
  @file.read(held.offset + page_number * block_size, edit held.page)
  held.page_number = page_number
}

// The records have to come in ascending order of id.
pub fn Directory.add(edit self, record: Record) {
  var index = @added
  for level in 0..@levels.size {
    slot = index % page_capacity(level)
    index /= page_capacity(level)
    if slot == 0 { @save_page(level) }

    edit held = @levels[level]
    held.page_number = index
    held.is_dirty = true
    if level == 0 {
      edit entry = held.page[slot * entry_size..(slot + 1) * entry_size]
      entry[..16].copy_from(record.header.encode())
      entry.store_le64(16, u64(record.offset))
    } else {
      held.page.store_le64(slot * object_file.id_size, record.header.id)
    }

    // Only a page's first id goes in the level above.
    if slot > 0 { break }
  }

  @added += 1
}

// How many entries there are in the page of this level that's in memory.
fn Directory.loaded_count(self, level: Size) -> Size {
  held = @levels[level]
  min(page_capacity(level), held.entry_count - held.page_number * page_capacity(level))
}

spec fn id_at(page: [u8], width: Int, slot: Int) -> Int { page.le64(slot * width) else 0 }

spec fn ids_ascend(page: [u8], width: Int, count: Int) -> Bool {
  every i in 0..count {
    every j in i + 1..count { id_at(page, width, i) < id_at(page, width, j) }
  }
}

// Returns the last slot whose id is at most `id`, in a page whose ids ascend.
fn last_at_most<width>(page: [u8], count: Size, id: u64) -> Size? {
  require count * width <= page.size
  claim if result is some(slot) { slot < count and id_at(page, width, slot) <= id }
  claim if ids_ascend(page, width, count) {
    every later in (result else -1) + 1..count { id_at(page, width, later) > id }
  }

  var low = 0, high = count
  while low < high {
    middle = (low + high) / 2
    if page.load_le64(middle * width) <= id { low = middle + 1 } else { high = middle }
  }

  if low == 0 { none } else { low - 1 }
}

// Returns the slot that has exactly this id, in a page of level 0.
fn find_entry(page: [u8], count: Size, id: u64) -> Size? {
  require count <= entries_per_page, page.size == block_size

  // A missing id is never taken for its neighbor, and one that's there is never called missing.
  claim if result is some(slot) { slot < count and id_at(page, entry_size, slot) == id }
  claim if result is none and ids_ascend(page, entry_size, count) {
    every slot in 0..count { id_at(page, entry_size, slot) != id }
  }

  slot = try last_at_most<entry_size>(page, count, id)
  if page.load_le64(slot * entry_size) == id { slot } else { none }
}

fn entry_record(page: [u8], slot: Size) -> Record {
  at = slot * entry_size
  Record {
    header: RecordHeader.decode(page.load_le64(at), page.load_le64(at + 8)),
    offset: Int(page.load_le64(at + 16) & ~visited_mark),
  }
}

fn is_visited(page: [u8], slot: Size) -> Bool {
  page.load_le64(slot * entry_size + 16) & visited_mark != 0
}

// Loads the page of level 0 that has this id, if any does.
fn Directory.turn_to(edit self, id: u64) {
  if @levels.size == 1 { return }

  page = @levels[0].page[..]
  if page.load_le64(0) <= id <= page.load_le64((@loaded_count(0) - 1) * entry_size) { return }

  var page_number = 0
  for level in reverse 1..@levels.size {
    @load_page(level, page_number)
    slot = last_at_most<8>(@levels[level].page, @loaded_count(level), id) else return
    page_number = page_number * ids_per_page + slot
  }

  @load_page(0, page_number)
}

// Marks a record as visited, and returns it unless it's missing or was visited before. Ids may come
// in any order, but while they ascend no page is read twice.
pub fn Directory.visit(edit self, id: u64) -> Record? {
  @turn_to(id)
  slot = try find_entry(@levels[0].page, @loaded_count(0), id)
  edit held = @levels[0]
  if is_visited(held.page, slot) { return none }

  record = entry_record(held.page, slot)
  held.page.store_le64(slot * entry_size + 16, u64(record.offset) | visited_mark)
  held.is_dirty = true
  @visited_count += 1
  record
}

// Passes on the visited records in order of id.
pub fn Directory.each_visited<E>(edit self, f: fn(Record) fails E | io.Error) {
  for page_number in 0..@added.ceil_div(entries_per_page) {
    @load_page(0, page_number)
    page = @levels[0].page[..]
    for slot in 0..@loaded_count(0) {
      if is_visited(page, slot) { f(entry_record(page, slot)) }
    }
  }
}
