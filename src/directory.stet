// A scratch file that lists records in order of id, with their places in the object file and
// whether they have been visited. Sorted ids are merged against it in one forward pass. An index of
// its pages lets that pass skip ahead, so a round that finds few references costs only a few
// blocks, however many records have been visited.
//
// A page begins with the id before its first, its last id, the offset of its first record and the
// end of its entries. An entry gives only a record's sizes and the step from the id before.
import io
import ./blocks { block_size }
import ./object_file { Record, RecordHeader, id_size, record_header_size }
import ./scratch { Traffic }
import ./spool { Spool }

const id_before_at = 0
const last_id_at = 8
const first_offset_at = 16
const entries_end_at = 24
const first_entry_at = 32

// From its lowest bit, an entry has the visited mark, the number of references (7 bits), the size
// of the references and payload together (11 bits) and the step (13 bits). If they don't fit, the
// step is 0 and the record's whole header follows.
const entry_size = 4
const long_entry_size = entry_size + record_header_size
const visited_mark: u32 = 1

inline fn short_entry(id_before: u64, header: RecordHeader) -> u32? {
  require id_before < header.id

  // It reads back as the same header, isn't taken for a long entry, and isn't yet visited.
  claim if result is some(entry) {
    short_header(id_before, entry) == header and step_of(entry) > 0 and entry % 2 == 0
  }

  step = header.id - id_before
  body_size = Int(header.reference_count) * id_size + header.payload_size
  if step >= 1 << 13 or body_size >= 1 << 11 or header.reference_count >= 1 << 7 { return none }

  u32(step) * (1 << 19) + u32(body_size) * (1 << 8) + header.reference_count * 2
}

inline fn step_of(entry: u32) -> u32 { entry / (1 << 19) }

inline fn body_size_of(entry: u32) -> u32 { entry / (1 << 8) % (1 << 11) }

inline fn short_header(id_before: u64, entry: u32) -> RecordHeader {
  reference_count = entry / 2 % (1 << 7)
  payload_size = body_size_of(entry) - reference_count * id_size
  RecordHeader { id: id_before + u64(step_of(entry)), reference_count, payload_size }
}

// An entry in a page, and what has to be known to read it.
data Place { at: Size, id_before: u64, offset: Size }

fn first_place(page: [u8]) -> Place {
  Place {
    at: first_entry_at,
    id_before: page.load_le64(id_before_at),
    offset: Int(page.load_le64(first_offset_at)),
  }
}

// Returns the record that an entry lists, and the place of the next entry.
inline fn read_entry(page: [u8], place: Place) -> (Record, Place) {
  entry = page.load_le32(place.at)
  (header, size) = if step_of(entry) > 0 {
    (short_header(place.id_before, entry), entry_size)
  } else {
    id = page.load_le64(place.at + entry_size)
    (RecordHeader.decode(id, page.load_le64(place.at + entry_size + id_size)), long_entry_size)
  }

  record = Record { header, offset: place.offset }
  (record, Place { at: place.at + size, id_before: header.id, offset: record.end() })
}

// Entries are passed over this many at a time, if the id that's wanted is far enough ahead.
const stride = 16
const far_ahead = 8 * stride

simd fn pass_strides(page: [u8], place: Place, id: u64) -> Place {
  var here = place
  while here.at + stride * entry_size <= page.size {
    entries = page[here.at..here.at + stride * entry_size]
    var steps: u32 = 0, bodies: u32 = 0, least_step = u32.max_value()
    for k in 0..stride {
      entry = entries.load_le32(k * entry_size)
      steps += step_of(entry)
      bodies += body_size_of(entry)
      least_step = min(least_step, step_of(entry))
    }

    // What's past the page's last entry is never passed, since the page has an id that's as high.
    if least_step == 0 or steps >= id - here.id_before { break }
    here = Place {
      at: here.at + stride * entry_size,
      id_before: here.id_before + steps,
      offset: here.offset + stride * record_header_size + bodies,
    }
  }

  here
}

// Passes over the short entries whose ids are below `id`, up to the next long one.
inline fn pass_short_entries(page: [u8], place: Place, id: u64) -> Place {
  var at = place.at, distance = id - place.id_before, bodies = 0
  loop {
    entry = page.load_le32(at)
    step = u64(step_of(entry))
    if step == 0 or step >= distance { break }
    distance -= step
    bodies += body_size_of(entry)
    at += entry_size
  }

  headers = (at - place.at) * (record_header_size / entry_size)
  Place { at, id_before: id - distance, offset: place.offset + headers + bodies }
}

// Moves on to the first entry whose id is at least `id`, which the page must have, and returns its
// record if it has exactly that id.
inline fn find_entry(page: [u8], edit place: Place, id: u64) -> Record? {
  // A missing id is never taken for its neighbor.
  claim if result is some(record) { record.header.id == id }

  var here = place
  loop {
    if id - here.id_before > far_ahead and step_of(page.load_le32(here.at)) > 0 {
      here = pass_strides(page, here, id)
    }

    here = pass_short_entries(page, here, id)
    (record, next) = read_entry(page, here)
    if record.header.id >= id {
      place = here
      return if record.header.id == id { record } else { none }
    }

    here = next
  }
}

// The index is read in windows of this many pages.
const window_pages = 127

// The memory for a page and a window of the index.
pub const max_memory = block_size + (window_pages + 1) * id_size

pub type Directory {
  pages: Spool,

  // The id before each page, and then the last page's last.
  index: Spool,

  // It lists the records with ids above the first of these, up to the second.
  pub readonly id_before: u64,
  pub readonly last_id: u64,
  page_count: Size = 0,

  // These two are empty until they're needed.
  page: List<u8> = [],
  window: List<u8> = [],
  page_number: Size = 0,
  window_number: Size = 0,
  is_dirty: Bool = false,

  // The entry that was looked at last.
  place: Place = Place { at: 0, id_before: 0, offset: 0 },
  pub readonly visited_count: Size = 0,
  reading: Traffic = Traffic {},
}

// Add the records, and call `finish`, before any other call. The index gets a buffer of this size.
pub fn Directory.new(folder: Path, id_before: u64, buffer_size: Size) -> Directory {
  Directory {
    pages: Spool(folder, 1, spool.min_buffer),
    index: Spool(folder, id_size, buffer_size),
    id_before,
    last_id: id_before,
  }
}

pub fn Directory.traffic(self) -> Traffic { @reading.plus(@pages.traffic()).plus(@index.traffic()) }

// Each record has to begin where the one before ended, and have a higher id.
pub inline fn Directory.add(edit self, record: Record) {
  if @place.at + long_entry_size > @page.size { @start_page(record.offset) }
  at = @place.at
  if short_entry(@last_id, record.header) is some(entry) {
    @page.store_le32(at, entry)
    @place.at += entry_size
  } else {
    @page.store_le32(at, 0)
    @page[at + entry_size..at + long_entry_size].copy_from(record.header.encode())
    @place.at += long_entry_size
  }

  @last_id = record.header.id
}

fn Directory.start_page(edit self, offset: Size) {
  @end_page()
  @save_page()
  @page.grow_to(block_size, 0)
  @page.store_le64(id_before_at, @last_id)
  @page.store_le64(first_offset_at, u64(offset))
  @place.at = first_entry_at
  @page_number = @page_count
  @page_count += 1
}

fn Directory.end_page(edit self) {
  @index.add(@last_id)
  if @page_count == 0 { return }

  @page.store_le64(last_id_at, @last_id)
  @page.store_le64(entries_end_at, u64(@place.at))
  @place = first_place(@page)
  @is_dirty = true
}

pub fn Directory.finish(edit self) { @end_page() }

fn Directory.save_page(edit self) {
  if @is_dirty { @pages.write(@page_number * block_size, @page) }
  @is_dirty = false
}

// Frees the page and the window, for work that can use the memory.
pub fn Directory.release(edit self) {
  @save_page()
  @page = []
  @window = []
}

fn Directory.load_page(edit self, number: Size) {
  if @page.is_empty() or @page_number != number {
    @save_page()
    @page.grow_to(block_size, 0)
    @pages.read(number * block_size, edit @page, edit @reading)
    @page_number = number
  }

  @place = first_place(@page)
}

// Returns how many pages the window covers. It also has the last id of the last of them.
fn Directory.load_window(edit self, number: Size) -> Size {
  count = min(window_pages, @page_count - number * window_pages)
  if @window.is_empty() or @window_number != number {
    @window.grow_to((window_pages + 1) * id_size, 0)
    edit ids = @window[..(count + 1) * id_size]
    @index.read(number * window_pages * id_size, edit ids, edit @reading)
    @window_number = number
  }

  count
}

spec fn id_at(ids: [u8], slot: Int) -> Int { ids.le64(slot * id_size) else 0 }

spec fn ids_ascend(ids: [u8], count: Int) -> Bool {
  every i in 0..count {
    every j in i + 1..count { id_at(ids, i) < id_at(ids, j) }
  }
}

// Returns the last slot whose id is below `id`, among ids that ascend.
fn last_below(ids: [u8], count: Size, id: u64) -> Size? {
  require count * id_size <= ids.size
  claim if result is some(slot) { slot < count and id_at(ids, slot) < id }
  claim if ids_ascend(ids, count) {
    every later in (result else -1) + 1..count { id_at(ids, later) >= id }
  }

  var low = 0, high = count
  while low < high {
    middle = (low + high) / 2
    if ids.load_le64(middle * id_size) < id { low = middle + 1 } else { high = middle }
  }

  if low == 0 { none } else { low - 1 }
}

// Loads the page whose range has this id. It tries the current window first, and then the next.
fn Directory.turn_to(edit self, id: u64) {
  first_tried = @window_number
  var low = 0, high = @page_count.ceil_div(window_pages), tried = first_tried
  loop {
    count = @load_window(tried)
    match last_below(@window, count + 1, id) {
      none => high = tried
      some(slot) if slot == count => low = tried + 1
      some(slot) => return @load_page(tried * window_pages + slot)
    }

    if low == high { panic("the pages cover every id in the directory's range") }
    tried = if low == first_tried + 1 { low } else { (low + high) / 2 }
  }
}

// Marks a record as visited, and returns it unless it's missing or was visited before. Ids may come
// in any order, but while they ascend no page is read twice.
pub inline fn Directory.visit(edit self, id: u64) -> Record? {
  if @page.is_empty() or not (@place.id_before < id <= @page.load_le64(last_id_at)) {
    if not (@id_before < id <= @last_id) { return none }
    @turn_to(id)
  }

  record = try find_entry(@page, edit @place, id)
  entry = @page.load_le32(@place.at)
  if entry & visited_mark != 0 { return none }

  @page.store_le32(@place.at, entry | visited_mark)
  @is_dirty = true
  @visited_count += 1
  record
}

// Passes on the visited records in order of id.
pub inline fn Directory.each_visited<E>(edit self, f: fn(Record) fails E | io.Error) {
  for number in 0..@page_count {
    @load_page(number)
    page = @page[..]
    end = Int(page.load_le64(entries_end_at))
    var place = @place
    while place.at < end {
      (record, next) = read_entry(page, place)
      if page.load_le32(place.at) & visited_mark != 0 { f(record) }
      place = next
    }
  }
}
