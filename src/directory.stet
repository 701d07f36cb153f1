// A scratch file that lists records in order of id, with their places in the object file and
// whether they have been visited. Sorted ids are merged against it in one forward pass. An index of
// its pages lets that pass skip ahead, so a round that finds few references costs only a few
// blocks, however many records have been visited.
//
// A page begins with the id before its first, its last id, the offset of its first record and the
// end of its entries. An entry gives only a record's sizes and the step from the id before.
import io
import ./blocks { block_size }
import ./object_file { Record, RecordHeader, id_size, record_header_size }
import ./scratch { Traffic }
import ./spool { Spool }

const id_before_at = 0
const last_id_at = 8
const first_offset_at = 16
const entries_end_at = 24
const first_entry_at = 32

// From its lowest bit, an entry has the visited mark, the number of references (7 bits), the size
// of the references and payload together (11 bits) and the step (13 bits). If they don't fit, the
// step is 0 and the record's whole header follows.
const entry_size = 4
const long_entry_size = entry_size + record_header_size
const visited_mark: u32 = 1

inline fn short_entry(id_before: u64, header: RecordHeader) -> u32? {
  require id_before < header.id

  // It reads back as the same header, isn't taken for a long entry, and isn't yet visited.
  claim if result is some(entry) {
    short_header(id_before, entry) == header and step_of(entry) > 0 and entry % 2 == 0
  }

  step = header.id - id_before
  body_size = Int(header.reference_count) * id_size + header.payload_size
  if step >= 1 << 13 or body_size >= 1 << 11 or header.reference_count >= 1 << 7 { return none }

  u32(step) * (1 << 19) + u32(body_size) * (1 << 8) + header.reference_count * 2
}

inline fn step_of(entry: u32) -> u32 { entry / (1 << 19) }

inline fn body_size_of(entry: u32) -> u32 { entry / (1 << 8) % (1 << 11) }

inline fn short_header(id_before: u64, entry: u32) -> RecordHeader {
  reference_count = entry / 2 % (1 << 7)
  payload_size = body_size_of(entry) - reference_count * id_size
  RecordHeader { id: id_before + u64(step_of(entry)), reference_count, payload_size }
}

// An entry in a page, and what has to be known to read it.
data Place { at: Size, id_before: u64, offset: Size }

fn first_place(page: [u8]) -> Place {
  Place {
    at: first_entry_at,
    id_before: page.load_le64(id_before_at),
    offset: Int(page.load_le64(first_offset_at)),
  }
}

// Returns the record that an entry lists, and the place of the next entry.
inline fn read_entry(page: [u8], place: Place) -> (Record, Place) {
  claim entry_at(place).lists(page, result.0), entry_at(result.1) == entry_at(place).next(page)
  claim place.at < page.size

  entry = page.load_le32(place.at)
  (header, size) = if step_of(entry) > 0 {
    (short_header(place.id_before, entry), entry_size)
  } else {
    id = page.load_le64(place.at + entry_size)
    (RecordHeader.decode(id, page.load_le64(place.at + entry_size + id_size)), long_entry_size)
  }

  record = Record { header, offset: place.offset }
  (record, Place { at: place.at + size, id_before: header.id, offset: record.end() })
}

// How the claims read a page: one entry at a time, with no shortcuts and none of the code above.
spec data Entry { at: Int, id_before: Int, offset: Int }

spec fn entry_at(place: Place) -> Entry {
  Entry { at: place.at, id_before: place.id_before, offset: place.offset }
}

spec fn number_at(page: [u8], at: Int) -> Int {
  claim 0 <= result < 1 << 32

  if 0 <= at <= page.size - 4 { page.load_le32(at) } else { 0 }
}

spec fn Entry.step(self, page: [u8]) -> Int { number_at(page, @at) / (1 << 19) }

spec fn Entry.id(self, page: [u8]) -> Int {
  if @step(page) > 0 { return @id_before + @step(page) }
  number_at(page, @at + 4) + (1 << 32) * number_at(page, @at + 8)
}

spec fn Entry.reference_count(self, page: [u8]) -> Int {
  if @step(page) > 0 { number_at(page, @at) / 2 % (1 << 7) } else { number_at(page, @at + 12) }
}

spec fn Entry.body_size(self, page: [u8]) -> Int {
  if @step(page) > 0 { return number_at(page, @at) / (1 << 8) % (1 << 11) }
  8 * number_at(page, @at + 12) + number_at(page, @at + 16)
}

spec fn Entry.is_visited(self, page: [u8]) -> Bool { number_at(page, @at) % 2 == 1 }

spec fn Entry.next(self, page: [u8]) -> Entry {
  Entry {
    at: @at + if @step(page) > 0 { 4 } else { 20 },
    id_before: @id(page),
    offset: @offset + 16 + @body_size(page),
  }
}

spec fn Entry.lists(self, page: [u8], record: Record) -> Bool {
  header = record.header
  header.id == @id(page)
    and record.offset == @offset
    and header.reference_count == @reference_count(page)
    and 8 * header.reference_count + header.payload_size == @body_size(page)
}

// Whether `later` is this entry or one after it, and the ids ascend as far as its own.
spec fn Entry.leads_to(self, page: [u8], later: Entry) -> Bool {
  decreases max(later.at - @at, 0)
  claim if result {
    @id_before < later.id(page) and (self == later or @id(page) < later.id(page))
  }

  @id_before < @id(page) and (self == later or @at < later.at and @next(page).leads_to(page, later))
}

// Whether the page holds this id, in `wanted`, which is this entry or a later one.
spec fn Entry.reaches_id(self, page: [u8], wanted: Entry, id: Int) -> Bool {
  @leads_to(page, wanted) and wanted.at < page.size and wanted.id(page) == id
}

// The first entry from this one on whose id is at least `id`.
spec fn Entry.search(self, page: [u8], id: Int) -> Entry {
  decreases max(page.size - @at, 0)

  if @at >= page.size or @id(page) >= id { self } else { @next(page).search(page, id) }
}

proof fn search_finds(page: [u8], start: Entry, wanted: Entry) {
  require start.leads_to(page, wanted), wanted.at < page.size
  decreases max(wanted.at - start.at, 0)
  claim start.search(page, wanted.id(page)) == wanted

  if start != wanted { search_finds(page, start.next(page), wanted) }
}

// Returns where the next entry goes.
inline fn write_entry(edit page: [u8], at: Size, id_before: u64, record: Record) -> Size {
  spec entry = Entry { at, id_before, offset: record.offset }

  // It reads back as the record, which isn't yet visited, and the earlier entries are left alone.
  claim entry.lists(page, record) and not entry.is_visited(page) and result == entry.next(page).at
  claim every i in 0..at { page[i] == (old page)[i] }

  if short_entry(id_before, record.header) is some(short) {
    page.store_le32(at, short)
    return at + entry_size
  }

  page.store_le32(at, 0)
  page[at + entry_size..at + long_entry_size].copy_from(record.header.encode())
  at + long_entry_size
}

// Entries are passed over this many at a time, if the id that's wanted is far enough ahead.
const stride = 16
const far_ahead = 8 * stride

simd fn pass_strides(page: [u8], place: Place, id: u64) -> Place {
  claim entry_at(result).search(page, id) == entry_at(place).search(page, id)

  var here = place
  while here.at + stride * entry_size <= page.size {
    // No stride that has been passed holds the id.
    invariant entry_at(here).search(page, id) == entry_at(place).search(page, id)

    entries = page[here.at..here.at + stride * entry_size]
    var steps: u32 = 0, bodies: u32 = 0, least_step = u32.max_value()
    for k in 0..stride {
      spec reached = Entry {
        at: here.at + k * entry_size,
        id_before: here.id_before + steps,
        offset: here.offset + k * record_header_size + bodies,
      }

      invariant if least_step > 0 and here.id_before + steps < id {
        reached.search(page, id) == entry_at(here).search(page, id)
      }

      entry = entries.load_le32(k * entry_size)
      steps += step_of(entry)
      bodies += body_size_of(entry)
      least_step = min(least_step, step_of(entry))
    }

    // What's past the page's last entry is never passed, since the page has an id that's as high.
    if least_step == 0 or steps >= id - here.id_before { break }
    here = Place {
      at: here.at + stride * entry_size,
      id_before: here.id_before + steps,
      offset: here.offset + stride * record_header_size + bodies,
    }
  }

  here
}

// Passes over the short entries whose ids are below `id`, up to the next long one.
inline fn pass_short_entries(page: [u8], place: Place, id: u64) -> Place {
  claim entry_at(result).search(page, id) == entry_at(place).search(page, id)

  var at = place.at, distance = id - place.id_before, bodies = 0
  loop {
    spec offset = place.offset + 4 * (at - place.at) + bodies

    invariant Entry { at, id_before: id - distance, offset }.search(page, id)
      == entry_at(place).search(page, id)

    entry = page.load_le32(at)
    step = u64(step_of(entry))
    if step == 0 or step >= distance { break }
    distance -= step
    bodies += body_size_of(entry)
    at += entry_size
  }

  headers = (at - place.at) * (record_header_size / entry_size)
  Place { at, id_before: id - distance, offset: place.offset + headers + bodies }
}

// Moves on to the first entry whose id is at least `id`, which the page must have, and returns its
// record if it has exactly that id.
inline fn find_entry(page: [u8], edit place: Place, id: u64) -> Record? {
  // A missing id is never taken for its neighbor.
  claim if result is some(record) {
    record.header.id == id and entry_at(place).lists(page, record)
  }

  // An id that the page holds, at this place or after it, is never missed.
  claim every wanted: Entry {
    if entry_at(old place).reaches_id(page, wanted, id) {
      result is not none and entry_at(place) == wanted
    }
  } by {
    search_finds(page, entry_at(old place), wanted)
  }

  // The shortcuts stop just where a plain search does.
  claim entry_at(place) == entry_at(old place).search(page, id)

  var here = place
  loop {
    invariant entry_at(here).search(page, id) == entry_at(old place).search(page, id)

    if id - here.id_before > far_ahead and step_of(page.load_le32(here.at)) > 0 {
      here = pass_strides(page, here, id)
    }

    here = pass_short_entries(page, here, id)
    (record, next) = read_entry(page, here)
    if record.header.id >= id {
      place = here
      return if record.header.id == id { record } else { none }
    }

    here = next
  }
}

// Marks the entry for this id, and returns its record unless there's none or it was marked before.
inline fn visit_entry(edit page: [u8], edit place: Place, id: u64) -> Record? {
  // A record that the page holds is returned on its first visit, and never again.
  claim every wanted: Entry {
    if entry_at(old place).reaches_id(old page, wanted, id) {
      entry_at(place) == wanted
        and wanted.is_visited(page)
        and (result is none) == wanted.is_visited(old page)
    }
  }

  claim if result is some(record) {
    record.header.id == id and entry_at(place).lists(old page, record)
  }

  // Nothing changes but that one mark.
  claim every i in 0..page.size {
    page[i] == (old page)[i] + Int(result is not none and i == place.at)
  }

  record = try find_entry(page, edit place, id)
  entry = page.load_le32(place.at)
  if entry & visited_mark != 0 { return none }

  page.store_le32(place.at, entry | visited_mark)
  record
}

// The index is read in windows of this many pages.
const window_pages = 127

// The memory for a page and a window of the index.
pub const max_memory = block_size + (window_pages + 1) * id_size

pub type Directory {
  pages: Spool,

  // The id before each page, and then the last page's last.
  index: Spool,

  // It lists the records with ids above the first of these, up to the second.
  pub readonly id_before: u64,
  pub readonly last_id: u64,
  page_count: Size = 0,

  // These two are empty until they're needed.
  page: List<u8> = [],
  window: List<u8> = [],
  page_number: Size = 0,
  window_number: Size = 0,
  is_dirty: Bool = false,

  // The entry that was looked at last.
  place: Place = Place { at: 0, id_before: 0, offset: 0 },
  pub readonly visited_count: Size = 0,
  reading: Traffic = Traffic {},
}
  claim @page.size <= block_size and @window.size <= (window_pages + 1) * id_size

pub fn Directory.memory(self) -> Int {
  claim result <= max_memory

  @page.size + @window.size
}

// Add the records, and call `finish`, before any other call. The index gets a buffer of this size.
pub fn Directory.new(folder: Path, id_before: u64, buffer_size: Size) -> Directory {
  Directory {
    pages: Spool(folder, 1, spool.min_buffer),
    index: Spool(folder, id_size, buffer_size),
    id_before,
    last_id: id_before,
  }
}

pub fn Directory.traffic(self) -> Traffic { @reading.plus(@pages.traffic()).plus(@index.traffic()) }

// Each record has to begin where the one before ended, and have a higher id.
pub inline fn Directory.add(edit self, record: Record) {
  if @place.at + long_entry_size > @page.size { @start_page(record.offset) }
  @place.at = write_entry(edit @page, @place.at, @last_id, record)
  @last_id = record.header.id
}

fn Directory.start_page(edit self, offset: Size) {
  @end_page()
  @save_page()
  @page.grow_to(block_size, 0)
  @page.store_le64(id_before_at, @last_id)
  @page.store_le64(first_offset_at, u64(offset))
  @place.at = first_entry_at
  @page_number = @page_count
  @page_count += 1
}

fn Directory.end_page(edit self) {
  @index.add(@last_id)
  if @page_count == 0 { return }

  @page.store_le64(last_id_at, @last_id)
  @page.store_le64(entries_end_at, u64(@place.at))
  @place = first_place(@page)
  @is_dirty = true
}

pub fn Directory.finish(edit self) { @end_page() }

fn Directory.save_page(edit self) {
  if @is_dirty { @pages.write(@page_number * block_size, @page) }
  @is_dirty = false
}

// Frees the page and the window, for work that can use the memory.
pub fn Directory.release(edit self) {
  claim if succeeds { @memory() == 0 }

  @save_page()
  @page = []
  @window = []
}

fn Directory.load_page(edit self, number: Size) {
  if @page.is_empty() or @page_number != number {
    @save_page()
    @page.grow_to(block_size, 0)
    @pages.read(number * block_size, edit @page, edit @reading)
    @page_number = number
  }

  @place = first_place(@page)
}

// Returns how many pages the window covers. It also has the last id of the last of them.
fn Directory.load_window(edit self, number: Size) -> Size {
  count = min(window_pages, @page_count - number * window_pages)
  if @window.is_empty() or @window_number != number {
    @window.grow_to((window_pages + 1) * id_size, 0)
    edit ids = @window[..(count + 1) * id_size]
    @index.read(number * window_pages * id_size, edit ids, edit @reading)
    @window_number = number
  }

  count
}

spec fn id_at(ids: [u8], slot: Int) -> Int { ids.le64(slot * id_size) else 0 }

spec fn ids_ascend(ids: [u8], count: Int) -> Bool {
  every i in 0..count {
    every j in i + 1..count { id_at(ids, i) < id_at(ids, j) }
  }
}

// Returns the last slot whose id is below `id`, among ids that ascend.
fn last_below(ids: [u8], count: Size, id: u64) -> Size? {
  require count * id_size <= ids.size
  claim if result is some(slot) { slot < count and id_at(ids, slot) < id }
  claim if ids_ascend(ids, count) {
    every later in (result else -1) + 1..count { id_at(ids, later) >= id }
  }

  var low = 0, high = count
  while low < high {
    middle = (low + high) / 2
    if ids.load_le64(middle * id_size) < id { low = middle + 1 } else { high = middle }
  }

  if low == 0 { none } else { low - 1 }
}

// Loads the page whose range has this id. It tries the current window first, and then the next.
fn Directory.turn_to(edit self, id: u64) {
  first_tried = @window_number
  var low = 0, high = @page_count.ceil_div(window_pages), tried = first_tried
  loop {
    count = @load_window(tried)
    match last_below(@window, count + 1, id) {
      none => high = tried
      some(slot) if slot == count => low = tried + 1
      some(slot) => return @load_page(tried * window_pages + slot)
    }

    if low == high { panic("the pages cover every id in the directory's range") }
    tried = if low == first_tried + 1 { low } else { (low + high) / 2 }
  }
}

// Marks a record as visited, and returns it unless it's missing or was visited before. Ids may come
// in any order, but while they ascend no page is read twice.
pub inline fn Directory.visit(edit self, id: u64) -> Record? {
  if @page.is_empty() or not (@place.id_before < id <= @page.load_le64(last_id_at)) {
    if not (@id_before < id <= @last_id) { return none }
    @turn_to(id)
  }

  record = try visit_entry(edit @page, edit @place, id)
  @is_dirty = true
  @visited_count += 1
  record
}

// Passes on the visited records in order of id.
pub inline fn Directory.each_visited<E>(edit self, f: fn(Record) fails E | io.Error) {
  @each((record, is_visited) => if is_visited { f(record) })
}

// Passes on every record in order of id, and whether it has been visited.
pub inline fn Directory.each<E>(edit self, f: fn(Record, Bool) fails E | io.Error) {
  for number in 0..@page_count {
    @load_page(number)
    page = @page[..]
    end = Int(page.load_le64(entries_end_at))
    var place = @place
    while place.at < end {
      (record, next) = read_entry(page, place)
      f(record, page.load_le32(place.at) & visited_mark != 0)
      place = next
    }
  }
}
