// Writes the visited records in their old order, numbered from 1. Once each part has counted its
// survivors, each knows its own place in the copy.
import io
import ./blocks { Extent, Reader, block_size }
import ./budget { max_window, must_fit }
import ./directory { Directory }
import ./gauge { Gauge }
import ./job { Job }
import ./object_file { Header, no_record }
import ./parts { Part }
import ./plan { Demand, Plan }
import ./ranking
import ./scratch { Traffic }
import ./spool { Cursor, Spool, Stretch }
import ./survey { Survey }
import ./survivors { Survivors, Table, are_old_ids, ids_in, is_new_id, table_size }
import ./trail { Trail }
import ./writing { Writer }

// A reference, with the old and new ids of the record that has it. For a root, both are
// `no_record`.
pub data Link { target: u64, source: u64, new_source: u64 }

// The copy's records have the ids from 1 to `kept`, so a missing record's old id that's among those
// would lead to an unrelated record.
pub fn is_reused(old_id: u64, kept: Size) -> Bool { 1 <= old_id <= u64(kept) }

// What the copy holds for a reference or a root whose record is missing.
pub fn id_for_missing(old_id: u64, kept: Size, keeps_missing: Bool) -> u64 {
  // It never leads to a record of the copy, and never names another missing record.
  claim not (1 <= result <= kept)
  claim result == old_id or result == no_record

  // Without the option it's 0, and with it an id is lost only if a record of the copy has it.
  claim keeps_missing or result == no_record
  claim if keeps_missing { result == old_id or 1 <= old_id <= kept }

  if keeps_missing and not is_reused(old_id, kept) { old_id } else { no_record }
}

// How the references get their new ids.
pub type Method =
  | table(least: u64, spread: u32)  // The cores share one table, which covers every id.
  | trails                          // Each part renumbers its trail on disk before it's copied.

// If ids are further apart than this on average, a table of them is mostly waste.
const max_table_spacing = 128

// A table is faster, if it leaves the cores a fair share of the allowance.
pub fn choose_method(job: Job, found: Survey) -> Method {
  spread = u32.of(found.last_id - found.first_id) else return :trails
  size = table_size(spread)
  is_dense = spread / max_table_spacing <= found.record_count
  fits = size <= job.allowance / 4 * 3 and budget.has_room(job.allowance, found.parts.size, size)
  if is_dense and fits { :table(found.first_id, spread) } else { :trails }
}

// What survives in a part.
data Census { kept: Size, bytes: Size, demand: Demand }

// What every part needs to know to write its share.
type Layout {
  draft: read io.File,
  roots: read Spool,
  censuses: [Census],
  kept: Size,
  demand: Demand,
  plan: Plan,
  grain: Size,
  keeps_missing: Bool,
}

// How many records the parts before this one keep.
fn Layout.kept_before(self, index: Size) -> Size { @censuses[..index].sum(census => census.kept) }

// Where this part's records begin in the copy.
fn Layout.offset_of(self, index: Size) -> Size {
  object_file.root_offset(@roots.count()) + @censuses[..index].sum(census => census.bytes)
}

// Returns the number of blocks that it read from the object file.
pub fn write_copy(
  job: Job,
  edit all: List<Part>,
  roots: Spool,
  method: Method,
  draft: io.File,
) -> Int {
  memory = budget.work_memory(job.allowance, all.size)
  censuses = parts.map(edit all, true, (_, edit part) => list_survivors(edit part, memory))
  var demand = Demand()
  for census in censuses { demand.append(census.demand) }
  chosen = demand.estimate(job.seek_cost).cheaper()
  layout = Layout {
    draft,
    roots,
    censuses,
    kept: censuses.sum(census => census.kept),
    demand,
    plan: chosen,
    grain: job.grain,
    keeps_missing: job.keeps_missing,
  }

  counts = writing.streaming(draft, layout.offset_of(censuses.size), () => {
    parts.with_runs(edit all, (edit lent, survivors) => match method {
      :table(least, spread) => {
        Gauge.took(:share_a_table)
        beside = budget.work_memory(job.allowance, lent.size, table_size(spread))
        table = whole_table(survivors, least, spread, beside / 2, edit lent[0].reading)
        parts.map(edit lent, true, (index, edit part) => {
          copy_by_table(edit part, layout, index, table, beside)
        })
      }
      :trails => parts.map(edit lent, true, (index, edit part) => {
        copy_by_trail(edit part, layout, index, survivors, memory)
      })
    })
  })

  counts.sum()
}

// Makes the survivors' old ids the part's run.
fn list_survivors(edit part: Part, memory: Size) -> Census {
  var bytes = 0, demand = Demand()
  buffer_size = min(memory - directory.max_memory, max_window)
  must_fit(directory.max_memory + buffer_size, memory)
  part.write_run(buffer_size, (edit owner, edit run) => {
    owner.directory.each_visited(record => {
      run.add(record.header.id)
      bytes += record.end() - record.offset
      if record.body() is some(body) { demand.add(body) }
    })
  })

  part.directory.release()
  Census { kept: part.directory.visited_count, bytes, demand }
}

fn whole_table(
  survivors: [Spool],
  least: u64,
  spread: u32,
  memory: Size,
  edit traffic: Traffic,
) -> Table {
  spec ids = ids_in(survivors)

  // Every id gets its rank, and 0 just if it's missing, as long as the table covers the survivors.
  claim if succeeds
      and traffic.is_intact
      and are_old_ids(ids)
      and (every id in ids { least <= id <= least + spread }) {
    every id: u64 { is_new_id(ids, id, result.answer(id - result.least)) }
  }

  claim if succeeds { result.memory() == table_size(spread) }

  var reader = Survivors(survivors, min(memory, max_window), edit traffic)
  must_fit(reader.memory, memory)
  reader.table(least, spread, edit traffic)
}

simd fn copy_by_table(
  edit part: Part,
  layout: Layout,
  index: Size,
  table: Table,
  memory: Size,
) -> Int {
  share = Share { layout, index, file: part.file, range: part.range, memory }
  share.write(edit part.directory, edit part.missing, edit part.reading, id => table.new_id_of(id))
}

// With this much memory, a part renumbers its trail a slice at a time as it's copied. Each slice
// has to read all the survivors again, but the disk can take one while the next is worked out.
const min_slicing_memory = 768 * 1024
const slice_count = 6

fn copy_by_trail(
  edit part: Part,
  layout: Layout,
  index: Size,
  survivors: [Spool],
  memory: Size,
) -> Int {
  targets = part.trail.merged(memory, edit part.reading)
  (slice_size, renumbering) = if memory < min_slicing_memory or targets.count <= layout.grain {
    Gauge.took(:renumber_whole_trail)
    (targets.count, 0)
  } else {
    Gauge.took(:renumber_trail_in_slices)
    (max(targets.count.ceil_div(slice_count), layout.grain), memory * 2 / 5)
  }

  cursor_size = min(memory / 12, max_window)
  var new_ids = NewIds {
    survivors,
    rest: targets,
    slice_size,
    cursor: Cursor(targets.slice(0, 0), spool.min_cursor),
    cursor_size,
  }

  first_renumbering = memory - spool.min_cursor
  must_fit(new_ids.cursor.memory() + first_renumbering, memory)
  new_ids.renumber_slice(edit part.trail, first_renumbering)
  for_writing = memory - cursor_size - renumbering
  must_fit(cursor_size + renumbering + for_writing, memory)
  share = Share { layout, index, file: part.file, range: part.range, memory: for_writing }
  blocks_read = share.write(edit part.directory, edit part.missing, edit part.reading, _ => {
    if new_ids.cursor.is_done() { new_ids.renumber_slice(edit part.trail, renumbering) }
    new_ids.cursor.next(part.trail.targets, edit new_ids.traffic)
  })

  if not new_ids.cursor.is_done() or new_ids.rest.count > 0 {
    panic("the trail has just the references that are copied")
  }

  part.trail.discard()
  part.reading = part.reading.plus(new_ids.traffic)
  blocks_read
}

// The slice of a trail that has its new ids, and the rest of it.
type NewIds {
  survivors: [Spool],
  rest: Stretch,
  slice_size: Size,
  cursor: Cursor,
  cursor_size: Size,
  traffic: Traffic = Traffic {},
}

fn NewIds.renumber_slice(edit self, edit trail: Trail, memory: Size) {
  slice = @rest.slice(0, min(@slice_size, @rest.count))
  @rest = @rest.slice(slice.count, @rest.count)
  ranking.renumber(edit trail.targets, slice, trail.largest_id, @survivors, memory, edit @traffic)
  @cursor.restart(slice, @cursor_size)
}

// One part's share of the copy. The first part's also has the header and the roots.
type Share { layout: read Layout, index: Size, file: read io.File, range: Extent, memory: Size }

// Returns the number of blocks that it read. `new_id_of` gets the references in order.
inline fn Share.write(
  self,
  edit records: Directory,
  edit missing: Spool,
  edit traffic: Traffic,
  new_id_of: fn(u64) -> u64 fails io.Error,
) -> Int {
  Share { layout, index, file, range, memory } = self
  end = layout.offset_of(index + 1)
  room = memory - directory.max_memory
  write_size = budget.stream_size(min(room / 2, max(end, block_size)))
  read_size = budget.stream_size(min(room - write_size - spool.slack, max(range.end, block_size)))
  var writer =
    Writer(layout.draft, if index == 0 { 0 } else { layout.offset_of(index) }, write_size)
  must_fit(directory.max_memory + writer.memory() + read_size, memory)
  if index == 0 {
    roots = layout.roots.all()
    writer.add(Header { root_count: roots.count, record_count: layout.kept }.encode())
    layout.roots.each(roots, read_size, edit traffic, target => {
      link = Link { target, source: no_record, new_source: no_record }
      writer.add_word(layout.copied_target(link, new_id_of(target), edit missing))
    })
  }

  var reader = Reader(file, range.end, read_size), new_id = u64(layout.kept_before(index))
  must_fit(reader.memory(), read_size)
  chosen = layout.plan
  if chosen.swept(layout.demand, range) is some(extent) { reader.request(extent) }
  records.each_visited(record => {
    new_id += 1
    writer.add_word(new_id)
    writer.add_word(record.header.sizes())
    body = record.body() else return
    chosen.approach(edit reader, body)
    reader.each_words(body.start, record.payload_offset(), words => {
      writer.add_changed_words(words, target => {
        link = Link { target, source: record.header.id, new_source: new_id }
        layout.copied_target(link, new_id_of(target), edit missing)
      })
    })

    reader.each_piece(record.payload_offset(), body.end, piece => writer.add(piece))
  })

  if writer.finish() != end { panic("a part writes just what it counted") }
  records.release()
  reader.finish()
}

// What the copy holds for a root or a reference, given its target's new id.
inline fn Layout.copied_target(self, link: Link, new_target: u64, edit missing: Spool) -> u64 {
  if new_target != no_record { new_target } else { @note_missing(link, edit missing) }
}

// Keeps a link for the report, and returns the id that stands for its missing target.
fn Layout.note_missing(self, link: Link, edit missing: Spool) -> u64 {
  for number in [link.target, link.source, link.new_source] { missing.add(number) }
  id_for_missing(link.target, @kept, @keeps_missing)
}

// Passes on the references to missing records that `write_copy` met in this part, in order.
pub fn each_missing<E>(edit part: Part, memory: Size, visit: fn(Link) fails E | io.Error) {
  var cursor = Cursor(part.missing.all(), min(memory, max_window))
  must_fit(cursor.memory(), memory)
  while not cursor.is_done() {
    target = cursor.next(part.missing, edit part.reading)
    source = cursor.next(part.missing, edit part.reading)
    visit(Link { target, source, new_source: cursor.next(part.missing, edit part.reading) })
  }
}
