// Writes the visited records in their old order, numbered from 1. Once each part has counted its
// survivors, each knows its own place in the copy.
import hint
import io
import ./blocks { Reader, block_size }
import ./job { Job }
import ./object_file { Header, Record, id_size, no_record }
import ./output { Writer }
import ./parts { Part }
import ./plan { Demand, Plan }
import ./ranking
import ./splitting { max_window }
import ./spool { Cursor, Spool, Stretch }
import ./directory
import ./budget

// A reference whose target isn't in the object file. For a root, the other two are `no_record`.
pub data Missing { target: u64, source: u64, new_source: u64 }

// What survives in a part.
data Census { kept: Size, bytes: Size, demand: Demand }

// What every part needs to know to write its share.
type Layout {
  file: read io.File,
  draft: read io.File,
  roots: read Spool,
  censuses: [Census],
  demand: Demand,
  plan: Plan,
}

// How many records the parts before this one keep.
fn Layout.kept_before(self, index: Size) -> Size { @censuses[..index].sum(census => census.kept) }

// Where this part's records begin in the copy.
fn Layout.offset_of(self, index: Size) -> Size {
  object_file.root_offset(@roots.since(0).count) + @censuses[..index].sum(census => census.bytes)
}

// Returns the number of blocks that it read from the object file.
pub fn write_copy(
  job: Job,
  file: io.File,
  edit all: List<Part>,
  roots: Spool,
  draft: io.File,
  memory: Size,
) -> Int {
  censuses = parts.map(edit all, true, (_, edit part) => list_survivors(edit part, memory))
  var demand = Demand()
  for census in censuses { demand.append(census.demand) }
  chosen = demand.estimate(job.seek_cost).cheaper()
  layout = Layout { file, draft, roots, censuses, demand, plan: chosen }
  counts = output.streaming(draft, layout.offset_of(censuses.size), () => {
    parts.with_runs(edit all, (edit lent, survivors) => {
      parts.map(edit lent, true, (index, edit part) => {
        new_targets = renumber(edit part, survivors, memory)
        write_share(edit part, layout, index, new_targets, memory)
      })
    })
  })

  counts.sum()
}

// Makes the survivors' old ids the part's run.
fn list_survivors(edit part: Part, memory: Size) -> Census {
  var bytes = 0, demand = Demand()
  part.write_run(min(memory - directory.max_memory, max_window), (edit owner, edit run) => {
    owner.directory.each_visited(record => {
      run.add(record.header.id)
      bytes += record.end() - record.offset
      if record.body() is some(body) { demand.add(body) }
    })
  })

  part.directory.release()
  Census { kept: part.directory.visited_count, bytes, demand }
}

// Returns the new id for each reference of this part, in order.
fn renumber(edit part: Part, survivors: [Spool], memory: Size) -> Stretch {
  targets = part.trail.merged(memory, edit part.reading)
  ranking.renumber(
    edit part.trail.targets,
    targets,
    part.trail.largest_id,
    survivors,
    memory,
    edit part.reading,
  )
  targets
}

// Returns the number of blocks that it read. The first part also writes the header and the roots.
fn write_share(
  edit part: Part,
  layout: Layout,
  index: Size,
  new_targets: Stretch,
  memory: Size,
) -> Int {
  room = memory - directory.max_memory
  write_size = budget.stream_size(min(room / 2, max(layout.offset_of(index + 1), block_size)))
  read_size = budget.stream_size(min(room / 2 - 1024, max(part.range.end, block_size)))
  cursor_size = min(room - write_size - read_size - spool.slack, max_window)
  var writer =
    Writer(layout.draft, if index == 0 { 0 } else { layout.offset_of(index) }, write_size)
  var answers = Cursor(new_targets, cursor_size)
  if index == 0 {
    roots = layout.roots.since(0)
    writer.add(
      Header {
        root_count: roots.count,
        record_count: layout.kept_before(layout.censuses.size),
      }.encode()
    )

    var targets = Cursor(roots, read_size)
    while not targets.is_done() {
      target = targets.next(layout.roots, edit part.reading)
      new_target = answers.next(part.trail.targets, edit part.reading)
      if new_target == no_record {
        note_missing(edit part.missing, target, no_record, no_record)
      }

      writer.add_word(new_target)
    }
  }

  var reader = Reader(layout.file, part.range.end, read_size)
  var new_id = u64(layout.kept_before(index))
  chosen = layout.plan
  if chosen.swept(layout.demand, part.range) is some(extent) { reader.request(extent) }
  part.directory.each_visited(record => {
    new_id += 1
    writer.add_word(new_id)
    writer.add_word(record.header.sizes())
    body = record.body() else return
    chosen.approach(edit reader, body)
    reader.each_words(body.start, record.payload_offset(), words => {
      for at in 0..words.size by id_size {
        new_target = answers.next(part.trail.targets, edit part.reading)
        if new_target == no_record {
          note_missing(edit part.missing, words.load_le64(at), record.header.id, new_id)
        }

        writer.add_word(new_target)
      }
    })

    reader.each_piece(record.payload_offset(), body.end, piece => writer.add(piece))
  })

  if writer.finish() != layout.offset_of(index + 1) or not answers.is_done() {
    panic("a part writes what it counted, and uses every new id")
  }

  part.directory.release()
  reader.finish()
}

fn note_missing(edit missing: Spool, target: u64, source: u64, new_source: u64) {
  hint.no_inline()
  for number in [target, source, new_source] { missing.add(number) }
}

// Passes on the references to missing records that `write_copy` met in this part, in order.
pub fn each_missing<E>(edit part: Part, memory: Size, visit: fn(Missing) fails E | io.Error) {
  var cursor = Cursor(part.missing.since(0), min(memory, max_window))
  while not cursor.is_done() {
    target = cursor.next(part.missing, edit part.reading)
    source = cursor.next(part.missing, edit part.reading)
    visit(Missing { target, source, new_source: cursor.next(part.missing, edit part.reading) })
  }
}
