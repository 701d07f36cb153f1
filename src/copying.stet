// Writes the visited records in their old order, numbered from 1.
import io
import ./blocks { Reader }
import ./collector
import ./directory { Directory }
import ./marking { Marker }
import ./object_file { Header, id_size, no_record }
import ./output { Writer }
import ./plan { Demand }
import ./ranking
import ./spool { Cursor, Spool }

// A root or a reference whose target isn't in the object file.
pub type Missing = root(target: u64) | reference(target: u64, source: u64, new_source: u64)

pub fn write_copy<E>(
  edit marker: Marker,
  edit reader: Reader,
  edit records: Directory,
  roots: Spool,
  job: collector.Job,
  last_id: u64,
  draft: io.File,
  on_missing: fn(Missing) fails E | io.Error,
) {
  budget = job.budget
  var demand = Demand(), survivors = [Spool(job.scratch_folder, marker.run.width, budget.stream)]
  records.each_visited(record => {
    survivors[0].add(record.header.id)
    if record.body() is some(body) { demand.add(body) }
  })

  edit traffic = marker.traffic
  links = marker.trail.merged(budget.work, edit traffic)
  ranking.renumber(edit marker.trail.targets, links, last_id, survivors, budget.work, edit traffic)
  traffic = traffic.plus(survivors[0].traffic())

  var new_targets = Cursor(links, budget.stream), writer = Writer(draft, 0, budget.stream)
  var old_roots = Cursor(roots.since(0), budget.stream)
  writer.add(
    Header { root_count: roots.since(0).count, record_count: records.visited_count }.encode()
  )
  while not old_roots.is_done() {
    target = old_roots.next(roots, edit traffic)
    new_target = new_targets.next(marker.trail.targets, edit traffic)
    if new_target == no_record { on_missing(:root(target)) }
    writer.add_word(new_target)
  }

  chosen = demand.estimate(job.seek_cost).cheaper()
  chosen.begin(edit reader, demand)
  var new_id: u64 = 0
  records.each_visited(record => {
    new_id += 1
    writer.add_word(new_id)
    writer.add_word(record.header.sizes())
    body = record.body() else return
    chosen.approach(edit reader, body)
    for offset in body.start..record.payload_offset() by id_size {
      target = reader.word(offset)
      new_target = new_targets.next(marker.trail.targets, edit traffic)
      if new_target == no_record { on_missing(:reference(target, record.header.id, new_id)) }
      writer.add_word(new_target)
    }

    reader.each_piece(record.payload_offset(), body.end, piece => writer.add(piece))
  })

  _ = writer.finish()
}
