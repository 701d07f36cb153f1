// Finds the records that the roots lead to, breadth first, reading the object file only forward.
import io
import ./blocks { Extent, Reader }
import ./directory { Directory }
import ./object_file { Header, id_size }
import ./plan { Demand, Estimate, Plan }
import ./scratch { Spool }
import ./sorter { Sorter }

pub type Survey { pub header: Header, pub reference_count: Size, pub directory: Directory }

// Sweeps the file once, to check its structure and to list its records. So damage is found before
// any plan is chosen, and an id that isn't in the directory really is missing.
pub fn survey(edit reader: Reader, scratch_folder: Path) -> Survey {
  header = object_file.read_header(edit reader)
  var listed = Directory(scratch_folder, header.record_count), reference_count = 0
  object_file.each_record(edit reader, header, (edit _reader, record) => {
    listed.add(record)
    reference_count += record.header.reference_count
  })

  Survey { header, reference_count, directory: listed }
}

pub data Round { new_records: Size, estimate: Estimate, plan: Plan, blocks_read: Int }

pub type Marker {
  // The references that the last round found, or at first the roots.
  found: Sorter<8>,

  // For each record that this round has to read, where its references start and end.
  frontier: Spool,
  seek_cost: u32,
}

pub fn Marker.new(take found: Sorter<8>, take frontier: Spool, seek_cost: u32) -> Marker {
  Marker { found, frontier, seek_cost }
}

pub fn Marker.traffic(self) -> scratch.Traffic { @found.traffic().plus(@frontier.traffic()) }

pub fn Marker.add_root(edit self, id: u64) { @found.add(id) }

// Visits the records that the last round referred to, and passes on the offset and the target of
// each of their references. Returns none once there's no new record to visit.
pub fn Marker.next_round<E>(
  edit self,
  edit reader: Reader,
  edit records: Directory,
  on_reference: fn(Size, u64) fails E | io.Error,
) -> Round? {
  visited_before = records.visited_count
  demand = @merge_found(edit records)
  new_records = records.visited_count - visited_before
  if new_records == 0 { return none }

  estimate = demand.estimate(@seek_cost)
  chosen = estimate.cheaper()
  blocks_before = reader.blocks_read
  chosen.begin(edit reader, demand)
  @frontier.each_pair((start, end) => {
    references = Extent { start: Int(start), end: Int(end) }
    chosen.approach(edit reader, references)
    for offset in references.start..references.end by id_size {
      target = reader.word(offset)
      @found.add(target)
      on_reference(offset, target)
    }
  })

  Round { new_records, estimate, plan: chosen, blocks_read: reader.blocks_read - blocks_before }
}

// Merges the sorted references against the directory, and makes the new records the frontier. One
// that has no references needn't be read.
fn Marker.merge_found(edit self, edit records: Directory) -> Demand {
  var demand = Demand(), previous = object_file.no_record
  @frontier.clear()
  @found.sort()
  while @found.next() is some(item) {
    if item.key == previous { continue }
    previous = item.key
    record = records.visit(item.key) else continue
    references = record.references() else continue
    demand.add(references)
    @frontier.add(u64(references.start))
    @frontier.add(u64(references.end))
  }

  demand
}
