// Finds the records that the roots lead to, breadth first, reading the object file only forward.
import ./blocks { Reader }
import ./budget { Budget }
import ./directory { Directory }
import ./object_file { Header }
import ./plan { Demand, Estimate, Plan }
import ./scratch { Traffic }
import ./sorting
import ./spool { Spool }
import ./trail { Trail }

pub type Survey { pub header: Header, pub last_id: u64, pub directory: Directory }

// Sweeps the file once, to check its structure and to list its records. So damage is found before
// any plan is chosen, and an id that isn't in the directory really is missing.
pub fn survey(edit reader: Reader, scratch_folder: Path) -> Survey {
  header = object_file.read_header(edit reader)
  var listed = Directory(scratch_folder, object_file.no_record, blocks.block_size)
  var last_id = object_file.no_record
  object_file.each_record(edit reader, header, (edit _reader, record) => {
    listed.add(record)
    last_id = record.header.id
  })

  listed.finish()
  Survey { header, last_id, directory: listed }
}

pub data Round { new_records: Size, estimate: Estimate, plan: Plan, blocks_read: Int }

pub type Marker {
  pub trail: Trail,

  // The distinct references that the last round found, or at first the roots, in ascending order.
  pub readonly run: Spool,
  last_id: u64,
  budget: Budget,
  pub traffic: Traffic = Traffic {},
}

pub fn Marker.new(
  folder: Path,
  file_size: Size,
  last_id: u64,
  roots: Spool,
  budget: Budget,
) -> Marker {
  var marker = Marker {
    trail: Trail(folder, max(file_size, roots.since(0).count), last_id, budget.stream),
    run: Spool(folder, spool.width_for(last_id), budget.stream),
    last_id,
    budget,
  }

  marker.trail.add_roots(roots, budget.stream, edit marker.traffic)
  marker
}

// Visits the records that the last round referred to, and reads their references. Returns none once
// there's no new record to visit.
pub fn Marker.next_round(
  edit self,
  edit reader: Reader,
  edit records: Directory,
  seek_cost: u32,
) -> Round? {
  found = @trail.end_round(@budget.work, edit @traffic)
  @run.clear()
  sorting.sort_distinct(
    edit @trail.targets,
    found,
    @last_id,
    edit @run,
    @budget.work,
    edit @traffic,
  )

  visited_before = records.visited_count
  var demand = Demand()
  @run.each(@run.since(0), @budget.stream, edit @traffic, id => {
    record = records.visit(id) else return
    references = record.references() else return
    demand.add(references)
    @trail.add_place(references.start, record.header.reference_count)
  })

  new_records = records.visited_count - visited_before
  if new_records == 0 { return none }

  estimate = demand.estimate(seek_cost)
  chosen = estimate.cheaper()
  blocks_before = reader.blocks_read
  chosen.begin(edit reader, demand)
  @trail.read_references(edit reader, chosen, @budget.stream, edit @traffic)
  Round { new_records, estimate, plan: chosen, blocks_read: reader.blocks_read - blocks_before }
}
