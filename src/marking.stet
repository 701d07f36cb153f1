// Finds the records that the roots lead to, breadth first, reading the object file only forward.
import ./blocks { Extent, Reader, block_size }
import ./budget { max_window, must_fit, resting_buffer }
import ./directory
import ./job { Job }
import ./parts { Part }
import ./plan { Demand, Estimate, Plan }
import ./runs
import ./sorting
import ./spool { Spool }

pub data Round { new_records: Size, estimate: Estimate, plan: Plan, blocks_read: Int }

// With no more ids than this, a step leaves its spools' buffers as they are.
const few_ids = 256

// Reading more blocks than this is worth giving up the directory's page, for a larger buffer.
const few_blocks = 256

// Visiting an id or sorting a reference takes about as long as reading this many bytes.
const bytes_per_visit = 2048
const bytes_per_reference = 128

// Sorts the roots into a run, as if a round had found them.
pub fn begin(edit first: Part, roots: Spool, memory: Size) {
  room = make_room(edit first, roots.count() > few_ids, memory)
  must_fit(first.directory.memory() + room, memory)
  first.trail.add_roots(roots, room, edit first.reading)
  sort_found(edit first, room)
}

// Visits the records that the last round referred to, and reads and sorts their references. Returns
// none once there's no new record to visit.
pub fn next_round(job: Job, edit all: List<Part>, memory: Size) -> Round? {
  is_large = all.sum(part => part.run_size()) * bytes_per_visit > job.grain
  frontiers = parts.with_runs(edit all, (edit lent, found) => {
    parts.map(edit lent, is_large, (_, edit part) => {
      (before, last) = (part.directory.id_before, part.directory.last_id)
      if not runs.overlap(found, before, last, edit part.reading) { return Frontier {} }
      visit(edit part, found, memory)
    })
  })

  new_records = frontiers.sum(frontier => frontier.new_records)
  if new_records == 0 { return none }

  var demand = Demand()
  for frontier in frontiers { demand.append(frontier.demand) }
  estimate = demand.estimate(job.seek_cost)
  chosen = estimate.cheaper()
  work = demand.blocks_read_by(chosen) * block_size
    + frontiers.sum(frontier => frontier.references) * bytes_per_reference
  counts = parts.map(edit all, work > job.grain, (index, edit part) => {
    part.clear_run()
    swept = chosen.swept(demand, part.range)
    if swept is none and frontiers[index].references == 0 { return 0 }
    follow(edit part, frontiers[index], chosen, swept, memory)
  })

  Round { new_records, estimate, plan: chosen, blocks_read: counts.sum() }
}

// The records of a part that a round visits for the first time.
data Frontier { new_records: Size = 0, references: Size = 0, demand: Demand = Demand() }

// Merges the runs against the directory, and puts the new records on the trail. One that has no
// references needn't be read.
simd fn visit(edit part: Part, found: [Spool], memory: Size) -> Frontier {
  stretches =
    runs.within(found, part.directory.id_before, part.directory.last_id, edit part.reading)
  count = stretches.sum(stretch => stretch.count)
  room = memory - directory.max_memory
  (placing, merging) = (min(room / 3, max_window), room - room / 3)
  must_fit(directory.max_memory + placing + merging, memory)
  if count > few_ids { part.trail.resize_places_buffer(placing) }
  visited_before = part.directory.visited_count
  var demand = Demand(), references = 0
  runs.merge(found, stretches, merging, edit part.reading, id => {
    record = part.directory.visit(id) else return
    extent = record.references() else return
    demand.add(extent)
    references += record.header.reference_count
    part.trail.add_place(extent.start, record.header.reference_count)
  })

  part.trail.resize_places_buffer(resting_buffer)
  if count > few_ids { part.directory.release() }
  Frontier { new_records: part.directory.visited_count - visited_before, references, demand }
}

// Returns the memory that's free for a step. A small one leaves the directory's page where the next
// round can use it.
fn make_room(edit part: Part, is_large: Bool, memory: Size) -> Size {
  if not is_large { return memory - directory.max_memory }

  part.directory.release()
  memory
}

// Does this part's share of a round's reading, and returns the number of blocks that it read.
fn follow(edit part: Part, frontier: Frontier, chosen: Plan, swept: Extent?, memory: Size) -> Int {
  wanted = if swept is some(extent) { extent.block_count() } else { frontier.demand.blocks }
  room = make_room(edit part, frontier.references > few_ids or wanted > few_blocks, memory)
  blocks_read = {
    stream = min(budget.stream_size(room / 4 * 3), spool.common_size(wanted * block_size))
    var reader = Reader(part.file, part.range.end, stream)
    left = room - stream
    must_fit(part.directory.memory() + reader.memory() + left, memory)
    if swept is some(extent) { reader.request(extent) }
    part.trail.read_references(edit reader, chosen, frontier.references, left, edit part.reading)
    reader.finish()
  }

  must_fit(part.directory.memory() + room, memory)
  sort_found(edit part, room)
  blocks_read
}

fn sort_found(edit part: Part, memory: Size) {
  found = if part.keeps_trail {
    part.trail.end_round(memory, edit part.reading)
  } else {
    part.trail.targets.all()
  }

  buffer_size = if found.count > few_ids { min(memory / 10, max_window) } else { resting_buffer }
  room = memory - buffer_size
  must_fit(buffer_size + room, memory)
  part.write_run(buffer_size, (edit owner, edit run) => {
    largest = owner.trail.largest_id
    sorting.sort_distinct(
      edit owner.trail.targets,
      found,
      largest,
      edit run,
      room,
      edit owner.reading,
    )
  })

  if not part.keeps_trail { part.trail.forget_round() }
}
