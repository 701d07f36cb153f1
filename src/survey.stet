// Sweeps the file once, to check its structure and to list its records. So damage is found before
// any plan is chosen, and an id that isn't in a directory really is missing.
import io
import ./blocks { Extent, Reader, block_size }
import ./budget { resting_buffer }
import ./directory { Directory }
import ./job { Job }
import ./object_file { Record, no_record, record_header_size }
import ./parts { Part }
import ./trail { Trail }

pub type Survey {
  pub file_size: Size,
  pub record_count: Size,
  pub last_id: u64,
  pub blocks_read: Int,
  pub parts: List<Part>,
}

// Lists the records, in a directory for each part.
type Lister {
  folder: Path,
  file_size: Size,
  part_count: Int,

  // The parts that are complete, and where each begins.
  finished: List<(Size, Directory)> = [],
  start: Size = 0,
  directory: Directory,

  // The next part begins at the first seam from here on.
  next_start: Size,
}

fn Lister.new(folder: Path, file_size: Size, part_count: Int) -> Lister {
  directory = Directory(folder, no_record, resting_buffer)
  Lister { folder, file_size, part_count, directory, next_start: file_size.ceil_div(part_count) }
}

// Returns the edge of a block that lies in or beside this record's header. Headers aren't read
// again, so no block is then wanted both by the records before this one and by the rest.
fn seam_at(offset: Size) -> Size? {
  claim if result is some(seam) {
    seam % block_size == 0 and offset <= seam <= offset + record_header_size
  }

  edge = offset.round_up(block_size)
  if edge <= offset + record_header_size { edge } else { none }
}

inline fn Lister.add(edit self, record: Record) {
  if record.offset >= @next_start and seam_at(record.offset) is some(seam) { @start_part(seam) }
  @directory.add(record)
}

fn Lister.start_part(edit self, seam: Size) {
  if seam == @file_size { return }

  @directory.finish()
  @directory.release()
  next = Directory(@folder, @directory.last_id, resting_buffer)
  @finished.push((@start, replace(edit @directory, next)))
  @start = seam
  @next_start = seam + (@file_size - seam).ceil_div(@part_count - @finished.size)
}

fn Lister.into_parts(take self, root_count: Size) -> List<Part> {
  Lister { folder, file_size, start, finished, directory, .. } = take self
  var listed = finished, made = List<Part>(), last = directory
  last.finish()
  if start > 0 { last.release() }
  last_id = last.last_id
  listed.push((start, last))
  ends = listed[1..].map(entry => entry.0) + [file_size]
  made.reserve(listed.size)
  for (first, records) in take listed {
    trail = Trail(folder, max(file_size, root_count), last_id, resting_buffer)
    made.push(Part(folder, Extent { start: first, end: ends[made.size] }, records, trail))
  }

  made
}

pub fn survey(job: Job, file: io.File, root_count: Size) -> Survey {
  file_size = file.size()
  core_count = budget.cores_for(job.allowance, min(job.cores, file_size / job.grain + 1))
  memory = budget.work_memory(job.allowance, core_count) - directory.max_memory
  var reader = Reader(file, file_size, budget.stream_size(memory))
  header = object_file.read_header(edit reader)
  var lister = Lister(job.scratch_folder, file_size, core_count)
  object_file.each_record(edit reader, header, (edit _reader, record) => lister.add(record))
  Survey {
    file_size,
    record_count: header.record_count,
    last_id: lister.directory.last_id,
    blocks_read: reader.blocks_read,
    parts: lister.into_parts(root_count),
  }
}
