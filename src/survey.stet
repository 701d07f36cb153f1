// Sweeps the file once, to check its structure and to list its records. So damage is found before
// any plan is chosen, and an id that isn't in a directory really is missing.
import file_details { metadata_of }
import io
import ./blocks { Extent, block_size }
import ./budget { must_fit, resting_buffer }
import ./directory { Directory }
import ./job { Job }
import ./object_file { Damaged, Header, Record, Walk, id_size, no_record, record_header_size }
import ./parts { Part }
import ./trail { Trail }
import ./turns

pub type Survey {
  pub record_count: Size,
  pub first_id: u64,
  pub last_id: u64,
  pub blocks_read: Int,
  pub parts: List<Part>,
}

// Lists the records, in a directory for each part.
type Lister {
  folder: Path,
  file_size: Size,
  part_count: Int,
  walk: Walk,
  first_id: u64 = no_record,
  blocks_read: Int = 0,

  // The last bytes of the piece before, in which a header may have begun.
  tail: [u8; record_header_size] = [0; record_header_size],

  // The parts that are complete, and where each begins.
  finished: List<(Size, Directory)> = [],
  start: Size = 0,
  directory: Directory,

  // The next part begins at the first seam from here on.
  next_start: Size,
}

fn Lister.new(folder: Path, file_size: Size, part_count: Int, walk: Walk) -> Lister {
  directory = Directory(folder, no_record, resting_buffer)
  Lister {
    folder,
    file_size,
    part_count,
    walk,
    directory,
    next_start: file_size.ceil_div(part_count),
  }
}

// Returns the edge of a block that lies in or beside this record's header. Headers aren't read
// again, so no block is then wanted both by the records before this one and by the rest.
fn seam_at(offset: Size) -> Size? {
  claim if result is some(seam) {
    seam % block_size == 0 and offset <= seam <= offset + record_header_size
  }

  edge = offset.round_up(block_size)
  if edge <= offset + record_header_size { edge } else { none }
}

// Takes the next piece of the file, which begins at `start`.
fn Lister.scan(edit self, start: Size, piece: [u8]) fails Damaged | io.Error {
  @blocks_read += blocks.blocks_in(piece.size)
  end = start + piece.size
  var walk = @walk
  if walk.offset < start and walk.has_header_before(end) {
    var header = [u8(0); record_header_size]
    begun = start - walk.offset
    header[..begun].copy_from(@tail[record_header_size - begun..])
    header[begun..].copy_from(piece[..record_header_size - begun])
    @add(walk.step(header.load_le64(0), header.load_le64(id_size)))
  }

  while walk.has_header_before(end) {
    at = walk.offset - start

    // Each header's place depends on the one before, so don't wait for that to fetch what's near.
    for ahead in [64, 128, 192, 256] { piece.prefetch(at + ahead) }
    @add(walk.step(piece.load_le64(at), piece.load_le64(at + id_size)))
  }

  @walk = walk
  if end == @file_size { return walk.finish() }
  @tail.copy_from(piece[piece.size - record_header_size..])
}

inline fn Lister.add(edit self, record: Record) {
  if record.offset >= @next_start and seam_at(record.offset) is some(seam) { @start_part(seam) }
  if @first_id == no_record { @first_id = record.header.id }
  @directory.add(record)
}

fn Lister.start_part(edit self, seam: Size) {
  if seam == @file_size { return }

  @directory.finish()
  @directory.release()
  next = Directory(@folder, @directory.last_id, resting_buffer)
  @finished.push((@start, replace(edit @directory, next)))
  @start = seam
  @next_start = seam + (@file_size - seam).ceil_div(@part_count - @finished.size)
}

fn Lister.into_parts(take self, job: Job, file: io.File, root_count: Size) -> List<Part> {
  Lister { folder, file_size, start, finished, directory, .. } = take self
  var listed = finished, made = List<Part>(), last = directory
  last.finish()
  if start > 0 { last.release() }
  last_id = last.last_id
  listed.push((start, last))
  ends = listed[1..].map(entry => entry.0) + [file_size]
  made.reserve(listed.size)
  for (first, records) in take listed {
    trail = Trail(folder, max(file_size, root_count), last_id, resting_buffer)
    range = Extent { start: first, end: ends[made.size] }
    made.push(Part(reopen(job, file), folder, range, records, trail))
  }

  made
}

// Returns another handle on the object file, unless another file has taken its name.
fn reopen(job: Job, file: io.File) -> io.File {
  again = io.open(job.objects)
  if not metadata_of(again).is_same_file(metadata_of(file)) { fail file.error(:changed) }
  again
}

type Desk { lister: Lister? }

fn Desk.scan(edit self, start: Size, piece: [u8]) fails Damaged | io.Error {
  edit lister = @lister else panic("the lister stays until the survey ends")
  lister.scan(start, piece)
}

fn Desk.clear(edit self) -> Lister? { @lister.take() }

locked port Listing = Desk { scan, clear }

// A smaller piece takes less time to read than to wait for, so fewer cores share the memory.
const min_piece = 28 * 1024

// Only the header before can say where a header is, so the pieces are scanned in order. Most of the
// time goes to reading them, which the cores do side by side.
pub fn survey(job: Job, file: io.File, root_count: Size) -> Survey {
  file_size = file.size()
  core_count = budget.cores_for(job.allowance, min(job.cores, file_size / job.grain + 1))
  (header, first) = scan_first_block(job.scratch_folder, file, file_size, core_count)

  shares = core_count * budget.work_memory(job.allowance, core_count)
  all_memory = shares - block_size
  readers = (all_memory / min_piece).clamp(1, core_count)
  memory = all_memory / readers
  rest = max(file_size - block_size, 0)
  piece_size = budget.stream_size(min(memory, rest + block_size))
  must_fit(readers * piece_size + block_size, shares)
  lister = with Listing = Desk { lister: first } {
    turns.in_order(
      rest.ceil_div(piece_size),
      readers,
      piece_size,
      (piece, edit buffer) => {
        start = block_size + piece * piece_size
        blocks.read_fully(file, start, edit buffer[..min(piece_size, file_size - start)])
      },
      (piece, buffer) => {
        start = block_size + piece * piece_size
        Listing.scan(start, buffer[..min(piece_size, file_size - start)])
      },
    )

    Listing.clear() else panic("the lister stays until the survey ends")
  }

  Survey {
    record_count: header.record_count,
    first_id: lister.first_id,
    last_id: lister.directory.last_id,
    blocks_read: lister.blocks_read,
    parts: lister.into_parts(job, file, root_count),
  }
}

fn scan_first_block(
  folder: Path,
  file: io.File,
  file_size: Size,
  part_count: Int,
) -> (Header, Lister) {
  var block = List.filled(min(block_size, file_size), u8(0))
  blocks.read_fully(file, 0, edit block)
  header = Header.decode(block, file_size)
  var lister = Lister(folder, file_size, part_count, Walk(header, file_size))
  lister.scan(0, block)
  (header, lister)
}
