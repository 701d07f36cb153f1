import system { FakeDisk }
import ./helpers { file_with, job_with }
import /test/model { Graph, Node }

with Fs, Disk, FileInfo, FileControl = FakeDisk.new()

// The records have an odd size, so their headers meet the edges of blocks in every way.
fn odd_records(count: Size) -> List<u8> {
  nodes = List.filled_by(count, i => Node { id: u64(3 * i + 1), references: [9], payload: [1; 37] })
  Graph { roots: [4], nodes }.encoded()
}

test "the parts list every record, and share no block that's wanted" {
  bytes = odd_records(4500)
  cores = each(1..=4)
  var found = survey(job_with(32, cores), file_with(bytes), 0)
  expect found.parts.size == cores and found.blocks_read == bytes.size.ceil_div(4096)

  var index = 0, end = 0
  for edit part in found.parts {
    expect part.range.start == end and end % block_size == 0
    end = part.range.end
    while part.directory.visit(u64(3 * index + 1)) is some(record) {
      expect record.offset == 32 + 61 * index
      expect part.range.start <= record.reference_offset(0) and record.end() <= end
      index += 1
    }
  }

  expect index == 4500 and end == bytes.size
}

test "a file that has no seam stays in one part" {
  nodes = List.filled_by(1000, i => Node { id: u64(i + 1), references: [], payload: [0; 48] })
  expect survey(job_with(), file_with(Graph { roots: [], nodes }.encoded()), 0).parts.size == 1
}

test "damage is named, whichever core reads it" {
  good = odd_records(2000)
  offset = 32 + 61 * each(67, 500, 1000, 1999)
  var bytes = copy good
  bytes.store_le64(offset, 1)
  expect survey(job_with(), file_with(bytes), 0) fails Damaged.out_of_order(offset)

  // A file that's too short for 2,000 headers is refused for its count.
  announcer = if offset < 2000 * 16 { 16 } else { offset }
  expect survey(job_with(), file_with(good[..offset + 60]), 0) fails Damaged.truncated(announcer)
  expect survey(job_with(), file_with(good[..offset + 15]), 0) fails Damaged.truncated(16)
  expect survey(job_with(), file_with(good + [0]), 0) fails Damaged.trailing_bytes(good.size)
}

test "a file that another has replaced is refused" {
  file = file_with(odd_records(3))
  io.save("in", odd_records(3))
  expect survey(job_with(), file, 0) fails io.Error { reason: :changed, .. }
}
