import system { FakeDisk }

with Fs, Disk, FileInfo, FileControl = FakeDisk.new()

// The ids are 10, 12, 14 and so on.
fn record_at(index: Size) -> Record {
  header = RecordHeader { id: u64(10 + 2 * index), reference_count: u32(index), payload_size: 7 }
  Record { header, offset: 100 * index }
}

fn directory_of(count: RecordCount) -> Directory {
  var directory = Directory(".", count)
  for index in 0..count { directory.add(record_at(index)) }
  directory
}

fn Directory.visited(edit self) -> List<Record> {
  var records = List<Record>()
  @each_visited(record => records.push(record))
  records
}

test "visits agree with a set" (ids: List<u16>, count: u16) {
  records = List.filled_by(Int(count) % 600, record_at)
  var directory = directory_of(records.size), seen = Set<u64>()
  for id in ids.map(id => u64(id) % 1300) {
    expected = records.first_where(record => record.header.id == id and not seen.has(id))
    expect directory.visit(id) == expected
    seen.add(id)
  }

  expect directory.visited() == records.filter(record => seen.has(record.header.id))
  expect directory.visited_count == directory.visited().size
}

test "every record is found once, at the edges of pages and levels" {
  two_levels = entries_per_page * ids_per_page
  count = each(0, 1, entries_per_page, entries_per_page + 1, two_levels, two_levels + 1)
  var directory = directory_of(count)
  for id in [0, 9, u64.max_value()] { expect directory.visit(id) is none }
  for index in 0..count {
    record = record_at(index)
    expect directory.visit(record.header.id) == record
    expect directory.visit(record.header.id + 1) is none
  }

  for index in reverse 0..count { expect directory.visit(record_at(index).header.id) is none }
  expect directory.visited() == List.filled_by(count, record_at)
}

test "ascending ids read no page twice, and skip the pages between" {
  var directory = directory_of(100 * entries_per_page)
  for page in [3, 50, 51] {
    for slot in 0..entries_per_page {
      _ = directory.visit(record_at(page * entries_per_page + slot).header.id)
    }
  }

  expect directory.traffic().blocks_read == 3
}
