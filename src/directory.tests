import system { FakeDisk }

with Fs, Disk, FileInfo, FileControl = FakeDisk.new()

// The ids are 10,000, 10,002 and so on. Without `is_varied`, every entry but the first is short.
fn listed(count: Size, is_varied: Bool) -> List<Record> {
  var offset = 24
  List.filled_by(count, index => {
    header = RecordHeader {
      id: u64(10_000 + 2 * index),
      reference_count: u32(if is_varied { index % 150 } else { 1 }),
      payload_size: u32(if is_varied { index * 7 % 2200 } else { 7 }),
    }

    record = Record { header, offset }
    offset = record.end()
    record
  })
}

fn directory_of(records: [Record]) -> Directory {
  var directory = Directory(".", 0, 100)
  for record in records { directory.add(record) }
  directory.finish()
  directory
}

// The first page has four fewer, since its first entry is long.
const entries_per_page = (block_size - first_entry_at - record_header_size) / entry_size

fn Directory.visited(edit self) -> List<Record> {
  var records = List<Record>()
  @each_visited(record => records.push(record))
  records
}

test "visits agree with a set" (ids: List<u16>, count: u16) {
  records = listed(Int(count) % 1500, true)
  var directory = directory_of(records), seen = Set<u64>()
  for id in ids.map(id => 9990 + u64(id) % 3100) {
    expected = records.first_where(record => record.header.id == id and not seen.has(id))
    expect directory.visit(id) == expected
    seen.add(id)
    if id % 5 == 0 { directory.release() }
  }

  expect directory.visited() == records.filter(record => seen.has(record.header.id))
  expect directory.visited_count == directory.visited().size
}

test "every record is found once, at the edges of pages and windows" {
  set_time_limit(120s)
  full_page = entries_per_page - 4
  full_window = entries_per_page * window_pages - 4
  records = listed(each(0, 1, full_page, full_page + 1, full_window, full_window + 1), false)
  var directory = directory_of(records)
  expect directory.page_count == (records.size + 4).ceil_div(entries_per_page) or records.is_empty()
  for id in [0, 9999, u64.max_value()] { expect directory.visit(id) is none }
  for record in records {
    expect directory.visit(record.header.id) == record
    expect directory.visit(record.header.id + 1) is none
  }

  for record in reverse records.last_items(3 * entries_per_page) {
    expect directory.visit(record.header.id) is none
  }

  expect directory.visited() == records
}

test "any window is found from any other" {
  var offset = 0
  records = List.filled_by(5 * window_pages * block_size / long_entry_size, index => {
    offset += record_header_size
    Record { header: RecordHeader.decode(u64(index + 1) << 40, 0), offset }
  })

  var directory = directory_of(records)
  for step in 0..300 {
    record = records[(step * step * 7919 + step) % records.size]
    expect directory.visit(record.header.id - 1) is none
    expect directory.visit(record.header.id) == record
  }
}

test "an entry holds any header" (header: RecordHeader, step: u16) {
  limits = RecordHeader {
    id: each(u64(8191), 8192),
    reference_count: each(u32(127), 128),
    payload_size: each(u32(1023), 1024, 1031, 1032),
  }

  first = Record { header: limits, offset: 24 }
  id = max(header.id, limits.id + 1 + u64(step))
  records = [first, Record { header: RecordHeader { ..header, id }, offset: first.end() }]
  var directory = directory_of(records)
  for record in records { expect directory.visit(record.header.id) == record }
}

test "ascending ids read no page twice, and skip the pages between" {
  records = listed(60 * entries_per_page, false)
  var directory = directory_of(records)
  for page in [3, 50, 51] {
    for slot in 0..entries_per_page {
      _ = directory.visit(records[page * entries_per_page - 4 + slot].header.id)
    }
  }

  // One of these is the index.
  expect directory.traffic().blocks_read == 4
}
