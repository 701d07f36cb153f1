import system { FakeDisk }
import ./helpers { file_with, read_numbers }

with Fs, Disk, FileInfo, FileControl = FakeDisk.new()

// This leaves the least buffer that holds a line.
const least_memory = 3 * max_line

// The old ids that are kept, and those that are dropped.
fn parse(text: [u8], memory: Size = least_memory) -> (List<u64>, List<u64>) {
  listed = read(file_with(text), ".", memory)
  (read_numbers(listed.kept, listed.kept.all()), read_numbers(listed.dropped, listed.dropped.all()))
}

// The one map that has these old ids.
fn map_of(kept: [u64], dropped: [u64]) -> Text {
  all = Set.of(kept + dropped).keys().filter(id => id > 0).sorted()
  survivors = all.filter(id => kept.has(id))
  lines = all.map(id => "{id} {(survivors.find(id) else -1) + 1}\n")
  "records kept: {survivors.size} of {all.size}\n{lines.join("")}"
}

test "a map is read wherever the buffer ends" (kept: List<u64>, dropped: List<u64>) {
  ids = Set.of(kept + dropped).keys().filter(id => id > 0).sorted()
  expect parse(map_of(kept, dropped), each(least_memory, 250, 100_000))
    == (ids.filter(id => kept.has(id)), ids.filter(id => not kept.has(id)))
}

const sample = "records kept: 3 of 5\n10 1\n20 0\n30 2\n4294967296 3\n18446744073709551615 0\n"

test "a map that's cut short anywhere is refused" {
  size = each(0..sample.size)
  expect parse(sample.bytes[..size]) fails BadMap { problem: :cut_short, .. }
}

test "a changed map is refused, unless it's just what would be written for its ids" {
  byte = each(u8('0'), '1', '4', ' ', '\n', '\r', '+', '_', 0)
  for at in 0..=sample.size {
    (before, after) = (sample.bytes[..at], sample.bytes[at..])
    rest = after[min(1, after.size)..]
    for text in [concat([before, [byte], after]), concat([before, [byte], rest]), before + rest] {
      (kept, dropped) = parse(text) catch BadMap(_) { continue }
      expect map_of(kept, dropped).bytes == text
    }
  }
}

test "each fault is named, with its line" {
  (text, line_number, problem) = each(
    ("10\n", 1, Problem.bad_counts),
    ("records kept: 01 of 1\n5 1\n", 1, :bad_counts),
    ("records kept: 1 of 1\r\n5 1\r\n", 1, :bad_counts),
    ("\u{feff}records kept: 0 of 0\n", 1, :bad_counts),
    ("records kept: 1 of 1\n18446744073709551616 1\n", 2, :malformed),
    ("records kept: 1 of 1\n5 1{"0".repeat(9000)}", 2, :malformed),
    ("records kept: 1 of 1\n\n5 1\n", 2, :malformed),
    ("records kept: 0 of 1\n0 0\n", 2, :out_of_order),
    ("records kept: 1 of 2\n5 1\n5 0\n", 3, :out_of_order),
    ("records kept: 1 of 2\n5 0\n4 1\n", 3, :out_of_order),
    ("records kept: 1 of 1\n5 2\n", 2, :wrong_new_id),
    ("records kept: 2 of 2\n5 1\n6 1\n", 3, :wrong_new_id),
    ("records kept: 1 of 1\n5 1\n6 0\n", 3, :extra_record),
    ("records kept: 1 of 1\n5 1\n\n", 3, :extra_record),
    ("records kept: 0 of 1\n5 1\n", 1, :wrong_kept),
    ("records kept: 2 of 1\n5 1\n", 1, :wrong_kept),
    ("records kept: 1 of 18446744073709551615\n5 1\n", 3, :cut_short),
  )

  expect parse(text, each(least_memory, 100_000)) fails BadMap { name: "in", line_number, problem }
}
