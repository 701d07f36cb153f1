// The text file that says what a collection did to each id. After the counts, it has a line for
// each record of the object file, in order, with its old id and its new one, or 0 if it was
// dropped:
//
//   records kept: 2 of 3
//   10 1
//   20 0
//   30 2
import io
import ./budget { max_window, must_fit, resting_buffer }
import ./directory
import ./object_file { id_size, no_record }
import ./parts { Part }
import ./ranking { none_above }
import ./spool { Spool }
import ./survivors { are_old_ids }
import ./writing { Writer }

// What a map's first line says.
pub data Counts { kept: u64, records: u64 }

fn Counts.line(self) -> Text { "records kept: {@kept} of {@records}\n" }

fn Counts.parse(line: [u8]) -> Counts? {
  (kept, records) = try parse_pair(try line.strip_prefix("records kept: "), " of ")
  Counts { kept, records }
}

// Call this once marking has ended, and the directories have been released.
pub fn write(edit parts: List<Part>, counts: Counts, draft: io.File, memory: Size) {
  var writer = Writer(draft, 0, budget.stream_size(memory - directory.max_memory - spool.slack))
  must_fit(directory.max_memory + writer.memory(), memory)
  writer.add(counts.line())
  var kept: u64 = 0, line = ""
  for edit part in parts {
    part.directory.each((record, is_visited) => {
      if is_visited { kept += 1 }
      line.clear()
      line.add("{record.header.id} {if is_visited { kept } else { no_record }}\n")
      writer.add(line)
    })

    part.directory.release()
  }

  _ = writer.finish()
}

pub table Problem | message: LogLine {
  bad_counts      | "a map must begin with its counts, as in `records kept: 3 of 5`"
  malformed       | "expected an old id, a space and a new id, in plain digits and below 2^64"
  out_of_order    | "the old ids must be above 0 and ascending"
  wrong_new_id    | "the new ids must run 1, 2, 3 and so on"
  extra_record    | "the map has more records than its first line counts"
  wrong_kept      | "the count of kept records isn't the number that the map keeps"
  cut_short       | "the map is cut short"
}

pub data BadMap { name: Text, line_number: Int, problem: Problem }

BadMap is Shown {
  fn text(self) -> LogLine { "line {@line_number} of the map {@name}: {@problem.message}" }
}

// The old ids that a map lists. A kept record's new id is its rank, so that isn't stored.
pub type Listed {
  pub readonly kept: Spool,
  pub readonly dropped: Spool,
  pub readonly last_id: u64 = no_record,
  kept_count: u64 = 0,
}

// Returns the kept ids and the dropped ones as renumbering takes them, each as a list of spools.
pub fn Listed.into_lists(take self) -> ([Spool; 1], [Spool; 1]) {
  Listed { kept, dropped, .. } = take self
  ([kept], [dropped])
}

// Whether both lists are fit to be renumbered against.
pub spec fn Listed.is_sound(self) -> Bool {
  @kept_count == @kept.added().size
    and is_list_up_to(@kept, @last_id)
    and is_list_up_to(@dropped, @last_id)
}

spec fn is_list_up_to(list: Spool, last_id: u64) -> Bool {
  list.width == id_size and are_old_ids(list.added()) and none_above(list.added(), last_id)
}

fn Listed.add(edit self, old_id: u64, new_id: u64) {
  spec kept = (old self).kept.added()
  spec dropped = (old self).dropped.added()
  proved require @is_sound()

  // A line is taken just as it's written: the old id joins the dropped ones if its new id is 0, and
  // otherwise joins the kept ones with its new id as its rank.
  claim if succeeds {
    @is_sound()
      and if new_id == no_record {
        @kept.added() == kept and @dropped.added() == dropped + [old_id]
      } else {
        @kept.added() == kept + [old_id] and new_id == kept.size + 1 and @dropped.added() == dropped
      }
  }

  if old_id <= @last_id { fail Problem.out_of_order }
  @last_id = old_id
  if new_id == no_record { return @dropped.add(old_id) }

  if new_id - 1 != @kept_count { fail Problem.wrong_new_id }
  @kept.add(old_id)
  @kept_count = new_id
}

// Checks all of a map, and fails unless `write` could have written it.
pub fn read(file: io.File, scratch_folder: Path, memory: Size) -> Listed {
  claim if succeeds { result.is_sound() }

  size = min(memory / 3, max_window)
  var listed = Listed {
    kept: Spool(scratch_folder, id_size, size),
    dropped: Spool(scratch_folder, id_size, size),
  }

  var lines = Lines { file, buffer: List.filled(size, u8(0)) }
  must_fit(listed.kept.buffer_size() + listed.dropped.buffer_size() + lines.buffer.size, memory)
  read_lines(edit lines, edit listed) catch Problem(problem) {
    fail BadMap {
      name: file.name,
      line_number: if problem is :wrong_kept { 1 } else { lines.number },
      problem,
    }
  }

  listed.kept.resize_buffer(resting_buffer)
  listed.dropped.resize_buffer(resting_buffer)
  listed
}

fn read_lines(edit lines: Lines, edit listed: Listed) {
  proved require listed.is_sound()
  claim if succeeds { listed.is_sound() }

  counts = Counts.parse(lines.next()) else fail Problem.bad_counts
  for _ in 0..counts.records {
    (old_id, new_id) = parse_pair(lines.next(), " ") else fail Problem.malformed
    listed.add(old_id, new_id)
  }

  if lines.has_more() { fail Problem.extra_record }
  if listed.kept_count != counts.kept { fail Problem.wrong_kept }
}

inline fn parse_pair(text: [u8], separator: [u8]) -> (u64, u64)? {
  at = try text.find(' ')
  (try parse_plain(text[..at]), try parse_plain(try text[at..].strip_prefix(separator)))
}

inline fn parse_plain(digits: [u8]) -> u64? {
  if digits is ['0', _, ..] { none } else { digits.parse_digits_u64(10) }
}

// No line of a map is this long, even with the largest counts.
const max_line = 64

// Reads lines through one fixed buffer. Unlike an `io.Reader`, it keeps a CR or a byte-order mark,
// and notices if the last line has no newline.
type Lines {
  file: read io.File,
  buffer: List<u8>,

  // The buffer's unread bytes are from `start` up to `end`, which is at `offset` in the file.
  start: Size = 0,
  end: Size = 0,
  offset: Int = 0,

  // The number of the line that was asked for last.
  number: Int = 0,
}

// Moves on to the next line, and returns whether the file has any of it.
inline fn Lines.has_more(edit self) -> Bool {
  @number += 1
  if @end - @start < max_line { @refill() }
  @start < @end
}

fn Lines.refill(edit self) {
  unread = @end - @start
  for i in 0..unread { @buffer[i] = @buffer[@start + i] }
  size = @file.read_at(@offset, edit @buffer[unread..])
  (@start, @end) = (0, unread + size)
  @offset += size
}

// Returns the next line without its newline, or the start of one that's too long to be right.
inline fn Lines.next(edit self) -> edit [u8] fails io.Error | Problem {
  if not @has_more() { fail Problem.cut_short }
  (first, limit) = (@start, min(@start + max_line, @end))
  size = @buffer[first..limit].find_or_end('\n')
  if first + size < limit { @start += size + 1 } else if size < max_line { fail Problem.cut_short }

  @buffer[first..first + size]
}
