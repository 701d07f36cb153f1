// The text file that says what a collection did to each id. After the counts, it has a line for
// each record of the object file, in order, with its old id and its new one, or 0 if it was
// dropped:
//
//   records kept: 2 of 3
//   10 1
//   20 0
//   30 2
import io
import ./budget { must_fit }
import ./directory
import ./object_file { no_record }
import ./output { Writer }
import ./parts { Part }
import ./report { Summary }
import ./spool

// Call this once marking has ended, and the directories have been released.
pub fn write(edit parts: List<Part>, summary: Summary, draft: io.File, memory: Size) {
  var writer = Writer(draft, 0, budget.stream_size(memory - directory.max_memory - spool.slack))
  must_fit(directory.max_memory + writer.memory(), memory)
  writer.add(summary.kept_line())
  var kept: u64 = 0, line = ""
  for edit part in parts {
    part.directory.each((record, is_visited) => {
      if is_visited { kept += 1 }
      line.clear()
      line.add("{record.header.id} {if is_visited { kept } else { no_record }}\n")
      writer.add(line)
    })

    part.directory.release()
  }

  _ = writer.finish()
}
