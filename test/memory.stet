// Runs collections on the real disk, with the runtime's limit on the heap set to the allowance.
import io
import tasks
import /src/budget
import /src/collector
import /src/directory
import /src/job { Job }
import /src/object_file { Header, RecordHeader }
import /src/ranking

const record_count = 300_000

// The first record is larger than each allowance that's tried, and so are the roots. The ids are
// `spacing` apart.
fn save_inputs(spacing: Int) {
  io.save_with("objects", write => {
    write(Header { root_count: 0, record_count }.encode())
    for number in 1..=record_count {
      (reference_count, payload_size) = if number == 1 { (600_000, 5 << 20) } else { (2, 20) }
      write(
        RecordHeader {
          id: u64(number * spacing),
          reference_count: u32(reference_count),
          payload_size: u32(payload_size),
        }.encode()
      )

      // The first record refers to all but the last, and to the missing record 0.
      for i in 0..reference_count {
        write(u64((number * 31 + i * 7919) % record_count * spacing).le_bytes())
      }

      write(List.filled(payload_size, u8(number % 256)))
    }
  })

  io.save_with("roots", write => for i in 0..1_500_000 { write("{(i % 1000 + 1) * spacing}\n") })
}

fn main() {
  for spacing in [1, 1 << 30] {
    save_inputs(spacing)
    table = if spacing == 1 { ranking.table_size(record_count - 1) } else { 0 }
    for allowance in [budget.min_allowance, 200_001, 1 << 20, 4 << 20] {
      for cores in [1, 4] { collect_within(allowance, cores, table) }
    }
  }
}

// Under a limit, the cores' steps run one after another. So the memory that the other cores would
// have at the same time is taken off it, apart from the directories' pages, which they keep anyway.
// They have less while they share a table of new ids, if there's room for one.
fn collect_within(allowance: budget.Allowance, cores: Int, table: Size) {
  shared = if budget.has_room(allowance, cores, table) { table } else { 0 }
  elsewhere = (cores - 1) * (budget.work_memory(allowance, cores, shared) - directory.max_memory)
  tasks.isolated(limits: tasks.Limits { memory: allowance - elsewhere }, () => {
    job = Job {
      objects: "objects",
      roots: "roots",
      output: "copy",
      scratch_folder: ".",
      allowance,
      seek_cost: 32,
      lists_rounds: true,
      cores,
    }

    summary = collector.collect(job, _ => {})
    if summary.kept != record_count - 1 { panic("only the last record is unused") }
  })
}
