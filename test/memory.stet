// Runs collections and translations on the real disk, and checks that what the cores could hold at
// the same time fits in the allowance. Given a number of bytes and of cores, it measures the files
// `objects` and `roots` in the current folder instead.
import io
import tasks
import /src/budget
import /src/collector
import /src/directory
import /src/job { Job }
import /src/object_file { Header, RecordHeader }
import /src/survivors
import /src/translator
import ./meter

const record_count = 300_000

// The first record is larger than each allowance that's tried, and so are the roots. The ids are
// `spacing` apart.
fn save_inputs(spacing: Int) {
  io.save_with("objects", write => {
    write(Header { root_count: 0, record_count }.encode())
    for number in 1..=record_count {
      (reference_count, payload_size) = if number == 1 { (600_000, 5 << 20) } else { (2, 20) }
      write(
        RecordHeader {
          id: u64(number * spacing),
          reference_count: u32(reference_count),
          payload_size: u32(payload_size),
        }.encode()
      )

      // The first record refers to all but the last, and to the missing record 0.
      for i in 0..reference_count {
        write(u64((number * 31 + i * 7919) % record_count * spacing).le_bytes())
      }

      write(List.filled(payload_size, u8(number % 256)))
    }
  })

  io.save_with("roots", write => for i in 0..1_500_000 { write("{(i % 1000 + 1) * spacing}\n") })
}

// The records are in layers, each of which a record in the one before refers to. So there are many
// rounds, of one record to thousands, and they lie all over the file. The last record is unused.
fn save_layers() {
  used = record_count - 1
  id_of = List.filled_by(used, k => u64(k * 7919 % used + 1) << 30)
  var references = List.filled_by(record_count, _ => copy id_of[..1]), first = 1, layer = 0
  while first < used {
    end = min(first + 1 + (layer * 37 % 128).pow(3) / 400, used)
    references[Int(id_of[first - 1] >> 30) - 1].extend(id_of[first..end])
    (first, layer) = (end, layer + 1)
  }

  io.save_with("objects", write => {
    write(Header { root_count: 0, record_count }.encode())
    for i, targets in references {
      id = u64(i + 1) << 30
      write(RecordHeader { id, reference_count: u32(targets.size), payload_size: 21 }.encode())
      for target in targets { write(target.le_bytes()) }
      write([0; 21])
    }
  })

  io.save("roots", "{id_of[0]}")
}

fn main() {
  if Env.args() is [bytes, cores] {
    return Console.print("{meter.peak_of(job_with(number_in(bytes), number_in(cores)))} bytes")
  }

  for spacing in [1, 1 << 30] {
    save_inputs(spacing)
    table = if spacing == 1 { survivors.table_size(record_count - 1) } else { 0 }
    for allowance in [budget.min_allowance, 200_001, 1 << 20, 4 << 20] {
      for cores in [1, 4] { collect_within(allowance, cores, table) }
    }

    check_small_peaks()
    check_maps(spacing)
  }

  save_layers()
  check_small_peaks()

  // These ids make a table of 9.5 MB and a bitmap of half that. The first allowance is a little too
  // small for the table, and the second is only just large enough.
  save_inputs(127)
  for allowance in [12 << 20, 12_800_000, 64 << 20] { check_peak(job_with(allowance, 8), 0) }
  check_peak(job_with(6 << 20, 1), 0)
}

// Beside the buffers, the meter counts the empty part of the pages that small blocks come from.
// Under a few megabytes, the part of the allowance that's kept back doesn't cover that.
const allocator_page = 8 * 1024

// The cores have the least each where the allowance has only just room for them.
fn check_small_peaks() {
  for allowance in [budget.min_allowance, least_allowance_for(5), least_allowance_for(8), 1 << 20] {
    check_peak(job_with(allowance, 8), allocator_page * budget.cores_for(allowance, 8))
  }

  check_peak(job_with(budget.min_allowance, 1), allocator_page)
  check_peak(job_with(4 << 20, 8), 0)
}

// The ids ask for every record in no order, for 0, and for some that the map doesn't list.
fn check_maps(spacing: Int) {
  io.save_with("ids", write => {
    for i in 0..1_000_000 { write("{i * 7919 % (record_count + 50_000) * spacing}\n") }
  })

  for allowance in [budget.min_allowance, 200_001, 1 << 20, 4 << 20] {
    job = Job { ..job_with(allowance, 8), map: "map" }
    check_peak(
      job,
      if allowance < 4 << 20 { allocator_page * budget.cores_for(allowance, 8) } else { 0 },
    )
    limits = tasks.Limits { memory: allowance }
    tasks.isolated(limits: limits, () => collect(Job { ..job, cores: 1 }))

    request = translator.Request { map: "map", ids: "ids", scratch_folder: ".", allowance }
    peak = meter.peak_of_translation(request)
    Console.print("{allowance} bytes, to translate: {peak} bytes at once")
    if peak > allowance { panic("that's more than the allowance") }
    if peak < budget.min_allowance / 2 { panic("the meter has missed most of the buffers") }
    _ = tasks.isolated(limits: limits, () => translator.translate(request, _ => {}, _ => {}))
  }
}

fn check_peak(job: Job, unused: Size) {
  peak = meter.peak_of(job)
  Console.print("{job.allowance} bytes, up to {job.cores} cores: {peak} bytes at once")
  if peak > job.allowance + unused { panic("that's more than the allowance") }
  if peak < min(job.allowance, 8 << 20) / 2 { panic("the meter has missed most of the buffers") }
}

fn least_allowance_for(cores: Int) -> Int {
  var allowance = budget.min_allowance
  while not budget.has_room(allowance, cores) { allowance += 1 }
  allowance
}

fn number_in(argument: Str) -> Int { argument.to_int() else panic("usage: memory BYTES CORES") }

fn job_with(allowance: budget.Allowance, cores: Int) -> Job {
  Job {
    objects: "objects",
    roots: "roots",
    output: "copy",
    scratch_folder: ".",
    allowance,
    seek_cost: 32,
    lists_rounds: true,
    cores,
  }
}

fn collect(job: Job) {
  summary = collector.collect(job, _ => {})
  if summary.kept != record_count - 1 { panic("only the last record is unused") }
}

// A limit on the heap also catches a buffer that comes and goes between two looks of the meter.
// Under it, the cores' steps run one after another. So the memory that the other cores would have
// at the same time is taken off it, apart from the directories' pages, which they keep anyway. They
// have less while they share a table of new ids, if there's room for one.
fn collect_within(allowance: budget.Allowance, cores: Int, table: Size) {
  shared = if budget.has_room(allowance, cores, table) { table } else { 0 }
  elsewhere = (cores - 1) * (budget.work_memory(allowance, cores, shared) - directory.max_memory)
  limits = tasks.Limits { memory: allowance - elsewhere }
  tasks.isolated(limits: limits, () => collect(job_with(allowance, cores)))
}
