// Runs a whole collection.
import file_details { metadata_of }
import io
import ./blocks { block_size }
import ./budget
import ./buffering { with_buffer }
import ./copying
import ./id_list
import ./input { Input }
import ./job { Job }
import ./map_file
import ./marking
import ./output
import ./parts { Part }
import ./report { Summary }
import ./scratch { Traffic }
import ./spool { Spool }
import ./survey

pub data NothingKept {}

NothingKept is Shown {
  fn text(self) -> LogLine {
    "no root names a record, so no record would be kept (--allow-empty saves an empty copy)"
  }
}

// The copy and any map get their names only once they're complete, and the whole report has been
// printed. So a copy never appears whose missing references went unreported.
pub fn collect(job: Job, print: fn([u8]) fails io.Error) -> Summary {
  (objects, roots) = (input.open(job.objects), input.open(job.roots))

  // The mode comes from the file that's read, since another could take its name.
  new_mode = output.mode_for_copy(metadata_of(objects.file).mode)
  var summary = Summary {}
  save(job, [objects, roots], new_mode, drafts => {
    summary = fill_and_report(job, objects, roots, drafts, print)
  })

  summary
}

// The drafts that will become OUT and MAP.
type Drafts { out: read io.File, map: read io.File? }

fn save<E>(job: Job, inputs: [read Input], new_mode: Int, fill: fn(Drafts) fails E | io.Error) {
  match job.map {
    none => output.save(job.output, inputs, new_mode, out => fill(Drafts { out, map: none }))
    some(path) => output.save_with_map(
      job.output,
      path,
      inputs,
      new_mode,
      (out, map) => fill(Drafts { out, map }),
    )
  }
}

// ROOTS is read before the allowance is divided, and this much fits in any.
const roots_memory = 4 * block_size

// The report's last lines are printed only once the inputs are known not to have changed.
fn fill_and_report(
  job: Job,
  objects: Input,
  roots: Input,
  drafts: Drafts,
  print: fn([u8]) fails io.Error,
) -> Summary {
  var summary = Summary {}
  with_buffer(budget.report_buffer, print, say => {
    summary = input.watch([objects, roots], _ => {
      root_ids = id_list.read(roots.file, :roots, job.scratch_folder, roots_memory)
      run_steps(job, objects.file, root_ids, drafts, say)
    })

    say(summary.lines())
  })

  summary
}

// The steps of a collection, in order.
fn run_steps(
  job: Job,
  file: io.File,
  root_ids: Spool,
  drafts: Drafts,
  say: fn([u8]) fails io.Error,
) -> Summary {
  var found = survey.survey(job, file, root_ids.count())
  var summary = Summary { record_count: found.record_count, survey_blocks: found.blocks_read }
  method = copying.choose_method(job, found)
  edit parts = found.parts
  for edit part in parts { part.keeps_trail = method is :trails }
  memory = budget.work_memory(job.allowance, parts.size)

  mark(job, edit parts, root_ids, memory, edit summary, say)
  refuse_empty_copy(job, summary)
  summary.copy_blocks = copying.write_copy(job, edit parts, root_ids, method, drafts.out)
  if drafts.map is some(draft) {
    counts = map_file.Counts { kept: u64(summary.kept), records: u64(summary.record_count) }
    map_file.write(edit parts, counts, draft, memory)
  }

  for edit part in parts { report_missing(job, edit part, memory, edit summary, say) }
  summary.scratch_traffic = total_traffic(root_ids, parts)
  summary
}

// Takes rounds until nothing is new, and counts the records that they reach.
fn mark(
  job: Job,
  edit parts: List<Part>,
  root_ids: Spool,
  memory: Size,
  edit summary: Summary,
  say: fn([u8]) fails io.Error,
) {
  marking.begin(edit parts[0], root_ids, memory)
  while marking.next_round(job, edit parts, memory) is some(round) {
    summary.rounds += 1
    summary.marking_blocks += round.blocks_read
    if job.lists_rounds { say(report.round_line(summary.rounds, round)) }
  }

  summary.kept = parts.sum(part => part.directory.visited_count)
}

// If nothing is kept, there was no round, so nothing has been printed.
fn refuse_empty_copy(job: Job, summary: Summary) {
  if summary.kept == 0 and summary.record_count > 0 and not job.allows_empty { fail NothingKept {} }
}

fn report_missing(
  job: Job,
  edit part: Part,
  memory: Size,
  edit summary: Summary,
  say: fn([u8]) fails io.Error,
) {
  copying.each_missing(edit part, memory, link => {
    summary.missing += 1
    if job.keeps_missing and copying.is_reused(link.target, summary.kept) { summary.lost_ids += 1 }
    say(report.missing_line(link))
  })
}

fn total_traffic(root_ids: Spool, parts: [Part]) -> Traffic {
  var total = root_ids.traffic()
  for part in parts { total = total.plus(part.traffic()) }
  total
}
