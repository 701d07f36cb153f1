// Runs a whole collection, and gives each part its share of the allowance.
import io
import ./blocks { Reader }
import ./budget { Budget }
import ./buffering { with_buffer }
import ./copying
import ./marking { Marker }
import ./output
import ./report { Summary }
import ./roots
import ./spool { Spool }

pub data Job {
  objects: Path,
  roots: Path,
  output: Path,
  scratch_folder: Path,
  budget: Budget,
  seek_cost: u32,
  lists_rounds: Bool,
}

// The copy gets its name only once it's complete, and the whole report has been printed. So a copy
// never appears whose missing references went unreported.
pub fn collect(job: Job, print: fn([u8]) fails io.Error) -> Summary {
  file = io.open(job.objects)
  var summary = Summary {}
  output.save(job.output, draft => {
    with_buffer(job.budget.small, print, say => {
      file.fail_if_changed(() => { summary = mark_and_copy(job, file, draft, say) })

      say(summary.lines())
    })
  })

  summary
}

fn mark_and_copy(job: Job, file: io.File, draft: io.File, say: fn([u8]) fails io.Error) -> Summary {
  var root_ids = Spool(job.scratch_folder, 8, job.budget.small)
  roots.read_into(edit root_ids, io.open(job.roots), job.budget.small)

  var reader = Reader(file, job.budget.stream)
  var survey = marking.survey(edit reader, job.scratch_folder)
  var summary = Summary { record_count: survey.header.record_count }
  summary.survey_blocks = reader.blocks_read

  var marker = Marker(job.scratch_folder, reader.file_size, survey.last_id, root_ids, job.budget)
  while marker.next_round(edit reader, edit survey.directory, job.seek_cost) is some(round) {
    summary.rounds += 1
    summary.marking_blocks += round.blocks_read
    if job.lists_rounds { say(report.round_line(summary.rounds, round)) }
  }

  copying.write_copy(
    edit marker,
    edit reader,
    edit survey.directory,
    root_ids,
    job,
    survey.last_id,
    draft,
    link => {
      summary.missing += 1
      say(report.missing_line(link))
    },
  )

  summary.kept = survey.directory.visited_count
  summary.copy_blocks = reader.blocks_read - summary.survey_blocks - summary.marking_blocks
  for traffic in [
    root_ids.traffic(),
    survey.directory.traffic(),
    marker.traffic,
    marker.trail.traffic(),
    marker.run.traffic(),
  ] {
    summary.scratch_traffic = summary.scratch_traffic.plus(traffic)
  }

  summary
}
