// Runs a whole collection, and gives each part its share of the allowance.
import io
import ./blocks { Reader }
import ./budget { Budget }
import ./buffering { with_buffer }
import ./copying { Links }
import ./marking { Marker }
import ./output
import ./report { Summary }
import ./roots
import ./scratch { Spool }
import ./sorter { Sorter }

pub data Job {
  objects: Path,
  roots: Path,
  output: Path,
  scratch_folder: Path,
  budget: Budget,
  seek_cost: u32,
  lists_rounds: Bool,
}

// The copy gets its name only once it's complete, and the whole report has been printed. So a copy
// never appears whose missing references went unreported.
pub fn collect(job: Job, print: fn([u8]) fails io.Error) -> Summary {
  file = io.open(job.objects)
  var summary = Summary {}
  output.save(job.output, draft => {
    var position = 0
    with_buffer(job.budget.small, print, say => {
      file.fail_if_changed(() => {
        with_buffer(
          job.budget.stream,
          piece => {
            draft.write_at(position, piece)
            position += piece.size
          },
          write => { summary = mark_and_copy(job, file, write, say) },
        )
      })

      say(summary.lines())
    })
  })

  summary
}

fn mark_and_copy(
  job: Job,
  file: io.File,
  write: fn([u8]) fails io.Error,
  say: fn([u8]) fails io.Error,
) -> Summary {
  var root_ids = Spool(job.scratch_folder, job.budget.small)
  roots.read_into(edit root_ids, io.open(job.roots), job.budget.small)

  var reader = Reader(file, job.budget.stream)
  var survey = marking.survey(edit reader, job.scratch_folder)
  var summary = Summary { record_count: survey.header.record_count }
  summary.survey_blocks = reader.blocks_read

  // A small file doesn't need all of a large allowance.
  link_count = root_ids.size() + survey.reference_count
  sorter_memory = min(job.budget.sorter, sorter.ample_memory(link_count))
  var links = Links(Sorter<16>(job.scratch_folder, sorter_memory), edit root_ids)

  // The marker's sorter is freed at the end of this block, before the third one is made.
  {
    frontier = Spool(job.scratch_folder, job.budget.stream)
    var marker = Marker(Sorter<8>(job.scratch_folder, sorter_memory), frontier, job.seek_cost)
    root_ids.each_word(id => marker.add_root(id))
    loop {
      round = marker.next_round(edit reader, edit survey.directory, (offset, target) => {
        links.add_reference(offset, target)
      }) else break

      summary.rounds += 1
      summary.marking_blocks += round.blocks_read
      if job.lists_rounds { say(report.round_line(summary.rounds, round)) }
    }

    summary.scratch_traffic = marker.traffic()
  }

  by_slot = Sorter<16>(job.scratch_folder, sorter_memory)
  var renumbering = links.renumber(edit survey.directory, by_slot)
  renumbering.write_copy(
    edit reader,
    edit survey.directory,
    edit root_ids,
    job.seek_cost,
    write,
    link => {
      summary.missing += 1
      say(report.missing_line(link))
    },
  )

  summary.kept = survey.directory.visited_count
  summary.copy_blocks = reader.blocks_read - summary.survey_blocks - summary.marking_blocks
  for traffic in [
    root_ids.traffic(),
    survey.directory.traffic(),
    links.traffic(),
    renumbering.traffic(),
  ] {
    summary.scratch_traffic = summary.scratch_traffic.plus(traffic)
  }

  summary
}
