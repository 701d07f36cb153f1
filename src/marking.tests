import system { FakeDisk }
import ./helpers { file_with, job_with, read_numbers }
import ./object_file { id_size }
import /test/model { Graph, Node, Sketch, SmallId }
import ./survey
import ./trail

with Fs, Disk, FileInfo, FileControl = FakeDisk.new()

data Marked { ids: List<u64> = [], targets: List<u64> = [], rounds: List<Round> = [] }

fn mark(graph: Graph, seek_cost: u32) -> Marked {
  file = file_with(graph.encoded())
  job = job_with(seek_cost)
  var roots = Spool(".", id_size, 16), marked = Marked {}
  for root in graph.roots { roots.add(root) }
  var all = survey.survey(job, file, graph.roots.size).parts
  begin(edit all[0], roots, budget.min_work)
  while next_round(job, edit all, budget.min_work) is some(round) { marked.rounds.push(round) }

  for edit part in all {
    links = part.trail.merged(trail.min_memory, edit part.reading)
    marked.targets.extend(read_numbers(part.trail.targets, links))
    part.directory.each_visited(record => marked.ids.push(record.header.id))
  }

  marked.targets.remove_range(0, graph.roots.size)
  marked
}

test "marks just what the roots lead to" (roots: List<SmallId>, sketches: List<Sketch>) {
  graph = model.sketched(roots, sketches)
  seek_cost = each(u32(0), 1, 32)
  marked = mark(graph, seek_cost)
  survivors = graph.survivors()
  expect marked.ids == survivors.map(node => node.id)
  last_id = graph.nodes.last()?.id else 0
  references = survivors.flat_map(node => copy node.references)
  expect marked.targets == references.map(id => if id <= last_id { id } else { 0 })

  for round in marked.rounds {
    expect round.estimate.cost(round.plan) == min(round.estimate.seek, round.estimate.sweep)
  }
}

test "the plan changes from round to round" {
  // Each record fills a block, so the references of record n are in block n - 1.
  nodes = List.filled_by(100, i => {
    references: List<u64> = match i + 1 {
      1 => [10, 12, 14, 16]
      10 => [2, 99]
      2 | 12 | 14 | 16 | 99 => [1, 50]
      else => []
    }

    Node { id: u64(i + 1), references, payload: List.filled(4080 - 8 * references.size, u8(0)) }
  })

  expect mark(Graph { roots: [1], nodes }, 32).rounds == [
    Round {
      new_records: 1,
      estimate: Estimate { seek: 33, sweep: 33 },
      plan: :seek,
      blocks_read: 1,
    },
    Round {
      new_records: 4,
      estimate: Estimate { seek: 132, sweep: 39 },
      plan: :sweep,
      blocks_read: 7,
    },
    Round {
      new_records: 3,
      estimate: Estimate { seek: 66, sweep: 130 },
      plan: :seek,
      blocks_read: 2,
    },
  ]
}
