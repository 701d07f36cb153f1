import system { FakeDisk }
import ./helpers { file_with, job_with }
import ./object_file { id_size }
import ./marking
import ./survey
import ./budget
import /test/model { Graph, Node, Sketch, SmallId }

with Fs, Disk, FileInfo, FileControl = FakeDisk.new()

fn copy_of(graph: Graph, seek_cost: u32) -> (List<u8>, List<Link>) {
  file = file_with(graph.encoded())
  job = job_with(seek_cost)
  var roots = Spool(".", id_size, 16), missing = List<Link>()
  for root in graph.roots { roots.add(root) }
  var found = survey.survey(job, file, graph.roots.size)
  method = each(:trails, choose_method(job, found))
  edit all = found.parts
  marking.begin(edit all[0], roots, budget.min_work)
  while marking.next_round(job, edit all, budget.min_work) is not none {}

  draft = io.open_to_write("out")
  _ = write_copy(job, edit all, roots, method, draft)
  for edit part in all {
    each_missing(edit part, budget.min_work, link => missing.push(link))
  }

  (draft.read_all(), missing)
}

test "the copy is the model's" (roots: List<SmallId>, sketches: List<Sketch>) {
  graph = model.sketched(roots, sketches)
  expect copy_of(graph, each(0, 32)).0 == graph.collected().encoded()
}

// The missing ids are below, between and above the others, and 1 and 2 are in use in the copy.
test "a missing target is reported, and isn't given a neighbor's id or left as it was" {
  graph = Graph {
    roots: [7, 2, 3],
    nodes: [
      Node { id: 3, references: [1, 7, 5, 9, 0] },
      Node { id: 4, references: [88] },
      Node { id: 7, references: [5] },
    ],
  }

  expected = Graph {
    roots: [2, 0, 1],
    nodes: [Node { id: 1, references: [0, 2, 0, 0, 0] }, Node { id: 2, references: [0] }],
  }

  (bytes, missing) = copy_of(graph, 32)
  expect bytes == expected.encoded()
  expect missing.map(link => (link.target, link.source, link.new_source))
    == [(2, 0, 0), (1, 3, 1), (5, 3, 1), (9, 3, 1), (0, 3, 1), (5, 7, 2)]
}
