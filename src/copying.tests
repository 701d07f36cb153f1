import system { FakeDisk }
import ./helpers { file_with }
import ./budget
import ./model { Graph, Node, Sketch, SmallId }

with Fs, Disk, FileInfo, FileControl = FakeDisk.new()

// Marks and copies with the smallest buffers that work.
fn copy_of(graph: Graph, seek_cost: u32) -> (List<u8>, List<Missing>) {
  file = file_with(graph.encoded())
  job = collector.Job {
    objects: "file",
    roots: "roots",
    output: "out",
    scratch_folder: ".",
    budget: budget.Budget { small: 0, stream: spool.min_cursor, work: ranking.min_memory },
    seek_cost,
    lists_rounds: false,
  }

  var reader = Reader(file, blocks.block_size), roots = Spool(".", 8, 16)
  var survey = marking.survey(edit reader, ".")
  for root in graph.roots { roots.add(root) }

  var marker = Marker(".", reader.file_size, survey.last_id, roots, job.budget)
  while marker.next_round(edit reader, edit survey.directory, seek_cost) is not none {}

  draft = io.open_to_write("out")
  var missing = List<Missing>()
  write_copy(
    edit marker,
    edit reader,
    edit survey.directory,
    roots,
    job,
    survey.last_id,
    draft,
    link => missing.push(link),
  )
  (draft.read_all(), missing)
}

test "the copy is the model's" (roots: List<SmallId>, sketches: List<Sketch>) {
  graph = model.sketched(roots, sketches)
  expect copy_of(graph, each(0, 32)).0 == graph.collected().encoded()
}

// The missing ids are below, between and above the others, and 1 and 2 are in use in the copy.
test "a missing target is reported, and isn't given a neighbor's id or left as it was" {
  graph = Graph {
    roots: [7, 2, 3],
    nodes: [
      Node { id: 3, references: [1, 7, 5, 9, 0] },
      Node { id: 4, references: [88] },
      Node { id: 7, references: [5] },
    ],
  }

  expected = Graph {
    roots: [2, 0, 1],
    nodes: [Node { id: 1, references: [0, 2, 0, 0, 0] }, Node { id: 2, references: [0] }],
  }

  (bytes, missing) = copy_of(graph, 32)
  expect bytes == expected.encoded()
  expect missing == [
    :root(2),
    :reference(1, 3, 1),
    :reference(5, 3, 1),
    :reference(9, 3, 1),
    :reference(0, 3, 1),
    :reference(5, 7, 2),
  ]
}
