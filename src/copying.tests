import system { FakeDisk }
import ./helpers { file_with }
import ./marking
import ./model { Graph, Node, Sketch, SmallId }

with Fs, Disk, FileInfo, FileControl = FakeDisk.new()

// Copies the model's survivors, with the smallest buffers that work.
fn copy_of(graph: Graph, seek_cost: u32) -> (List<u8>, List<Missing>) {
  file = file_with(graph.encoded())
  var reader = Reader(file, blocks.block_size), roots = Spool(".", 16)
  var records = marking.survey(edit reader, ".").directory
  for root in graph.roots { roots.add(root) }

  var links = Links(Sorter<16>(".", sorter.min_memory), edit roots)
  for node in reverse graph.survivors() {
    record = records.visit(node.id) else panic("a survivor is in the file")
    for i, target in node.references { links.add_reference(record.reference_offset(i), target) }
  }

  var renumbering = links.renumber(edit records, Sorter<16>(".", sorter.min_memory))
  var bytes = List<u8>(), missing = List<Missing>()
  renumbering.write_copy(
    edit reader,
    edit records,
    edit roots,
    seek_cost,
    piece => bytes.extend(piece),
    link => missing.push(link),
  )

  (bytes, missing)
}

test "the copy is the model's" (roots: List<SmallId>, sketches: List<Sketch>) {
  graph = model.sketched(roots, sketches)
  expect copy_of(graph, each(0, 32)).0 == graph.collected().encoded()
}

// The missing ids are below, between and above the others, and 1 and 2 are in use in the copy.
test "a missing target is reported, and isn't given a neighbor's id or left as it was" {
  graph = Graph {
    roots: [7, 2, 3],
    nodes: [
      Node { id: 3, references: [1, 7, 5, 9, 0] },
      Node { id: 4, references: [88] },
      Node { id: 7, references: [5] },
    ],
  }

  expected = Graph {
    roots: [2, 0, 1],
    nodes: [Node { id: 1, references: [0, 2, 0, 0, 0] }, Node { id: 2, references: [0] }],
  }

  (bytes, missing) = copy_of(graph, 32)
  expect bytes == expected.encoded()
  expect missing == [
    :root(2),
    :reference(1, 3, 1),
    :reference(5, 3, 1),
    :reference(9, 3, 1),
    :reference(0, 3, 1),
    :reference(5, 7, 2),
  ]
}
