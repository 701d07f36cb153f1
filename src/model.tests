// A plain version of the collector, which holds everything in memory and shares no code with it.

pub data Node { id: u64, references: List<u64>, payload: List<u8> = [] }

pub data Graph { roots: List<u64>, nodes: List<Node> }

// The bytes of an object file, as README.md describes them.
pub fn Graph.encoded(self) -> List<u8> {
  var bytes = copy "OBJECTS1".bytes
  bytes.put_le64(u64(@roots.size))
  bytes.put_le64(u64(@nodes.size))
  for root in @roots { bytes.put_le64(root) }
  for node in @nodes {
    bytes.put_le64(node.id)
    bytes.put_le32(u32(node.references.size))
    bytes.put_le32(u32(node.payload.size))
    for target in node.references { bytes.put_le64(target) }
    bytes.extend(node.payload)
  }

  bytes
}

pub fn Graph.survivors(self) -> List<Node> {
  references = Map.of(@nodes, node => (node.id, copy node.references))
  var reached = Set<u64>(), waiting = copy @roots
  while waiting.pop() is some(id) {
    if not reached.has(id) and references.get(id) is some(targets) {
      reached.add(id)
      waiting.extend(targets)
    }
  }

  @nodes.filter(node => reached.has(node.id))
}

// With few ids, references often meet a record, share one or make a cycle.
pub type SmallId = u8 where it < 12

pub data Sketch { id: SmallId, references: List<SmallId>, payload_size: u16 }

// The ids are spread over the whole range, up to the largest.
fn spread(id: SmallId) -> u64 {
  if id == 11 { u64.max_value() } else { u64(id) << (5 * Int(id)) }
}

pub fn sketched(roots: [SmallId], sketches: [Sketch]) -> Graph {
  nodes = List.filled_by(11, i => i + 1).filter_map(id => {
    sketch = try sketches.first_where(each => each.id == id)
    Node {
      id: spread(sketch.id),
      references: sketch.references.map(spread),
      payload: List.filled_by(Int(sketch.payload_size) % 9000, i => u8((i + id) % 251)),
    }
  })

  Graph { roots: roots.map(spread), nodes }
}

// The copy, in which a missing target is 0.
pub fn Graph.collected(self) -> Graph {
  var nodes = @survivors(), new_ids = Map<u64, u64>()
  for i, node in nodes { new_ids[node.id] = u64(i + 1) }
  for i, edit node in nodes {
    node.id = u64(i + 1)
    node.references = node.references.map(id => new_ids.get(id) else 0)
  }

  Graph { roots: @roots.map(id => new_ids.get(id) else 0), nodes }
}
