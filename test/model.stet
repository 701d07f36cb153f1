// A plain version of the collector, which holds everything in memory and shares no code with it.

pub data Node { id: u64, references: List<u64>, payload: List<u8> = [] }

pub data Graph { roots: List<u64>, nodes: List<Node> }

// The bytes of an object file, as README.md describes them.
pub fn Graph.encoded(self) -> List<u8> {
  var bytes = copy "OBJECTS1".bytes
  bytes.put_le64(u64(@roots.size))
  bytes.put_le64(u64(@nodes.size))
  for root in @roots { bytes.put_le64(root) }
  for node in @nodes {
    bytes.put_le64(node.id)
    bytes.put_le32(u32(node.references.size))
    bytes.put_le32(u32(node.payload.size))
    for target in node.references { bytes.put_le64(target) }
    bytes.extend(node.payload)
  }

  bytes
}

pub fn Graph.survivors(self) -> List<Node> {
  references = Map.of(@nodes, node => (node.id, copy node.references))
  var reached = Set<u64>(), waiting = copy @roots
  while waiting.pop() is some(id) {
    if not reached.has(id) and references.get(id) is some(targets) {
      reached.add(id)
      waiting.extend(targets)
    }
  }

  @nodes.filter(node => reached.has(node.id))
}

// With few ids, references often meet a record, share one or make a cycle.
pub type SmallId = u8 where it < 12

pub data Sketch { id: SmallId, references: List<SmallId>, payload_size: u16 }

// The ids are spread over the whole range, up to the largest.
fn spread(id: SmallId) -> u64 {
  if id == 11 { u64.max_value() } else { u64(id) << (5 * Int(id)) }
}

pub fn sketched(roots: [SmallId], sketches: [Sketch]) -> Graph {
  sketched_with(roots, sketches, spread)
}

pub fn sketched_with(roots: [SmallId], sketches: [Sketch], id_of: fn(SmallId) -> u64) -> Graph {
  nodes = List.filled_by(11, i => i + 1).filter_map(id => {
    sketch = try sketches.first_where(each => each.id == id)
    Node {
      id: id_of(sketch.id),
      references: sketch.references.map(id_of),
      payload: List.filled_by(Int(sketch.payload_size) % 9000, i => u8((i + id) % 251)),
    }
  })

  Graph { roots: roots.map(id_of), nodes }
}

// The copy, in which a missing target is 0.
pub fn Graph.collected(self) -> Graph {
  var nodes = @survivors(), new_ids = Map<u64, u64>()
  for i, node in nodes { new_ids[node.id] = u64(i + 1) }
  for i, edit node in nodes {
    node.id = u64(i + 1)
    node.references = node.references.map(id => new_ids.get(id) else 0)
  }

  Graph { roots: @roots.map(id => new_ids.get(id) else 0), nodes }
}

// The copy with `--keep-missing`. A missing target stays, unless a record of the copy has its id.
pub fn Graph.collected_keeping_missing(self) -> Graph {
  var copied = @collected()
  taken = Set.of(copied.nodes.map(node => node.id))
  restore_missing(edit copied.roots, @roots, taken)
  for i, node in @survivors() {
    restore_missing(edit copied.nodes[i].references, node.references, taken)
  }

  copied
}

fn restore_missing(edit targets: [u64], old_targets: [u64], taken: Set<u64>) {
  for i, id in old_targets {
    if targets[i] == 0 and not taken.has(id) { targets[i] = id }
  }
}

// What `collect --map` saves.
pub fn Graph.map_text(self) -> Text {
  kept = @survivors()
  var new_ids = Map<u64, Int>(), text = "records kept: {kept.size} of {@nodes.size}\n"
  for i, node in kept { new_ids[node.id] = i + 1 }
  for node in @nodes { text.add("{node.id} {new_ids.get(node.id) else 0}\n") }
  text
}

// What `translate` prints for these ids, on standard output and on standard error.
pub fn Graph.translation(self, ids: [u64]) -> (Text, Text) {
  var new_ids = Map.of(@nodes, node => (node.id, 0)), answers = "", missing = ""
  for i, node in @survivors() { new_ids[node.id] = i + 1 }
  for id in ids {
    answers.add("{new_ids.get(id) else 0}\n")
    if id != 0 and not new_ids.has(id) { missing.add("missing record {id}\n") }
  }

  (answers, missing)
}

// The cost of reading these ranges of bytes by each plan, and what the cheaper one reads.
data Pass { seek: Int, sweep: Int, plan: Text, blocks: Int }

fn pass_over(ranges: [(Int, Int)], seek_cost: Int) -> Pass {
  var wanted = Set<Int>(), requests = 0
  for (start, end) in ranges.filter(((start, end)) => start < end).sorted() {
    size_before = wanted.size
    for block in start / 4096..=(end - 1) / 4096 { wanted.add(block) }
    if wanted.size > size_before { requests += 1 }
  }

  numbers = wanted.keys()
  across = (numbers.max() else -1) + 1 - (numbers.min() else 0)
  seek = requests * seek_cost + wanted.size
  sweep = if across == 0 { 0 } else { seek_cost + across }
  if sweep < seek { return Pass { seek, sweep, plan: "sweep", blocks: across } }
  Pass { seek, sweep, plan: "seek", blocks: wanted.size }
}

fn plural(count: Int) -> Str {
  if count == 1 { "" } else { "s" }
}

// What `collect --rounds` prints, for an object file that holds no roots of its own.
pub fn Graph.report(self, seek_cost: Int) -> Text {
  var starts = Map<u64, Int>(), nodes = Map<u64, Int>(), size = 24
  for i, node in @nodes {
    nodes[node.id] = i
    starts[node.id] = size + 16
    size += 16 + 8 * node.references.size + node.payload.size
  }

  var text = "", reached = Set<u64>(), found = copy @roots, rounds = 0, marking = 0
  loop {
    var ranges = List<(Int, Int)>()
    for id in replace(edit found, []) {
      if reached.has(id) { continue }
      references = @nodes[nodes.get(id) else continue].references[..]
      start = starts.get(id) else continue
      reached.add(id)
      ranges.push((start, start + 8 * references.size))
      found.extend(references)
    }

    if ranges.is_empty() { break }
    pass = pass_over(ranges, seek_cost)
    rounds += 1
    marking += pass.blocks
    text.add("round {rounds}: {ranges.size} new record{plural(ranges.size)}; ")
    text.add("costs: seek {pass.seek}, sweep {pass.sweep}; ")
    text.add("{pass.plan} read {pass.blocks} block{plural(pass.blocks)}\n")
  }

  var missing = @roots.filter(id => not nodes.has(id)).map(id => "missing record {id}: a root\n")
  var bodies = List<(Int, Int)>()
  for i, node in @survivors() {
    start = starts.get(node.id) else panic("a survivor is in the file")
    bodies.push((start, start + 8 * node.references.size + node.payload.size))
    for id in node.references.filter(id => not nodes.has(id)) {
      missing.push("missing record {id}: referred to by record {node.id} (now {i + 1})\n")
    }
  }

  survey = size.ceil_div(4096)
  copying = pass_over(bodies, seek_cost).blocks
  text.add(missing.join(""))
  text.add("records kept: {bodies.size} of {@nodes.size}\n")
  text.add("missing references: {missing.size}\nrounds: {rounds}\n")
  text.add("blocks read: {survey + marking + copying} ")
  text.add("(survey {survey}, marking {marking}, copy {copying})\n")
  text
}
