// Writes the files `objects` and `roots`, which hold a literature database for timing.
//
// There are half as many authors as papers. Each paper refers to its author list, its abstract and
// its citation record, and has up to three abandoned sets of those beside it.
import io
import random
import /src/object_file { Header, RecordHeader }

// Ids are this far apart on average, which leaves gaps.
const id_spacing = 3

// About one reference in this many is to a missing record.
const references_per_missing = 100_000

type Maker { rng: random.Rng, last_id: u64 = 0, bytes: List<u8> = [], record_count: Size = 0 }

// Adds a record, and returns its id. The id before it is never in use.
fn Maker.add(edit self, references: [u64], payload_size: Size) -> u64 {
  @last_id += u64(2 + @rng.below(2 * id_spacing - 3))
  @record_count += 1
  @bytes.extend(
    RecordHeader {
      id: @last_id,
      reference_count: u32(references.size),
      payload_size: u32(payload_size),
    }.encode()
  )

  for target in references {
    @bytes.put_le64(if @rng.below(references_per_missing) == 0 { target - 1 } else { target })
  }

  @bytes.grow_by(payload_size, u8(32 + @last_id % 90))
  @last_id
}

// Adds an author list, an abstract and a citation record, and returns their ids.
fn Maker.add_set(edit self, authors: [u64], papers: [u64]) -> [u64; 3] {
  listed = List.filled_by(1 + @rng.below(10), _ => authors[@rng.below(authors.size)])
  cited = List.filled_by(if papers.is_empty() { 0 } else { @rng.below(41) }, _ => {
    reach = if @rng.below(2) == 0 { papers.size.ceil_div(10) } else { papers.size }
    papers[papers.size - 1 - @rng.below(reach)]
  })

  [@add(listed, 0), @add([], 300 + @rng.below(1201)), @add(cited, 0)]
}

fn main() {
  paper_count = Env.args().first()?.to_int() else 1_500_000
  var maker = Maker { rng: random.new(1) }, papers = List<u64>(), roots = ""
  file = io.open_to_write("objects")
  file.resize(0)
  file.add(Header { root_count: 0, record_count: 0 }.encode())
  authors = List.filled_by(paper_count / 2, _ => maker.add([], 15 + maker.rng.below(26)))
  for _ in 0..paper_count {
    for _ in 0..maker.rng.below(4) { _ = maker.add_set(authors, papers) }
    parts = maker.add_set(authors, papers)
    paper = maker.add(parts, 80 + maker.rng.below(41))
    papers.push(paper)
    if maker.rng.below(10) == 0 { roots.add("{paper}\n") }
    if maker.bytes.size > 1 << 20 { file.add(replace(edit maker.bytes, [])) }
  }

  file.add(maker.bytes)
  file.write_at(0, Header { root_count: 0, record_count: maker.record_count }.encode())
  io.save("roots", roots)
}
