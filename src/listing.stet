// The text form of an object file, for people and scripts. The roots come first, and a payload is
// percent-encoded:
//
//   root 10
//   10: 20 30 | Aspirin after stroke
//   20:
import file_changes
import io
import ./blocks { Reader }
import ./input
import ./object_file { Header, RecordHeader }
import ./output

pub table Problem | message: LogLine {
  malformed       | "expected `root ID` or `ID: REFERENCES | PAYLOAD`"
  bad_id          | "an id must be a whole number below 2^64"
  bad_escape      | "a % in a payload must be followed by two hex digits"
  too_large       | "a record must have fewer than 2^32 references and 2^32 bytes of payload"
  out_of_order    | "the records' ids must be above 0 and ascending"
  late_root       | "the roots must come before the records"
}

pub data BadLine { number: Int, problem: Problem }

BadLine is Shown {
  fn text(self) -> LogLine { "line {@number}: {@problem.message}" }
}

type Line = root(u64) | record(RecordHeader, body: List<u8>)

fn parse_id(word: [u8]) -> u64 { word.parse_digits_u64(10) else fail Problem.bad_id }

fn parse_line(line: [u8]) -> Line {
  if line.strip_prefix("root ") is some(id) { return :root(parse_id(id.trim())) }

  (links, after_bar) = line.cut('|')
  (id, some(targets)) = links.cut(':') else fail Problem.malformed
  escaped = after_bar else []
  payload = (escaped.strip_prefix(" ") else escaped).percent_decode() else fail Problem.bad_escape

  var body = List<u8>()
  for target in targets.words() { body.put_le64(parse_id(target)) }
  header = RecordHeader {
    id: parse_id(id.trim()),
    reference_count: u32.of(body.size / object_file.id_size) else fail Problem.too_large,
    payload_size: u32.of(payload.size) else fail Problem.too_large,
  }

  body.extend(payload)
  :record(header, body)
}

// Writes the object file that a listing describes. It holds one line in memory at a time.
pub fn pack(listing: Path, out: Path) {
  source = input.open(listing)
  output.save(out, [source], 0o666, draft => {
    file_changes.write_from(draft, 0, (edit writer) => {
      input.watch([source], _ => pack_lines(source.file, edit writer))
    })
  })
}

fn pack_lines(listing: io.File, edit writer: file_changes.Writer) {
  var counts = Header { root_count: 0, record_count: 0 }
  var number = 0, last_id = object_file.no_record
  writer.add(counts.encode())
  listing.reader().each_line(line => {
    number += 1
    if line.trim().is_empty() { return }

    match parse_line(line) catch problem { fail BadLine { number, problem } } {
      :root(id) => {
        if counts.record_count > 0 { fail BadLine { number, problem: :late_root } }
        writer.add(id.le_bytes())
        counts.root_count += 1
      }
      :record(header, body) => {
        if header.id <= last_id { fail BadLine { number, problem: :out_of_order } }
        writer.add(header.encode())
        writer.add(body)
        last_id = header.id
        counts.record_count += 1
      }
    }
  })

  writer.rewrite(0, counts.encode())
}

const dump_buffer_size = 16 * blocks.block_size
const unescaped = ascii_set_where(c => c is ' '..='~' and c != '%')

// Passes `use` an object file's header and a reader for the rest, and watches the file meanwhile.
fn with_objects<E>(path: Path, use: fn(edit Reader, Header) fails E | io.Error) {
  objects = input.open(path)
  input.watch([objects], _ => {
    var reader = Reader(objects.file, objects.file.size(), dump_buffer_size)
    header = object_file.read_header(edit reader)
    use(edit reader, header)
  })
}

// Prints an object file as a listing that `pack` would turn back into the same bytes.
pub fn dump(objects: Path) {
  with_objects(objects, (edit reader, header) => io.with_stdout(print => {
    for i in 0..header.root_count { print("root {reader.word(object_file.root_offset(i))}\n") }

    object_file.each_record(edit reader, header, (edit source, record) => {
      print("{record.header.id}:")
      for i in 0..record.header.reference_count {
        print(" {source.word(record.reference_offset(i))}")
      }

      if record.header.payload_size > 0 { print(" | ") }
      source.each_piece(record.payload_offset(), record.end(), piece => {
        print(piece.percent_encode(unescaped))
      })

      print("\n")
    })
  }))
}

// Prints the roots that an object file holds, one on each line.
pub fn print_roots(objects: Path) {
  with_objects(objects, (edit reader, header) => io.with_stdout(print => {
    for i in 0..header.root_count { print("{reader.word(object_file.root_offset(i))}\n") }
  }))
}
