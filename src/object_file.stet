// The layout of an object file. Every number is unsigned and little-endian.
//
//   header    "OBJECTS1", the number of roots (8 bytes) and the number of records (8 bytes)
//   roots     an id (8 bytes) for each
//   records   in ascending order of id, with nothing between or after them
//
// A record is its id (8 bytes), its number of references (4 bytes), the size of its payload
// (4 bytes), an id for each reference, and the payload.
import io
import ./blocks { Extent, Reader }

const magic = "OBJECTS1"
pub const header_size = 24
pub const record_header_size = 16
pub const id_size = 8

// No record has this id, so a reference to it leads nowhere.
pub const no_record: u64 = 0

pub data Header { root_count: Size, record_count: Size }

pub fn Header.encode(self) -> [u8; header_size] {
  var bytes = [u8(0); header_size]
  bytes[..8].copy_from(magic)
  bytes.store_le64(8, u64(@root_count))
  bytes.store_le64(16, u64(@record_count))
  bytes
}

pub data RecordHeader { id: u64, reference_count: u32, payload_size: u32 }

pub fn RecordHeader.encode(self) -> [u8; record_header_size] {
  var bytes = [u8(0); record_header_size]
  bytes.store_le64(0, @id)
  bytes.store_le32(8, @reference_count)
  bytes.store_le32(12, @payload_size)
  bytes
}

// The header's second word.
pub fn RecordHeader.sizes(self) -> u64 { u64(@reference_count) | (u64(@payload_size) << 32) }

pub fn RecordHeader.decode(id: u64, sizes: u64) -> RecordHeader {
  RecordHeader { id, reference_count: u32.wrap(sizes), payload_size: u32(sizes >> 32) }
}

// A record's header, and where it is in the file.
pub data Record { header: RecordHeader, offset: Size }

pub fn Record.reference_offset(self, index: Size) -> Size {
  @offset + record_header_size + index * id_size
}

pub fn Record.payload_offset(self) -> Size { @reference_offset(@header.reference_count) }

pub fn Record.end(self) -> Size { @payload_offset() + @header.payload_size }

// The bytes of its references, or none if it has none.
pub fn Record.references(self) -> Extent? {
  Extent.between(@reference_offset(0), @payload_offset())
}

// The bytes of its references and payload, or none if it has neither.
pub fn Record.body(self) -> Extent? { Extent.between(@reference_offset(0), @end()) }

// The offsets say where the damage was found.
pub type Damaged = not_object_file | truncated(Size) | out_of_order(Size) | trailing_bytes(Size)

Damaged is Shown {
  fn text(self) -> LogLine {
    match self {
      :not_object_file => "the input isn't an object file"
      :truncated(offset) => "the object file is too short for what byte {offset} announces"
      :out_of_order(offset) => "the id of the record at byte {offset} is 0 or out of order"
      :trailing_bytes(offset) => "there's more data after the last record, at byte {offset}"
    }
  }
}

pub fn root_offset(index: Size) -> Size { header_size + index * id_size }

// Begins a sweep of the whole file. The counts that it returns could fit in the file.
pub fn read_header(edit reader: Reader) -> Header {
  if reader.file_size < header_size { fail Damaged.not_object_file }
  reader.request(Extent { start: 0, end: reader.file_size })
  if reader.word(0) != magic.bytes.load_le64(0) { fail Damaged.not_object_file }

  root_count = reader.word(8)
  if root_count > u64((reader.file_size - header_size) / id_size) { fail Damaged.truncated(8) }

  record_count = reader.word(16)
  room = reader.file_size - root_offset(Int(root_count))
  if record_count > u64(room / record_header_size) { fail Damaged.truncated(16) }
  Header { root_count: Int(root_count), record_count: Int(record_count) }
}

// Finishes the sweep that `read_header` began. Each record that it passes on lies inside the file,
// and has a higher id than the one before. `visit` may read its references and payload.
pub fn each_record<E>(
  edit reader: Reader,
  file_header: Header,
  visit: fn(edit Reader, Record) fails E | io.Error,
) {
  var offset = root_offset(file_header.root_count), last_id = no_record
  for _ in 0..file_header.record_count {
    if reader.file_size - offset < record_header_size { fail Damaged.truncated(16) }
    id = reader.word(offset)
    record = Record { header: RecordHeader.decode(id, reader.word(offset + 8)), offset }
    if id <= last_id { fail Damaged.out_of_order(offset) }
    if record.end() > reader.file_size { fail Damaged.truncated(offset) }

    visit(edit reader, record)
    last_id = id
    offset = record.end()
  }

  if offset < reader.file_size { fail Damaged.trailing_bytes(offset) }
  _ = reader.finish()
}
