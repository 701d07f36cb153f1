// The layout of an object file. Every number is unsigned and little-endian.
//
//   header    "OBJECTS1", the number of roots (8 bytes) and the number of records (8 bytes)
//   roots     an id (8 bytes) for each
//   records   in ascending order of id, with nothing between or after them
//
// A record is its id (8 bytes), its number of references (4 bytes), the size of its payload
// (4 bytes), an id for each reference, and the payload.
import io
import ./blocks { Extent, Reader }

const magic = "OBJECTS1"
pub const header_size = 24
pub const record_header_size = 16
pub const id_size = 8

// No record has this id, so a reference to it leads nowhere.
pub const no_record: u64 = 0

pub data Header { root_count: Size, record_count: Size }

pub fn Header.encode(self) -> [u8; header_size] {
  var bytes = [u8(0); header_size]
  bytes[..8].copy_from(magic)
  bytes.store_le64(8, u64(@root_count))
  bytes.store_le64(16, u64(@record_count))
  bytes
}

pub data RecordHeader { id: u64, reference_count: u32, payload_size: u32 }

pub fn RecordHeader.encode(self) -> [u8; record_header_size] {
  var bytes = [u8(0); record_header_size]
  bytes.store_le64(0, @id)
  bytes.store_le32(id_size, @reference_count)
  bytes.store_le32(id_size + 4, @payload_size)
  bytes
}

// The header's second word.
pub fn RecordHeader.sizes(self) -> u64 { u64(@reference_count) | (u64(@payload_size) << 32) }

pub fn RecordHeader.decode(id: u64, sizes: u64) -> RecordHeader {
  RecordHeader { id, reference_count: u32.wrap(sizes), payload_size: u32(sizes >> 32) }
}

// A record's header, and where it is in the file.
pub data Record { header: RecordHeader, offset: Size }

pub inline fn Record.reference_offset(self, index: Size) -> Size {
  @offset + record_header_size + index * id_size
}

pub inline fn Record.payload_offset(self) -> Size { @reference_offset(@header.reference_count) }

pub inline fn Record.end(self) -> Size { @payload_offset() + @header.payload_size }

// The bytes of its references, or none if it has none.
pub inline fn Record.references(self) -> Extent? {
  Extent.between(@reference_offset(0), @payload_offset())
}

// The bytes of its references and payload, or none if it has neither.
pub inline fn Record.body(self) -> Extent? { Extent.between(@reference_offset(0), @end()) }

// The offsets say where the damage was found.
pub type Damaged = not_object_file | truncated(Size) | out_of_order(Size) | trailing_bytes(Size)

Damaged is Shown {
  fn text(self) -> LogLine {
    match self {
      :not_object_file => "the input isn't an object file"
      :truncated(offset) => "the object file is too short for what byte {offset} announces"
      :out_of_order(offset) => "the id of the record at byte {offset} is 0 or out of order"
      :trailing_bytes(offset) => "there's more data after the last record, at byte {offset}"
    }
  }
}

pub fn root_offset(index: Size) -> Size { header_size + index * id_size }

// Reads the start of a file. The counts that it returns could fit in the file.
pub fn Header.decode(bytes: [u8], file_size: Size) -> Header {
  if bytes.size < header_size or not bytes.starts_with(magic) { fail Damaged.not_object_file }

  root_count = bytes.load_le64(8)
  if root_count > u64((file_size - header_size) / id_size) { fail Damaged.truncated(8) }

  record_count = bytes.load_le64(16)
  room = file_size - root_offset(Int(root_count))
  if record_count > u64(room / record_header_size) { fail Damaged.truncated(16) }
  Header { root_count: Int(root_count), record_count: Int(record_count) }
}

// Goes from one record to the next, and checks that each lies inside the file, and has a higher id
// than the one before.
pub type Walk {
  file_size: Size,
  pub readonly records_left: Size,

  // Where the next record's header is.
  pub readonly offset: Size,
  last_id: u64 = no_record,
}

pub fn Walk.new(header: Header, file_size: Size) -> Walk {
  Walk { file_size, records_left: header.record_count, offset: root_offset(header.root_count) }
}

// Whether another record is due, and its header ends by this offset.
pub inline fn Walk.has_header_before(self, end: Size) -> Bool {
  @records_left > 0 and @offset + record_header_size <= end
}

// Takes the two words of the next record's header.
pub inline fn Walk.step(edit self, id: u64, sizes: u64) -> Record {
  record = Record { header: RecordHeader.decode(id, sizes), offset: @offset }
  if id <= @last_id { fail Damaged.out_of_order(@offset) }
  if record.end() > @file_size { fail Damaged.truncated(@offset) }

  @records_left -= 1
  @last_id = id
  @offset = record.end()
  record
}

// Call this when the file has no more headers.
pub fn Walk.finish(self) {
  if @records_left > 0 { fail Damaged.truncated(16) }
  if @offset < @file_size { fail Damaged.trailing_bytes(@offset) }
}

// Begins a sweep of the whole file.
pub fn read_header(edit reader: Reader) -> Header {
  var bytes = List<u8>()
  if Extent.between(0, reader.file_size) is some(whole) { reader.request(whole) }
  reader.each_piece(0, min(header_size, reader.file_size), piece => bytes.extend(piece))
  Header.decode(bytes, reader.file_size)
}

// Finishes the sweep that `read_header` began. `visit` may read a record's references and payload.
pub fn each_record<E>(
  edit reader: Reader,
  file_header: Header,
  visit: fn(edit Reader, Record) fails E | io.Error,
) {
  var walk = Walk(file_header, reader.file_size)
  while walk.has_header_before(reader.file_size) {
    id = reader.word(walk.offset)
    record = walk.step(id, reader.word(walk.offset + id_size))
    visit(edit reader, record)
  }

  walk.finish()
}
