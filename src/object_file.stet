// The layout of an object file. Every number is unsigned and little-endian.
//
//   header    "OBJECTS1", the number of roots (8 bytes) and the number of records (8 bytes)
//   roots     an id (8 bytes) for each
//   records   in ascending order of id, with nothing between or after them
//
// A record is its id (8 bytes), its number of references (4 bytes), the size of its payload
// (4 bytes), an id for each reference, and the payload.

const magic = "OBJECTS1"
pub const header_size = 24
pub const record_header_size = 16
pub const id_size = 8

// No record has this id, so a reference to it leads nowhere.
pub const no_record: u64 = 0

pub data Header { root_count: Size, record_count: Size }

pub fn Header.encode(self) -> [u8; header_size] {
  var bytes = [u8(0); header_size]
  bytes[..8].copy_from(magic)
  bytes.store_le64(8, u64(@root_count))
  bytes.store_le64(16, u64(@record_count))
  bytes
}

pub data RecordHeader { id: u64, reference_count: u32, payload_size: u32 }

pub fn RecordHeader.encode(self) -> [u8; record_header_size] {
  var bytes = [u8(0); record_header_size]
  bytes.store_le64(0, @id)
  bytes.store_le32(8, @reference_count)
  bytes.store_le32(12, @payload_size)
  bytes
}
