import io

// Returns an open file that has these bytes. The test has to provide a fake disk.
pub fn file_with(bytes: [u8]) -> io.File {
  io.save("file", bytes)
  io.open("file")
}
