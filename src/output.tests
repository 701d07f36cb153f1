import system { FakeDisk }

with Fs, Disk, FileInfo, FileControl = FakeDisk.new()

test "a file that's written out of order appears only when it's whole" {
  io.save("out", "old")
  save("out", file => {
    file.write_at(3, "def")
    file.write_at(0, "abc")
    expect io.read_text("out") == "old"
  })

  Disk.restart(0)
  expect io.read_text("out") == "abcdef" and io.list_names(".") == ["out"]
}

test "a failure leaves the old file, and no draft" {
  io.save("out", "old")
  expect save("out", file => fail file.error(:full)) fails io.Error { reason: :full, .. }
  expect io.read_text("out") == "old" and io.list_names(".") == ["out"]
}
