import file_details
import system { FakeDisk }

with Fs, Disk, FileInfo, FileControl = FakeDisk.new()

test "a file that's written out of order appears only when it's whole" {
  io.save("out", "old")
  save("out", [], 0o666, file => {
    file.write_at(3, "def")
    file.write_at(0, "abc")
    expect io.read_text("out") == "old"
  })

  Disk.restart(0)
  expect io.read_text("out") == "abcdef" and io.list_names(".") == ["out"]
}

test "a failure leaves the old file, and no draft" {
  io.save("out", "old")
  expect save("out", [], 0o666, file => fail file.error(:full)) fails io.Error { reason: :full, .. }
  expect io.read_text("out") == "old" and io.list_names(".") == ["out"]
}

// Returns whether it succeeded. The two are in different folders, so syncing one's name does
// nothing for the other's. `meanwhile` is called once both drafts have been written.
fn try_saving_pair(version: Str, meanwhile: fn() fails io.Error) -> Bool {
  save_with_map("copies/out", "maps/out", [], 0o666, (copied, map) => {
    copied.write_at(0, "{version} copy")
    map.write_at(0, "{version} map")
    meanwhile()
  }) catch _ {
    return false
  }

  true
}

fn save_pair(version: Str) {
  expect try_saving_pair(version, () => {})
}

fn has_no_drafts() -> Bool {
  (io.list_names("copies") + io.list_names("maps")).all(name => name == "out")
}

fn save_old_pair() {
  for folder in ["copies", "maps"] { io.make_folders("./{folder}") }
  save_pair("old")
}

fn saved_pair() -> (Text, Text) {
  map = io.read_text("maps/out") catch io.Error { reason: :missing, .. } { "no map" }
  (io.read_text("copies/out"), map)
}

// What the two files hold after each step of naming them.
const stages: List<(Text, Text)> = [
  ("old copy", "old map"),
  ("old copy", "no map"),
  ("new copy", "no map"),
  ("new copy", "new map"),
]

test "wherever the power is cut, a map that's there is the copy's" {
  save_old_pair()
  loss = each(0..10)
  var seen = Set<(Text, Text)>()
  for changes in 0..20 {
    Disk.power_loss_after = changes
    is_saved = try_saving_pair("new", () => {})
    Disk.restart(loss)
    Disk.power_loss_after = -1
    seen.add(saved_pair())
    if is_saved { expect saved_pair() == ("new copy", "new map") }
    save_pair("old")
  }

  expect seen == Set.of(stages)
}

test "whichever change fails, a map that's there is the copy's, and no draft is left" {
  save_old_pair()
  var seen = Set<(Text, Text)>()
  for changes in 0..20 {
    Fs.failing_changes = [changes]
    is_saved = try_saving_pair("new", () => {})
    Fs.failing_changes = []
    seen.add(saved_pair())
    if is_saved { expect saved_pair() == ("new copy", "new map") }
    expect has_no_drafts()
    save_pair("old")
  }

  expect seen == Set.of(stages)
}

test "if the folders move, a failure or a power cut still leaves a map only with its copy" {
  loss = each(0..10)
  is_power_cut = each(false, true)
  var seen = Set<(Text, Text)>()
  for changes in 0..20 {
    save_old_pair()
    is_saved = try_saving_pair("new", () => {
      for folder in ["copies", "maps"] { io.rename("./{folder}", "./moved-{folder}") }
      if is_power_cut { Disk.power_loss_after = changes } else { Fs.failing_changes = [changes] }
    })

    Fs.failing_changes = []
    if is_power_cut { Disk.restart(loss) }
    Disk.power_loss_after = -1
    for folder in ["copies", "maps"] { io.rename("./moved-{folder}", "./{folder}") }
    seen.add(saved_pair())
    if is_saved { expect saved_pair() == ("new copy", "new map") }
    if not is_power_cut { expect has_no_drafts() }
  }

  expect seen == Set.of(stages)
}

test "whichever folders move, a pair that's saved by the same names meanwhile stays a pair" {
  moved: List<Text> = each(["maps"], ["copies", "maps"])
  has_second_run = each(false, true)
  if each(false, true) { save_old_pair() }
  for folder in ["copies", "maps"] { io.make_folders("./{folder}") }
  is_saved = try_saving_pair("slow", () => {
    for folder in moved {
      io.rename("./{folder}", "./moved-{folder}")
      io.make_folders("./{folder}")
    }

    if has_second_run { save_pair("new") }
  })

  if has_second_run { expect saved_pair() == ("new copy", "new map") }

  // The slow run is refused only if the two would have had one file for their copies.
  expect is_saved == (moved.has("copies") or not has_second_run)
  if is_saved { expect io.read_text("moved-maps/out") == "slow map" }
}

test "a pair is saved even where the folder can't be synced" {
  save_old_pair()
  if each(false, true) { Fs.can_sync_folders = false } else { file_details.chmod("maps", 0o300) }
  save_pair("new")
  expect saved_pair() == ("new copy", "new map")
}

test "on a disk that ignores case, a map can't take the copy's name in capitals" {
  Fs.ignores_case = true
  expect save_with_map("out", "OUT", [], 0o666, (_, _) => {}) fails io.Error { reason: :busy, .. }
  expect io.list_names(".").is_empty()
}

test "on a disk that ignores case, an input that's a draft in other letters is spared" {
  Fs.ignores_case = true
  (left_by, name) = each(("out", "OUT"), ("OUT", "out"), ("é", "É"))
  _ = Destination("./{left_by}").draft(0o666)
  [left] = io.list_names(".") else panic("a draft that's dropped stays")
  _ = save("./{name}", [input.open("./{left}")], 0o666, _ => {}) catch e {
    expect e is InputIsDraft { .. }
  }

  expect io.list_names(".").has(left)
}
