// Saves a copy, a map or the file that `pack` makes. Like `io.save`, it never leaves part of a file
// under that name. Unlike it, it lets the parts be written in any order, never harms an input, and
// keeps a copy and its map a pair.
//
// A file is written as a draft, which has a hidden name until it's complete. A run that's killed
// leaves its drafts behind. Messages for the user call a draft an unfinished file.
import file_details { metadata_of }
import file_trees
import io
import system
import tasks
import unix
import ./input { Input }

// The mode for a new copy of a file that has this one, before the umask is taken off.
pub fn mode_for_copy(original: Int) -> Int {
  // The group and others get no permission that the original denies them.
  claim result & 0o077 & ~original == 0

  // Nothing else is taken from the mode of any new file, and nothing is added.
  claim result | (0o066 & ~original) == 0o666

  0o600 | (original & 0o066)
}

pub data OutputIsInput {}

OutputIsInput is Shown {
  fn text(self) -> LogLine { "the output would replace an input" }
}

pub data InputIsDraft { name: Text }

InputIsDraft is Shown {
  fn text(self) -> LogLine {
    "saving would remove the input {@name} as an unfinished file, so rename it first"
  }
}

// Passes `fill` an empty file, which replaces `path` once it's complete and durable. From the
// start, it has the mode of the file that it replaces, or else `new_mode` less the umask. At the
// end, it loses any permission that the file it replaces lacks by then.
pub fn save<E>(
  path: Path,
  inputs: [read Input],
  new_mode: Int,
  fill: fn(io.File) fails E | io.Error,
) {
  destination = Destination(path)
  destination.spare(inputs)
  draft = destination.draft(new_mode)
  discard_on_failure(draft, () => {
    fill(draft)
    draft.sync()
    destination.narrow(draft)
  })

  destination.publish(draft)
}

pub data MapIsCopy {}

MapIsCopy is Shown {
  fn text(self) -> LogLine { "the map and the copy would be the same file" }
}

// Saves a copy and its map, each as `save` would, and neither until both are complete. Two names
// can't change in one step, so the old map is removed first, and the new one is named last. Each of
// those steps is durable before the next. So wherever this stops, a map that's there is the copy's.
pub fn save_with_map<E>(
  out_path: Path,
  map_path: Path,
  inputs: [read Input],
  new_mode: Int,
  fill: fn(io.File, io.File) fails E | io.Error,
) {
  // Both drafts are filled and synced, and then given their modes, before the old map is removed.
  claim before Destination.narrow(_, _) {
    Destination.narrow.calls.size > 0 or io.File.sync.calls.size == 2
  } except [fill]

  claim before Destination.clear(_) {
    Destination.narrow.calls.size == 2
      and Destination.narrow never failed
      and io.File.sync never failed
  } except [fill]

  // Nothing is named until that removal is durable. The copy is named first, and the map only once
  // that has succeeded.
  claim before Destination.publish(destination, _) {
    Destination.clear returned _
      and Destination.publish never failed
      and destination.path.bytes
        == if Destination.publish.calls.size == 0 { out_path.bytes } else { map_path.bytes }
  } except [fill]

  claim if succeeds {
    Destination.publish.calls.size == 2 and Destination.publish never failed
  } except [fill]

  pair = Pair(out_path, map_path, inputs)
  Pair { out, map, .. } = pair

  // The turn lasts until the map is named, so another run's steps can't come between these. It's
  // taken first: on a disk that ignores case, a copy by the same name is then refused as busy.
  map_draft = map.draft_in_turn(new_mode)
  discard_on_failure(map_draft, () => {
    out_draft = out.draft(new_mode)
    discard_on_failure(out_draft, () => {
      fill(out_draft, map_draft)
      out_draft.sync()
      map_draft.sync()
      out.narrow(out_draft)
      map.narrow(map_draft)
      pair.refuse_if_overtaken()
      map.clear()
    })

    out.publish(out_draft)
  })

  map.publish(map_draft)
}

// Where a copy and its map are saved, and which copy was there at first.
type Pair { out: Destination, map: Destination, old_copy: Version? }

// Fails unless both can be saved without harm to an input or to each other.
fn Pair.new(out_path: Path, map_path: Path, inputs: [read Input]) -> Pair {
  (out, map) = (Destination(out_path), Destination(map_path))

  // If a folder moved between those two steps, they could belong to different collections.
  if out.has_moved() { fail io.error(out_path, :changed) }
  out.spare(inputs)
  map.spare(inputs)
  if out.is_same_file(map) { fail MapIsCopy {} }
  Pair { old_copy: out.version(), out, map }
}

// If just the map's folder has moved, another run can save by the same names out of turn. Its map
// would be left with this run's copy.
fn Pair.refuse_if_overtaken(self) {
  if @out.version() != @old_copy and @map.has_moved() and not @out.has_moved() {
    fail io.error(@out.path, :changed)
  }
}

// Where a path is saved, once any link has been followed. The file needn't exist. Every step goes
// through the open folder, since the path may come to lead to another.
type Destination { path: Path, folder: system.OpenFile, name: system.FileName, is_in_dev: Bool }

fn Destination.new(path: Path) -> Destination {
  target = match Disk.save_target(path) {
    :same => copy path
    :other(linked) => system.any_path(linked)
  }

  // Only a folder can be opened by such a path, but its `name` would be that of a file.
  if target.display().ends_with("/") { fail io.error(path, :invalid) }

  folder = match Disk.open_to_change(:path(target)) {
    :ok(opened) => opened
    :failed(reason) => fail io.error(path, reason)
  }

  name = target.name() else fail io.error(path, :invalid)
  destination = Destination { path, folder, name, is_in_dev: target.display().starts_with("/dev/") }

  // A path that has .. in it may lead out of /dev again.
  if destination.is_in_dev and not target.display().contains("/../") and destination.is_device() {
    fail error_with_note(target, "it's a pipe or a device", :invalid)
  }

  destination
}

// In /dev, the standard streams are links.
fn Destination.is_device(self) -> Bool {
  kind = @file()?.kind else return false
  kind is :char_device | :block_device
    or (kind is :link and ["stdin", "stdout", "stderr"].any(name => name.bytes == @name.bytes))
}

// A refusal to save in /dev says why, in the words that the library uses.
fn error_with_note(path: Path, note: Str, reason: system.FsError) -> io.Error {
  io.Error { path: "{path.display()} ({note})", reason }
}

// Whatever has the name now.
fn Destination.file(self) -> unix.Metadata? { @entry(@name.bytes) }

fn Destination.entry(self, name: [u8]) -> unix.Metadata? {
  match FileInfo.stat(@folder.entry(name), false) {
    :ok(found) => found
    :failed(:missing) => none
    :failed(reason) => fail io.error(@path, reason)
  }
}

// A draft is named .STEM.TAG.saving~, whose stem is the name that's being saved. The library cuts a
// stem short at about 220 bytes, but doesn't promise where. So only this many are compared, which
// is well short of that.
const compared_stem_size = 100

// Returns this destination's own draft that has the same tag as the named one, if there is one.
fn Destination.draft_like(self, name: [u8]) -> unix.Metadata? {
  stem = name[1..].cut_last('.').0.cut_last('.').0
  own_start = @name.bytes.first_items(compared_stem_size)

  // A disk may ignore case.
  if not stem.first_items(compared_stem_size).equals_no_case_ascii(own_start) { return none }

  // The folder is open for no other tags, so it denies them.
  own_name = concat([".", @name.bytes.first_items(stem.size), name[1 + stem.size..]])
  @entry(own_name) catch io.Error { reason: :denied, .. } { none }
}

// Fails if saving here would harm an input. Making a draft removes one that a killed run left.
fn Destination.spare(self, inputs: [read Input]) {
  for source in inputs {
    metadata = metadata_of(source.file)
    if @file() is some(old_file) and old_file.is_same_file(metadata) { fail OutputIsInput {} }

    name = source.real_name() else continue
    if not file_trees.is_unfinished(name) { continue }
    if @draft_like(name) is some(draft) and draft.is_same_file(metadata) {
      fail InputIsDraft { name: system.decode_file_name(name) }
    }
  }
}

data Version { inode: Int, modified: system.FileTime }

// This changes when a file is saved here.
fn Destination.version(self) -> Version? {
  @file().map(file => Version { inode: file.inode, modified: file.modified })
}

fn Destination.has_same_name(self, other: Destination) -> Bool {
  @name == other.name and metadata_of(@folder).is_same_file(metadata_of(other.folder))
}

fn Destination.is_same_file(self, other: Destination) -> Bool {
  @has_same_name(other)
    or @file() is some(ours) and other.file() is some(theirs) and ours.is_same_file(theirs)
}

// Whether the path has stopped leading here.
fn Destination.has_moved(self) -> Bool {
  now = Destination(@path) catch io.Error { reason: :missing | :not_folder | :denied, .. } {
    return true
  }

  not @has_same_name(now)
}

fn Destination.draft_error(self, reason: system.FsError) -> io.Error {
  if @is_in_dev and @file()?.kind is some(:link) {
    return error_with_note(@path, "it's a link that this program can't follow", reason)
  }

  io.error(@path, reason)
}

fn Destination.draft(self, new_mode: Int) -> io.File {
  match Disk.draft(@folder, @name.bytes, :writable, new_mode) {
    :ok(handle) => io.File.of(handle, @path.display())
    :failed(reason) => fail @draft_error(reason)
  }
}

// Waits until no other run has a draft for this destination.
fn Destination.draft_in_turn(self, new_mode: Int) -> io.File {
  var has_waited = false
  loop {
    match Disk.draft_in_turn(@folder, @name.bytes, :writable, new_mode) {
      :ok(handle) => return io.File.of(handle, @path.display())
      :failed(:busy) => {}
      :failed(reason) => fail @draft_error(reason)
    }

    if not has_waited {
      Log.line("collector: waiting for another run that's saving {@path}")
    }

    has_waited = true
    if tasks.sleep(50ms) is not :woke { fail io.error(@path, :canceled) }
  }
}

// Takes from the draft, durably, any permission that the file it will replace lacks.
fn Destination.narrow(self, draft: io.File) {
  replaced = @file() else return
  mode = metadata_of(draft).mode
  if mode & replaced.mode == mode { return }

  file_details.set_metadata(draft, mode: mode & replaced.mode)
  draft.sync()
}

// Removes any file that has the name, durably.
fn Destination.clear(self) {
  claim if succeeds { Destination.sync_names returned _ }
  claim before Destination.sync_names(_) {
    FileControl.remove_in returned :done or FileControl.remove_in returned :failed(:missing)
  }

  match FileControl.remove_in(@folder, @name.bytes) {
    :done | :failed(:missing) => @sync_names()
    :failed(reason) => fail io.error(@path, reason)
  }
}

// Gives the draft its name, durably.
fn Destination.publish(self, draft: io.File) {
  match Disk.publish(draft.handle, false, false) {
    :done => @sync_names()
    :failed(reason) => fail draft.error(reason)
    else => fail draft.error(:busy)
  }
}

// Like `io.sync_parent`, this does nothing if the disk or this user can't sync the folder.
fn Destination.sync_names(self) {
  match Disk.sync(@folder, true) {
    :done | :failed(:invalid | :unsupported) => {}
    :failed(reason) => fail io.error(@path, reason)
  }
}

fn discard_on_failure<E>(draft: io.File, work: fn() fails E) {
  work() catch e {
    _ = Disk.unlink(draft.handle)
    fail e
  }
}
