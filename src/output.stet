// Saves the copy as `io.save` would, but lets its parts be written in any order.
import file_changes
import io
import system

// Passes `fill` an empty file, which replaces `path` once it's complete and durable.
pub fn save<E>(path: Path, fill: fn(io.File) fails E | io.Error) {
  target = match Disk.save_target(path) {
    :same => copy path
    :other(linked) => system.any_path(linked)
  }

  :ok(folder) = Disk.open_to_change(:path(target)) else refuse(path)
  name = target.name() else refuse(path)
  :ok(handle) = Disk.draft(folder, name.bytes, :writable, none) else refuse(path)
  draft = io.File.of(handle, path.display())
  {
    fill(draft)
    draft.sync()
  } catch e {
    _ = Disk.unlink(draft.handle)
    fail e
  }

  match Disk.publish(draft.handle, false, false) {
    :done => io.sync_parent(target)
    :failed(reason) => fail draft.error(reason)
    else => fail draft.error(:busy)
  }
}

// Fails with the reason that the library gives for not saving here.
fn refuse(path: Path) -> never {
  file_changes.save_by_writer(path, (edit _writer) => fail io.error(path, :busy))
  panic("a save whose contents failed has failed")
}
