// Opens the files that a command reads, so that no answer comes from a mix of two versions of one.
import io

// Passes `use` the open file, and watches it meanwhile.
pub fn with_file<E>(path: Path, use: fn(io.File) fails E | io.Error) {
  file = io.open(path)
  watch(file, () => use(file))
}

// The same, but also passes a function that fails if the file has changed so far. So a change can
// be refused before anything is printed.
pub fn with_checked_file<E>(path: Path, use: fn(io.File, fn() fails io.Error) fails E | io.Error) {
  file = io.open(path)
  opened = file.stat()
  watch(file, () => use(file, () => {
    if opened.kind is :file and file.stat() != opened { fail file.error(:changed) }
  }))
}

// Calls `use`, and fails if the file has changed by the time it ends. A change is reported in place
// of any failure of `use`, which it may have caused. A pipe has only one version.
pub fn watch<E>(file: io.File, use: fn() fails E | io.Error) {
  if file.stat().kind is not :file { return use() }

  failure = file.fail_if_changed(() => {
    use() catch e { return some(e) }
    none
  })

  if take failure is some(e) { fail e }
}
