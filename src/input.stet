// Opens the files that a command reads, so that no answer comes from a mix of two versions of one.
import io

// Passes `use` the open file, and fails if that has changed by the time it ends. A change is
// reported in place of any failure of `use`, which it may have caused. A pipe has only one version.
pub fn with_file<E>(path: Path, use: fn(io.File) fails E | io.Error) {
  file = io.open(path)
  if file.stat().kind is not :file { return use(file) }

  failure = file.fail_if_changed(() => {
    use(file) catch e { return some(e) }
    none
  })

  if take failure is some(e) { fail e }
}
