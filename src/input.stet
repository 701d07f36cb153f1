// Opens the files that a command reads, and guards them. No answer comes from a mix of two versions
// of one, and nothing is printed to one. A save is given the inputs too, so that it can spare them.
import io
import system

pub type Input { pub readonly file: io.File }

pub fn open(path: Path) -> Input { Input { file: io.open(path) } }

// The file's own name, once links are followed. A pipe has none, and nor has a removed file.
pub fn Input.real_name(self) -> List<u8>? {
  if @file.stat().kind is not :file { return none }

  real_path = match FileInfo.real_path_of(@file.handle) {
    :ok(found) => found
    :failed(:missing) => return none
    :failed(:unsupported) => io.real_path(system.any_path(@file.name))
    :failed(reason) => fail @file.error(reason)
  }

  name = try system.any_path(real_path).name()
  copy name.bytes
}

data Version { size: Int, modified: system.FileTime }

// It's none for a pipe, which can't be read twice.
fn Input.version(self) -> Version? {
  stat = @file.stat()
  if stat.kind is :file { Version { size: stat.size, modified: stat.modified } } else { none }
}

fn refuse_changes(inputs: [read Input], versions: [Version?]) {
  for i, source in inputs {
    if source.version() != versions[i] { fail source.file.error(:changed) }
  }
}

// Calls `use`, and fails if an input has changed by the time it ends. A change is reported in place
// of any failure of `use`, which it may have caused. `use` gets a function that makes the same
// check, so that it can refuse a change before it prints anything.
pub fn watch<R: Owned, E>(
  inputs: [read Input],
  use: fn(fn() fails io.Error) -> R fails E | io.Error,
) -> R {
  versions = inputs.map(source => source.version())
  result = use(() => refuse_changes(inputs, versions)) catch e {
    refuse_changes(inputs, versions)
    fail e
  }

  refuse_changes(inputs, versions)
  result
}

pub data PrintsToOwnFile {}

PrintsToOwnFile is Shown {
  fn text(self) -> LogLine { "standard output is a file that this command reads or saves" }
}

// Fails if standard output is a regular file that one of these paths leads to.
pub fn refuse_printing_to(paths: [Path]) {
  if paths.is_empty() { return }

  // Output may be redirected to a place that this run can't reach, and so can't have named.
  found = io.stat("/dev/stdout") catch io.Error { reason: :denied, .. } { none }
  printed_to = found else return
  if printed_to.kind is not :file { return }

  for path in paths {
    if io.stat(path) is some(own) and own.is_same_file(printed_to) { fail PrintsToOwnFile {} }
  }
}
