// The command line, and the exit codes.
import cli
import cores
import io
import settings
import ./budget
import ./collector
import ./input
import ./job { Job }
import ./listing
import ./translator

// Removes the records that nothing leads to from an object file that's too large for memory.
type Command =
  | collect(objects: cli.File, roots: cli.File, out: cli.File, Options)  // copy what's in use
  | translate(map: cli.File, ids: cli.File, TranslateOptions)  // print the new id for each old one
  | pack(listing: cli.File, out: cli.File)  // make an object file from a text listing
  | dump(objects: cli.File)  // print an object file as a text listing
  | roots(objects: cli.File)  // print the roots that an object file holds

data Options {
  memory: Memory = default_memory,  // the allowance for working buffers
  scratch: cli.File?,               // the folder for scratch files, in place of $TMPDIR
  seek_cost: u32 = 32,              // how many blocks could be read in the time of one seek
  rounds: Bool,                     // print each round's estimates and plan
  allow_empty: Bool,                // save the copy even if no record would be kept
  keep_missing: Bool,               // keep a missing record's id, unless the copy reuses it
  map: cli.File?,                   // also save each record's old and new id, for `translate`
}

data TranslateOptions {
  memory: Memory = default_memory,  // the allowance for working buffers
  scratch: cli.File?,               // the folder for scratch files, in place of $TMPDIR
}

Command is cli.Cli
TranslateOptions is cli.Cli { memory as "-m --memory SIZE", scratch as "--scratch DIR" }

Options is cli.Cli {
  memory as "-m --memory SIZE", scratch as "--scratch DIR", map as "--map MAP"
}

type Memory { bytes: budget.Allowance }

const default_memory = Memory { bytes: 64 << 20 }

Memory is Shown {
  fn text(self) -> Text { "{@bytes}" }
}

Memory is FromText {
  misfit = "must be a size of at least 128K, such as 500K, 64M or 2G"

  fn read(text: Str) -> Memory? {
    bytes = try settings.SizeBase.binary.parse_size(text)
    Memory { bytes: try budget.Allowance.of(bytes) }
  }
}

const exit_missing_records: u8 = 1
const exit_failed: u8 = 2

// The files that what a command prints would damage, or be lost with.
fn files_at_risk(command: Command) -> List<Path> {
  match command {
    :collect(objects, roots, out, options) =>
      [objects.path(), roots.path(), out.path()] + [options.map].filter_map(map => map?.path())
    :translate(map, ids, _) => [map.path(), ids.path()]
    :dump(objects) | :roots(objects) => [objects.path()]
    :pack(_, _) => []
  }
}

fn scratch_folder(chosen: cli.File?) -> Path { chosen?.path() else io.temp_folder() }

fn collect(objects: Path, roots: Path, output: Path, options: Options) -> u8 {
  job = Job {
    objects,
    roots,
    output,
    map: options.map?.path(),
    scratch_folder: scratch_folder(options.scratch),
    allowance: options.memory.bytes,
    seek_cost: options.seek_cost,
    lists_rounds: options.rounds,
    allows_empty: options.allow_empty,
    keeps_missing: options.keep_missing,
    cores: cores.count(),
  }

  summary = collector.collect(job, io.write_stdout)

  // The report is the same with --keep-missing as without it, so this isn't part of it.
  if summary.lost_ids > 0 {
    io.print_error("missing references made 0, since the copy reuses their ids: {summary.lost_ids}")
  }

  // These depend on the allowance, so they're kept out of the report.
  traffic = summary.scratch_traffic
  io.print_error("scratch blocks: {traffic.blocks_read} read, {traffic.blocks_written} written")
  if summary.missing > 0 { exit_missing_records } else { 0 }
}

fn translate(map: Path, ids: Path, options: TranslateOptions) -> u8 {
  request = translator.Request {
    map,
    ids,
    scratch_folder: scratch_folder(options.scratch),
    allowance: options.memory.bytes,
  }

  missing = translator.translate(request, io.write_stdout, write_stderr)
  if missing > 0 { exit_missing_records } else { 0 }
}

// Unlike `io.print_error`, this takes part of a line, and fails if it's lost.
fn write_stderr(bytes: [u8]) {
  if Stderr.write(bytes) is :failed(reason) { fail io.Error { path: "standard error", reason } }
}

fn run(command: Command) -> u8 {
  input.refuse_printing_to(files_at_risk(command))
  match command {
    :collect(objects, roots, out, options) =>
      return collect(objects.path(), roots.path(), out.path(), options)
    :translate(map, ids, options) => return translate(map.path(), ids.path(), options)
    :pack(source, out) => listing.pack(source.path(), out.path())
    :dump(objects) => listing.dump(objects.path())
    :roots(objects) => listing.print_roots(objects.path())
  }

  0
}

fn main() -> u8 {
  command = cli.read<Command>("collector") catch e { return cli.report(e) }
  run(command) catch e { io.report(exit_failed, "collector: {e}") }
}
