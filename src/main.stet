// The command line, and the exit codes.
import cli
import io
import ./listing

// Removes the records that nothing leads to from an object file that's too large for memory.
type Command =
  | pack(listing: cli.File, out: cli.File)  // make an object file from a text listing
  | dump(objects: cli.File)                 // print an object file as a text listing
  | roots(objects: cli.File)                // print the roots that an object file holds

Command is cli.Cli

const exit_failed: u8 = 2

type OutputIsInput {}

OutputIsInput is Shown {
  fn text(self) -> LogLine { "the output would replace an input" }
}

fn refuse_overwrite(input: Path, output: Path) {
  if io.is_same_file(input, output) { fail OutputIsInput {} }
}

fn run(command: Command) -> u8 {
  match command {
    :pack(source, out) => {
      refuse_overwrite(source.path(), out.path())
      listing.pack(source.path(), out.path())
    }
    :dump(objects) => listing.dump(objects.path())
    :roots(objects) => listing.print_roots(objects.path())
  }

  0
}

fn main() -> u8 {
  command = cli.read<Command>("collector") catch e { return cli.report(e) }
  run(command) catch e { io.report(exit_failed, "collector: {e}") }
}
