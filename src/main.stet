import cli
import error
import io
import ./capture
import ./launch { Launch }
import ./report { Report }
import ./secrets { Secrets }

// Finds the differences between two launches of a command that make it fail.
type Command =
  | diff(working: cli.File, failing: cli.File, Diff)  // list how two captures differ

data Diff {
  secret: List<Text>,  // also hide this variable's value
}

Command is cli.Cli
Diff is cli.Cli { secret as "--secret NAME" }

fn load(file: Path) -> Launch {
  contents = io.read(file)
  capture.parse(contents) catch e { fail error.other("{file}: {e}") }
}

fn load_both(working_file: Path, failing_file: Path, secret_names: [Text]) -> Report {
  working = load(working_file)
  failing = load(failing_file)
  Report { working, failing, secrets: Secrets([working, failing], secret_names) }
}

fn run(command: Command) -> u8 {
  match command {
    :diff(working, failing, options) => {
      both = load_both(working.path(), failing.path(), options.secret)
      io.write_stdout(both.differences(launch.differences(both.working, both.failing)))
      0
    }
  }
}

fn main() -> u8 {
  command = cli.read<Command>("why-it-fails") catch e { return cli.report(e) }
  run(command) catch e { io.report(2, "why-it-fails: {e}") }
}
