import cli
import error
import io
import ./capture
import ./launch { Launch }
import ./recorder
import ./report { Report }
import ./secrets { Secrets }

// Finds the differences between two launches of a command that make it fail.
type Command =
  | record(file: cli.File, Record)                    // capture this launch, or a running process's
  | diff(working: cli.File, failing: cli.File, Diff)  // list how two captures differ

data Record {
  pid: recorder.Pid?,  // read this process of yours from /proc
}

data Diff {
  secret: List<Text>,  // also hide this variable's value
}

Command is cli.Cli
Record is cli.Cli { pid as "--pid PID" }
Diff is cli.Cli { secret as "--secret NAME" }

fn load(file: Path) -> Launch {
  contents = io.read(file)
  capture.parse(contents) catch e { fail error.other("{file}: {e}") }
}

fn load_both(working_file: Path, failing_file: Path, secret_names: [Text]) -> Report {
  working = load(working_file)
  failing = load(failing_file)
  Report { working, failing, secrets: Secrets([working, failing], secret_names) }
}

fn run(command: Command) -> u8 {
  match command {
    :record(file, options) => {
      match options.pid {
        some(pid) => recorder.record_process(pid, file.path())
        none => recorder.record_self(file.path())
      }

      0
    }
    :diff(working, failing, options) => {
      both = load_both(working.path(), failing.path(), options.secret)
      io.write_stdout(both.differences(launch.differences(both.working, both.failing)))
      0
    }
  }
}

fn main() -> u8 {
  command = cli.read<Command>("why-it-fails") catch e { return cli.report(e) }
  run(command) catch e { io.report(2, "why-it-fails: {e}") }
}
