import cli
import error
import file_details
import io
import sockets { Signals }
import system
import ./capture
import ./evidence { Repeats }
import ./investigation { Job }
import ./launch { Launch }
import ./report
import ./script { Reproduction, Script }
import ./search
import ./secrets { Secrets }
import ./summary { Captures }

// Finds the differences between two launches of a command that make it fail.
type Command =
  | diff(working: cli.File, failing: cli.File, Diff)  // list how two captures differ
  // find the differences that break a command
  | narrow(working: cli.File, failing: cli.File, command: Words, Narrow)

type Words = List<Text> where it.size > 0

data Diff {
  secret: List<Text>,  // also hide this variable's value
}

data Narrow {
  sample: cli.File,          // each trial runs in a fresh copy of this folder
  script: cli.File?,         // write the reproduction here, and not to reproduce.sh
  deadline: Duration = 60s,  // how long one trial may take
  repeats: Repeats = 5,      // how often to run each trial that the answer rests on
  sought: Text?,             // know the failure by this text, and ignore its other output
  hold: List<Text>,          // keep this difference as it is in the working launch
  secret: List<Text>,        // also hide this variable's value
  scratch: cli.File?,        // make the copies here, and not in /tmp
} where deadline > 0s, "--deadline has to be above zero"

Command is cli.Cli
Diff is cli.Cli { secret as "--secret NAME" }

Narrow is cli.Cli {
  sample as "--sample FOLDER",
  repeats as "--repeats N",
  sought as "--match TEXT",
  hold as "--hold NAME",
  secret as "--secret NAME",
  scratch as "--scratch FOLDER"
}

// Exit code 2 is for a wrong command line, or any trouble of this program's own.
table exit_code(finding: search.Finding) -> u8 {
  :explained(_) => 0
  :working_launch_fails(_) or :failing_launch_works or :sought_text_missing(_) => 1
  :flaky(_, _)  => 3
}

fn load(file: Path) -> Launch {
  contents = io.read(file)
  capture.parse(contents) catch e { fail error.other("{file}: {e}") }
}

fn load_both(
  working_file: Path,
  failing_file: Path,
  secret_names: [Text],
  command: [Text] = [],
) -> Captures {
  working = load(working_file)
  failing = load(failing_file)
  Captures { working, failing, secrets: Secrets([working, failing], secret_names, command) }
}

fn narrow(both: Captures, command: [Text], options: Narrow) -> u8 {
  job = Job {
    // Every trial has the same folder, so which one a capture was made in is no difference.
    working: both.working.in_folder("."),
    failing: investigation.hold(both.working, both.failing, options.hold).in_folder("."),
    command,
    deadline: options.deadline,
    repeats: options.repeats,
    sought: options.sought,
  }

  plan = job.plan()
  if plan.differences.is_empty() {
    io.write_stdout("The launches have no differences to try.\n")
    return 1
  }

  script_file: Path = options.script?.path() else "reproduce.sh"
  check_script_file(script_file)
  scratch: Path = options.scratch?.path() else "/tmp"
  finding = job.investigate(options.sample.path(), scratch)
  io.write_stdout(report.finding(both.summary(plan, finding)))
  if finding is :explained(found) {
    reproduction = Reproduction {
      under: launch.mix(job.working, job.failing, found.blame.settings),
      blamed: found.blame.settings,
      command,
      sample: io.real_path(options.sample.path()),
      ending: found.original.run.ending,
      deadline: options.deadline,
    }

    save_script(script_file, reproduction.script(both.secrets), both.secrets)
  }

  exit_code(finding)
}

// This comes before the search, which may be long.
fn check_script_file(file: Path) {
  contents = io.read(file) catch io.Error { reason: :missing, .. } { return }
  if not contents.starts_with(script.header) {
    fail error.other("{file} isn't a script of this program's, so name another with --script")
  }
}

fn save_script(file: Path, written: Script, secrets: Secrets) {
  secrets_file: Path = "{file}.secrets"
  if written.secrets.is_empty() {
    io.remove(secrets_file)
  } else {
    io.save_private(secrets_file, system.raw_name_bytes(written.secrets))
  }

  io.save_private(file, system.raw_name_bytes(written.text))
  file_details.chmod(file, 0o700)
  shown = secrets.mask("{file.display()}").text()
  io.write_stdout("\nTo reproduce it, run the script {shown}\n")
  if not written.secrets.is_empty() {
    io.write_stdout("It reads secret values from {shown}.secrets, so keep that private.\n")
  }
}

// Lets a signal stop the trial that's running and remove the copies, before it ends the program.
fn interruptibly<E>(work: fn() -> u8 fails E) -> u8 {
  (code, received) = sockets.until_signal([:int, :term, :hup], 10s, work)
  if received is some(signal) { Signals.exit_with_signal(signal) }
  code
}

fn run(command: Command) -> u8 {
  match command {
    :diff(working, failing, options) => {
      both = load_both(working.path(), failing.path(), options.secret)
      settings = launch.differences(both.working, both.failing)
      io.write_stdout(report.differences(settings.map(setting => both.difference(setting))))
      0
    }
    :narrow(working, failing, words, options) => {
      both = load_both(working.path(), failing.path(), options.secret, words)
      interruptibly(() => narrow(both, words, options))
    }
  }
}

fn main() -> u8 {
  command = cli.read<Command>("why-it-fails") catch e { return cli.report(e) }
  run(command) catch e { io.report(2, "why-it-fails: {e}") }
}
