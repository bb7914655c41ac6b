import cli
import error
import file_details
import io
import sockets { Signals }
import system
import ./capture
import ./launches as change { Launches }
import ./evidence { Repeats }
import ./fix_search { FixFinding }
import ./investigation { Job }
import ./launch { Launch, Setting }
import ./narrow_search { NarrowFinding, Plan }
import ./report
import ./script { Reproduction, Script }
import ./secrets { Secrets, min_search_bytes }
import ./summary { Captures }
import ./wrapper { Wrapper }

// Finds the differences between two launches of a command that make it fail.
type Command =
  | diff(working: cli.File, failing: cli.File, DiffOptions)  // list how two captures differ
  // find the differences that break a command
  | narrow(working: cli.File, failing: cli.File, command: Words, NarrowOptions)
  // find the changes that make a command work
  | fix(working: cli.File, failing: cli.File, command: Words, FixOptions)

type Words = List<Text> where it.size > 0

data DiffOptions {
  secret: List<Text>,              // also hide this variable's value
  secret_text: List<cli.AnyText>,  // also hide this text
}

data NarrowOptions {
  sample: cli.File,                // each trial runs in a fresh copy of this folder
  script: cli.File?,               // write the reproduction here, and not to reproduce.sh
  deadline: Duration = 60s,        // how long one trial may take
  repeats: Repeats = 5,            // how often to run each trial that the answer rests on
  sought: Text?,                   // know the failure by this text, and ignore its other output
  hold: List<Text>,                // keep this difference as it is in the working launch
  secret: List<Text>,              // also hide this variable's value
  secret_text: List<cli.AnyText>,  // also hide this text
  scratch: cli.File?,              // make the copies here, and not in /tmp
} where deadline > 0s, "--deadline has to be above zero"

data FixOptions {
  sample: cli.File,                // each trial runs in a fresh copy of this folder
  script: cli.File?,               // write the script here, and not to fix.sh
  deadline: Duration = 60s,        // how long one trial may take
  repeats: Repeats = 5,            // how often to run each trial that the answer rests on
  secret: List<Text>,              // also hide this variable's value
  secret_text: List<cli.AnyText>,  // also hide this text
  scratch: cli.File?,              // make the copies here, and not in /tmp
} where deadline > 0s, "--deadline has to be above zero"

Command is cli.Cli

DiffOptions is cli.Cli {
  secret as "--secret NAME", secret_text as "--secret-text TEXT"
}

NarrowOptions is cli.Cli {
  sample as "--sample FOLDER",
  repeats as "--repeats N",
  sought as "--match TEXT",
  hold as "--hold NAME",
  secret as "--secret NAME",
  secret_text as "--secret-text TEXT",
  scratch as "--scratch FOLDER"
}

FixOptions is cli.Cli {
  sample as "--sample FOLDER",
  repeats as "--repeats N",
  secret as "--secret NAME",
  secret_text as "--secret-text TEXT",
  scratch as "--scratch FOLDER"
}

const nothing_to_try = "The launches have no differences to try.\n"

// Exit code 2 is for a wrong command line, or any trouble of this program's own.
table narrow_exit_code(finding: NarrowFinding) -> u8 {
  :explained(_) => 0
  :working_launch_fails(_) or :failing_launch_works or :sought_text_missing(_) => 1
  :flaky(_, _)  => 3
}

table fix_exit_code(found: FixFinding) -> u8 {
  :fixed(_)    => 0
  :working_launch_fails(_) or :failing_launch_works(_) => 1
  :flaky(_, _) => 3
}

fn load(file: Path) -> Launch {
  contents = io.read(file)
  capture.parse(contents) catch e { fail error.other("{file}: {e}") }
}

spec fn knows_secrets(both: Captures, named: [Text], texts: [cli.AnyText]) -> Bool {
  both.secrets.knows_all(both.launches.working, named)
    and both.secrets.knows_all(both.launches.failing, named)
    and every secret in texts { both.secrets.looks_for(secret.text()) }
}

fn load_both(
  working_file: Path,
  failing_file: Path,
  secret_names: [Text],
  secret_texts: [cli.AnyText],
  command: [Text] = [],
) -> Captures {
  claim if succeeds { knows_secrets(result, secret_names, secret_texts) }

  // Nothing that the user asked to hide is passed over.
  claim if succeeds {
    (every name in secret_names { result.secrets.names.has(name) })
      and every secret in secret_texts { result.secrets.texts.has(secret.text().trim()) }
  }

  told = secret_texts.map(secret => secret.text())
  if told.any(text => text.trim().size < min_search_bytes) {
    fail error.other("--secret-text needs four bytes or more, once it's trimmed")
  }

  working = load(working_file)
  failing = load(failing_file)
  for name in secret_names {
    if not working.variables.has(name) and not failing.variables.has(name) {
      fail error.other("--secret: neither capture has a variable named {name}")
    }
  }

  secrets = Secrets([working, failing], secret_names, command, told)
  Captures { launches: Launches { working, failing }, secrets }
}

fn job_of(both: Captures, command: [Text], options: NarrowOptions) -> Job {
  claim if succeeds {
    captured = both.launches
    every setting: Setting {
      failing = if options.hold.has(setting.name()) { captured.working } else { captured.failing }
      setting == :variable("PWD")
        or (result.launches.working.agrees_with(captured.working, setting)
          and result.launches.failing.agrees_with(failing, setting))
    }
  }

  claim if succeeds {
    result.command == command
      and result.deadline == options.deadline
      and result.repeats == options.repeats
      and result.sought == options.sought
  }

  Job {
    launches: both.launches.holding(options.hold).as_tried(),
    command,
    deadline: options.deadline,
    repeats: options.repeats,
    sought: options.sought,
    sample: options.sample.path(),
    scratch: options.scratch?.path(),
  }
}

spec fn reproduces(reproduction: Reproduction, job: Job, finding: NarrowFinding) -> Bool {
  finding is :explained(found)
    and reproduction.blamed == found.blame.settings
    and reproduction.command == job.command
    and reproduction.deadline == job.deadline
    and reproduction.ending == found.original.run.ending
    and job.launches.is_mixed_as(reproduction.under, reproduction.blamed)
}

fn narrow(both: Captures, command: [Text], options: NarrowOptions) -> u8 {
  // There's one search, and the report is of what it found.
  claim Job.find_blame.calls.size <= 1
  claim before Job.find_blame(job) {
    last job_of(captures, words, chosen) returned made
      and identical(made, job)
      and identical(captures, both)
      and words == command
      and identical(chosen, options)
  }

  claim if succeeds {
    after Job.find_blame(_) returned _ { print_narrow_report returned _ }
  }

  claim before print_narrow_report(captures, plan, finding) {
    identical(captures, both)
      and any Job.find_blame(job) returned found {
        identical(found, finding) and identical(plan, job.plan())
      }
  }

  // The script is of the working launch with just the blamed differences.
  claim before Reproduction.script(reproduction, secrets) {
    identical(secrets, both.secrets)
      and any Job.find_blame(job) returned finding { reproduces(reproduction, job, finding) }
  }

  claim before save_script(_, written, secrets, _) {
    identical(secrets, both.secrets) and last Reproduction.script returned made and made == written
  }

  // Each file that's replaced or removed was first found to be this program's, or missing.
  claim before save_script(file, _, _, _) {
    check_script_file(file) returned _ and check_script_file(secrets_file(file)) returned _
  }

  claim if succeeds { (result == 0) == (save_script returned _) }

  // Once the differences are found, nothing that fails keeps it from saving the script.
  claim after Job.find_blame(_) returned :explained(_) { save_script called }

  job = job_of(both, command, options)
  plan = job.plan()
  if plan.differences.is_empty() {
    io.write_stdout(nothing_to_try)
    return 1
  }

  script_file: Path = options.script?.path() else "reproduce.sh"
  check_script_file(script_file)
  check_script_file(secrets_file(script_file))
  real_sample = io.real_path(job.sample)
  real_scratch: Text? = job.scratch.map(folder => io.real_path(folder))
  finding = job.find_blame()

  // The script is saved even if nobody is left to read the report.
  var print_failure: io.Error? = none
  print_narrow_report(both, plan, finding) catch e { print_failure = e }
  if finding is :explained(found) {
    reproduction = Reproduction {
      under: job.launches.mixed(found.blame.settings),
      blamed: found.blame.settings,
      command,
      sample: real_sample,
      scratch: real_scratch,
      ending: found.original.run.ending,
      deadline: options.deadline,
    }

    advice = "To reproduce it, run the script"
    save_script(script_file, reproduction.script(both.secrets), both.secrets, advice)
  }

  if print_failure is some(e) { fail e }
  narrow_exit_code(finding)
}

fn print_narrow_report(both: Captures, plan: Plan, finding: NarrowFinding) {
  claim if succeeds {
    io.printed() == report.finding(both.narrow_summary(plan, finding))
  }

  io.write_stdout(report.finding(both.narrow_summary(plan, finding)))
}

fn fix(both: Captures, command: [Text], options: FixOptions) -> u8 {
  // There's one search, of the two captures, and the report is of what it found.
  claim Job.find_fix.calls.size <= 1
  claim before Job.find_fix(job, secrets) {
    identical(job.launches, both.launches.as_tried())
      and job.command == command
      and job.deadline == options.deadline
      and job.repeats == options.repeats
      and identical(secrets, both.secrets)
  }

  claim if succeeds {
    after Job.find_fix(_, _) returned _ { print_fix_report returned _ }
  }

  claim before print_fix_report(captures, reported) {
    identical(captures, both)
      and any Job.find_fix(_, _) returned found { identical(found, reported) }
  }

  // The script is of just the changes that were found.
  claim before Wrapper.script(wrapper, secrets) {
    identical(secrets, both.secrets)
      and any Job.find_fix(job, _) returned :fixed(offered) {
        identical(wrapper.launches, job.launches) and identical(wrapper.changes, offered.changes)
      }
  }

  claim before save_script(_, written, secrets, _) {
    identical(secrets, both.secrets) and last Wrapper.script returned made and made == written
  }

  // Each file that's replaced or removed was first found to be this program's, or missing.
  claim before save_script(file, _, _, _) {
    check_script_file(file) returned _ and check_script_file(secrets_file(file)) returned _
  }

  claim if succeeds { (result == 0) == (save_script returned _) }

  // Once a fix is found, nothing that fails keeps it from saving the script.
  claim after Job.find_fix(_, _) returned :fixed(_) { save_script called }

  job = Job {
    launches: both.launches.as_tried(),
    command,
    deadline: options.deadline,
    repeats: options.repeats,
    sought: none,
    sample: options.sample.path(),
    scratch: options.scratch?.path(),
  }

  if job.launches.working == job.launches.failing {
    io.write_stdout(nothing_to_try)
    return 1
  }

  script_file: Path = options.script?.path() else "fix.sh"
  check_script_file(script_file)
  check_script_file(secrets_file(script_file))
  found = job.find_fix(both.secrets)

  // The script is saved even if nobody is left to read the report.
  var print_failure: io.Error? = none
  print_fix_report(both, found) catch e { print_failure = e }
  if found is :fixed(offered) {
    written = Wrapper { launches: job.launches, changes: offered.changes }.script(both.secrets)
    advice = "To apply it, start the command through the script"
    save_script(script_file, written, both.secrets, advice)
  }

  if print_failure is some(e) { fail e }
  fix_exit_code(found)
}

fn print_fix_report(both: Captures, found: FixFinding) {
  claim if succeeds { io.printed() == report.finding(both.fix_summary(found)) }

  io.write_stdout(report.finding(both.fix_summary(found)))
}

type Abandoned {}

// This comes before the search, which may be long.
fn check_script_file(file: Path) {
  may_replace = script.is_own(io.read(file)) catch io.Error { reason: :missing, .. } { true }
  if not may_replace {
    fail error.other("{file} isn't a script of this program's, so name another with --script")
  }

  // An update that's abandoned changes nothing, but it can't begin unless a save could.
  io.update_private(file, _ => fail Abandoned {}) catch Abandoned(_) {}
}

// `advice` is printed in front of the script's name.
fn save_script(file: Path, written: Script, secrets: Secrets, advice: Str) {
  // The secret values go only in the second file.
  claim never uses files except [io.save_private, io.remove, make_executable]
  claim before io.save_private(path, contents) {
    (path == file and contents == system.raw_name_bytes(written.text))
      or (path == secrets_file(file) and contents == system.raw_name_bytes(written.secrets))
  }

  claim before io.remove(path, _) { path == secrets_file(file) }
  claim before io.write_stdout(_) { io.save_private(file) returned _ }

  if written.secrets.is_empty() {
    io.remove(secrets_file(file))
  } else {
    io.save_private(secrets_file(file), system.raw_name_bytes(written.secrets))
  }

  io.save_private(file, system.raw_name_bytes(written.text))
  make_executable(file)
  shown = secrets.mask("{file.display()}").text()
  io.write_stdout("\n{advice} {shown}\n")
  if not written.secrets.is_empty() {
    io.write_stdout("It reads secret values from {shown}.secrets, so keep that private.\n")
  }
}

// This follows a link, as a save does and chmod doesn't.
fn make_executable(file: Path) {
  claim never uses files except [io.open_to_write, file_details.set_metadata]

  file_details.set_metadata(io.open_to_write(file, create: false), mode: 0o700)
}

fn secrets_file(script_file: Path) -> Path { "{script_file}.secrets" }

// Lets a signal stop the trial that's running and remove the copies, before it ends the program.
fn interruptibly<E>(work: fn() -> u8 fails E) -> u8 {
  (code, received) = sockets.until_signal([:int, :term, :hup], 10s, work)
  if received is some(signal) { Signals.exit_with_signal(signal) }
  code
}

fn run(command: Command) -> u8 {
  claim before narrow(both, _, options) { knows_secrets(both, options.secret, options.secret_text) }
  claim before fix(both, _, options) { knows_secrets(both, options.secret, options.secret_text) }

  match command {
    :diff(working, failing, options) => {
      both = load_both(working.path(), failing.path(), options.secret, options.secret_text)
      settings = both.launches.differences()
      io.write_stdout(report.differences(settings.map(setting => both.difference(setting))))
      0
    }
    :narrow(working, failing, words, options) => {
      both = load_both(working.path(), failing.path(), options.secret, options.secret_text, words)
      interruptibly(() => narrow(both, words, options))
    }
    :fix(working, failing, words, options) => {
      both = load_both(working.path(), failing.path(), options.secret, options.secret_text, words)
      interruptibly(() => fix(both, words, options))
    }
  }
}

fn main() -> u8 {
  command = cli.read<Command>("why-it-fails") catch e { return cli.report(e) }
  run(command) catch e { io.report(2, "why-it-fails: {e}") }
}
