import cli
import error
import io
import sockets { Signals }
import ./capture
import ./evidence { Repeats }
import ./fix_script { Wrapper }
import ./investigation { Job }
import ./launch { Launch, Setting }
import ./launches { Launches }
import ./narrow_script { Reproduction }
import ./narrow_search { NarrowFinding }
import ./report
import ./saving { save_script }
import ./script { Script }
import ./secrets { Secrets, min_search_bytes }
import ./summary { Captures, Summary }

// Finds the differences between two launches of a command that make it fail.
type Command =
  | diff(working: cli.File, failing: cli.File, DiffOptions)  // list how two captures differ
  // find the differences that break a command
  | narrow(working: cli.File, failing: cli.File, command: Words, NarrowOptions)
  // find the changes that make a command work
  | fix(working: cli.File, failing: cli.File, command: Words, FixOptions)

type Words = List<Text> where it.size > 0

data DiffOptions {
  secret: List<Text>,              // also hide this variable's value
  secret_text: List<cli.AnyText>,  // also hide this text
}

data NarrowOptions {
  sample: cli.File,                // each trial runs in a fresh copy of this folder
  script: cli.File?,               // write the reproduction here, and not to reproduce.sh
  deadline: Duration = 60s,        // how long one trial may take
  repeats: Repeats = 5,            // how often to run each trial that the answer rests on
  sought: Text?,                   // know the failure by this text, and ignore its other output
  hold: List<Text>,                // keep this difference as it is in the working launch
  secret: List<Text>,              // also hide this variable's value
  secret_text: List<cli.AnyText>,  // also hide this text
  scratch: cli.File?,              // make the copies here, and not in /tmp
} where deadline > 0s, "--deadline has to be above zero"

data FixOptions {
  sample: cli.File,                // each trial runs in a fresh copy of this folder
  script: cli.File?,               // write the script here, and not to fix.sh
  deadline: Duration = 60s,        // how long one trial may take
  repeats: Repeats = 5,            // how often to run each trial that the answer rests on
  secret: List<Text>,              // also hide this variable's value
  secret_text: List<cli.AnyText>,  // also hide this text
  scratch: cli.File?,              // make the copies here, and not in /tmp
} where deadline > 0s, "--deadline has to be above zero"

Command is cli.Cli

DiffOptions is cli.Cli {
  secret as "--secret NAME", secret_text as "--secret-text TEXT"
}

NarrowOptions is cli.Cli {
  sample as "--sample FOLDER",
  repeats as "--repeats N",
  sought as "--match TEXT",
  hold as "--hold NAME",
  secret as "--secret NAME",
  secret_text as "--secret-text TEXT",
  scratch as "--scratch FOLDER"
}

FixOptions is cli.Cli {
  sample as "--sample FOLDER",
  repeats as "--repeats N",
  secret as "--secret NAME",
  secret_text as "--secret-text TEXT",
  scratch as "--scratch FOLDER"
}

// Exit code 2 is for a wrong command line, or any trouble of this program's own.
table exit_code(summary: Summary) -> u8 {
  :explained(_) or :fixed(_) => 0
  :working_launch_fails(_) or :failing_launch_works(_) or :sought_text_missing(_) => 1
  :flaky(_, _)               => 3
}

fn load(file: Path) -> Launch {
  contents = io.read(file)
  capture.parse(contents) catch e { fail error.other("{file}: {e}") }
}

spec fn knows_secrets(both: Captures, named: [Text], texts: [cli.AnyText]) -> Bool {
  both.secrets.knows_all(both.launches.working, named)
    and both.secrets.knows_all(both.launches.failing, named)
    and every secret in texts { both.secrets.looks_for(secret.text()) }
}

fn load_both(
  working_file: Path,
  failing_file: Path,
  secret_names: [Text],
  secret_texts: [cli.AnyText],
  command: [Text] = [],
) -> Captures {
  claim if succeeds { knows_secrets(result, secret_names, secret_texts) }

  // Nothing that the user asked to hide is passed over.
  claim if succeeds {
    (every name in secret_names { result.secrets.names.has(name) })
      and every secret in secret_texts { result.secrets.texts.has(secret.text().trim()) }
  }

  told = secret_texts.map(secret => secret.text())
  if told.any(text => text.trim().size < min_search_bytes) {
    fail error.other("--secret-text needs four bytes or more, once it's trimmed")
  }

  working = load(working_file)
  failing = load(failing_file)
  for name in secret_names {
    if not working.variables.has(name) and not failing.variables.has(name) {
      fail error.other("--secret: neither capture has a variable named {name}")
    }
  }

  secrets = Secrets([working, failing], secret_names, command, told)
  Captures { launches: Launches { working, failing }, secrets }
}

fn narrow_job(both: Captures, command: [Text], options: NarrowOptions) -> Job {
  claim if succeeds {
    captured = both.launches
    every setting: Setting {
      failing = if options.hold.has(setting.name()) { captured.working } else { captured.failing }
      setting == :variable("PWD")
        or (result.launches.working.agrees_with(captured.working, setting)
          and result.launches.failing.agrees_with(failing, setting))
    }
  }

  claim if succeeds {
    result.command == command
      and result.deadline == options.deadline
      and result.repeats == options.repeats
      and result.sought == options.sought
  }

  Job {
    launches: both.launches.holding(options.hold).as_tried(),
    command,
    deadline: options.deadline,
    repeats: options.repeats,
    sought: options.sought,
    sample: options.sample.path(),
    scratch: options.scratch?.path(),
  }
}

spec fn reproduces(reproduction: Reproduction, job: Job, finding: NarrowFinding) -> Bool {
  finding is :explained(found)
    and reproduction.blamed == found.blame.settings
    and reproduction.command == job.command
    and reproduction.deadline == job.deadline
    and reproduction.ending == found.original.run.ending
    and job.launches.is_mixed_as(reproduction.under, reproduction.blamed)
}

fn narrow(both: Captures, command: [Text], options: NarrowOptions) -> u8 {
  // There's one search, and the report is of what it found.
  claim Job.find_blame.calls.size <= 1
  claim before Job.find_blame(job) {
    last narrow_job(captures, words, chosen) returned made
      and identical(made, job)
      and identical(captures, both)
      and words == command
      and identical(chosen, options)
  }

  claim if succeeds {
    after Job.find_blame(_) returned _ { print_report returned _ }
  }

  claim before print_report(summary) {
    last Captures.narrow_summary(captures, plan, finding) returned made
      and identical(made, summary)
      and identical(captures, both)
      and any Job.find_blame(job) returned found {
        identical(found, finding) and identical(plan, job.plan())
      }
  }

  // The script is of the working launch with just the blamed differences.
  claim before Reproduction.script(reproduction, secrets) {
    identical(secrets, both.secrets)
      and any Job.find_blame(job) returned finding { reproduces(reproduction, job, finding) }
  }

  claim before save_script(file, written, secrets) {
    saving.was_checked(file)
      and identical(secrets, both.secrets)
      and last Reproduction.script returned made
      and made == written
  }

  // Once the differences are found, nothing that fails keeps it from saving the script.
  claim after Job.find_blame(_) returned :explained(_) { save_script called }
  claim if succeeds { (result == 0) == (save_script returned _) }

  job = narrow_job(both, command, options)
  plan = job.plan()
  if plan.differences.is_empty() { return report_nothing_to_try() }
  script_file: Path = options.script?.path() else "reproduce.sh"
  saving.check_place(script_file)

  // These are looked up now, since a folder may be moved during the search.
  sample = io.real_path(job.sample)
  scratch = job.scratch.map(folder => io.real_path(folder))

  finding = job.find_blame()
  var written: Script? = none
  if finding is :explained(found) {
    written = Reproduction {
      under: job.launches.mixed(found.blame.settings),
      blamed: found.blame.settings,
      command,
      sample,
      scratch,
      ending: found.original.run.ending,
      deadline: options.deadline,
    }.script(both.secrets)
  }

  conclude(both.narrow_summary(plan, finding), written, script_file, both.secrets)
}

fn fix(both: Captures, command: [Text], options: FixOptions) -> u8 {
  // There's one search, of the two captures, and the report is of what it found.
  claim Job.find_fix.calls.size <= 1
  claim before Job.find_fix(job, secrets) {
    identical(job.launches, both.launches.as_tried())
      and job.command == command
      and job.deadline == options.deadline
      and job.repeats == options.repeats
      and identical(secrets, both.secrets)
  }

  claim if succeeds {
    after Job.find_fix(_, _) returned _ { print_report returned _ }
  }

  claim before print_report(summary) {
    last Captures.fix_summary(captures, finding) returned made
      and identical(made, summary)
      and identical(captures, both)
      and any Job.find_fix(_, _) returned found { identical(found, finding) }
  }

  // The script is of just the changes that were found.
  claim before Wrapper.script(wrapper, secrets) {
    identical(secrets, both.secrets)
      and any Job.find_fix(job, _) returned :fixed(offered) {
        identical(wrapper.launches, job.launches) and identical(wrapper.changes, offered.changes)
      }
  }

  claim before save_script(file, written, secrets) {
    saving.was_checked(file)
      and identical(secrets, both.secrets)
      and last Wrapper.script returned made
      and made == written
  }

  // Once a fix is found, nothing that fails keeps it from saving the script.
  claim after Job.find_fix(_, _) returned :fixed(_) { save_script called }
  claim if succeeds { (result == 0) == (save_script returned _) }

  job = Job {
    launches: both.launches.as_tried(),
    command,
    deadline: options.deadline,
    repeats: options.repeats,
    sought: none,
    sample: options.sample.path(),
    scratch: options.scratch?.path(),
  }

  if job.launches.working == job.launches.failing { return report_nothing_to_try() }
  script_file: Path = options.script?.path() else "fix.sh"
  saving.check_place(script_file)

  finding = job.find_fix(both.secrets)
  var written: Script? = none
  if finding is :fixed(offered) {
    written = Wrapper { launches: job.launches, changes: offered.changes }.script(both.secrets)
  }

  conclude(both.fix_summary(finding), written, script_file, both.secrets)
}

fn report_nothing_to_try() -> u8 {
  io.write_stdout("The launches have no differences to try.\n")
  1
}

// Ends either search: prints its report, saves its script if it has one, and returns the exit code.
fn conclude(summary: Summary, written: Script?, script_file: Path, secrets: Secrets) -> u8 {
  // The script is saved even if nobody is left to read the report.
  var print_failure: io.Error? = none
  print_report(summary) catch e { print_failure = e }
  if written is some(script) { save_script(script_file, script, secrets) }
  if print_failure is some(e) { fail e }
  exit_code(summary)
}

fn print_report(summary: Summary) {
  claim if succeeds { io.printed() == report.finding(summary) }

  io.write_stdout(report.finding(summary))
}

// Lets a signal stop the trial that's running and remove the copies, before it ends the program.
fn interruptibly<E>(work: fn() -> u8 fails E) -> u8 {
  (code, received) = sockets.until_signal([:int, :term, :hup], 10s, work)
  if received is some(signal) { Signals.exit_with_signal(signal) }
  code
}

fn run(command: Command) -> u8 {
  claim before narrow(both, _, options) { knows_secrets(both, options.secret, options.secret_text) }
  claim before fix(both, _, options) { knows_secrets(both, options.secret, options.secret_text) }

  match command {
    :diff(working, failing, options) => {
      both = load_both(working.path(), failing.path(), options.secret, options.secret_text)
      settings = both.launches.differences()
      io.write_stdout(report.differences(settings.map(setting => both.difference(setting))))
      0
    }
    :narrow(working, failing, words, options) => {
      both = load_both(working.path(), failing.path(), options.secret, options.secret_text, words)
      interruptibly(() => narrow(both, words, options))
    }
    :fix(working, failing, words, options) => {
      both = load_both(working.path(), failing.path(), options.secret, options.secret_text, words)
      interruptibly(() => fix(both, words, options))
    }
  }
}

fn main() -> u8 {
  command = cli.read<Command>("why-it-fails") catch e { return cli.report(e) }
  run(command) catch e { io.report(2, "why-it-fails: {e}") }
}
