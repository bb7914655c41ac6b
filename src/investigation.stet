// Runs a search on real processes.
import error
import io
import unix { ProcessControl, Terminal }
import ./evidence { Repeats }
import ./failure { Run }
import ./fix_search { FixFinding }
import ./launch { Launch, Resource, Setting }
import ./launches { Launches }
import ./narrow_search { NarrowFinding, Plan }
import ./quotations { DifferingVariable }
import ./secrets { Secrets }
import ./trial { Runner }
import ./workspace { Workspace }

pub data Job {
  launches: Launches,  // as they're tried
  command: List<Text>,
  deadline: Duration,
  repeats: Repeats,
  sought: Text?,
  sample: Path,
  scratch: Path?,  // if the user chose where the copies are made
}

pub fn Job.plan(self) -> Plan {
  claim every setting: Setting {
    result.differences.has(setting) == not @launches.working.agrees_with(@launches.failing, setting)
  }

  claim result.repeats == @repeats and result.sought == @sought
  claim every variable in result.variables {
    result.differences.has(:variable(variable.name))
      and variable.working == (@launches.working.variables.get(variable.name) else "")
      and variable.failing == (@launches.failing.variables.get(variable.name) else "")
  }

  differences = @launches.differences()
  var variables = List<DifferingVariable>()
  for setting in differences {
    :variable(name) = setting else continue
    working = @launches.working.variables.get(name) else ""
    failing = @launches.failing.variables.get(name) else ""
    variables.push(DifferingVariable { name, working, failing })
  }

  Plan { differences, repeats: @repeats, variables, sought: @sought }
}

pub fn Job.find_blame(self) -> NarrowFinding {
  claim before Job.with_bench(job, _, _) { identical(job, self) }
  claim before narrow_search.find_blame(plan, _) { identical(plan, @plan()) }
  claim if succeeds {
    last narrow_search.find_blame returned finding and identical(finding, result)
  }

  @with_bench(can_hold: true, (edit bench) => {
    narrow_search.find_blame(@plan(), mixture => {
      // Each time that the search asks, there's one trial of its mixture, and it's given that run.
      claim Runner.run.calls.size <= 1
      claim before Bench.run(_, under, _) { @launches.is_mixed_as(under, mixture) }
      claim if succeeds { last Bench.run returned run and run == result }

      bench.run(@launches.mixed(mixture), mixture.size)
    })
  })
}

pub fn Job.find_fix(self, secrets: Secrets) -> FixFinding {
  claim before Job.with_bench(job, _, _) { identical(job, self) }
  claim before fix_search.find_fix(launches, repeats, _, _) {
    identical(launches, @launches) and repeats == @repeats
  }

  claim if succeeds {
    last fix_search.find_fix returned finding and identical(finding, result)
  }

  @with_bench(can_hold: false, (edit bench) => {
    fix_search.find_fix(@launches, @repeats, secrets, asked => {
      // Each time that the search asks, there's one trial of its launch, and it's given that run.
      claim Runner.run.calls.size <= 1
      claim before Bench.run(_, under, _) { identical(under, asked) }
      claim if succeeds { last Bench.run returned run and run == result }

      bench.run(asked, launch.differences(asked, @launches.failing).size)
    })
  })
}

// Where the trials of one search are run.
type Bench { runner: Runner, folders: Workspace, folder_text: Text, trials: Int = 0 }

// `can_hold` says whether the user could leave a limit out with --hold.
fn Job.with_bench<T: Owned, E>(self, can_hold: Bool, search: fn(edit Bench) -> T fails E) -> T {
  claim before Runner.new(command, deadline, sought) {
    command == @command and deadline == @deadline and sought == (@sought else "")
  }

  @check_limits(can_hold)

  // The user's own umask could otherwise lock this program out of its folders.
  _ = ProcessControl.umask(0o077)
  runner = Runner(@command, @deadline, @sought else "")
  workspace.with_workspace(@scratch else "/tmp", @sample, folders => {
    var bench = Bench { runner, folders, folder_text: folders.folder_text() }
    search(edit bench)
  })
}

// `differences` is how many the trial has taken from the other launch, for the line of progress.
fn Bench.run(edit self, take under: Launch, differences: Size) -> Run {
  // The command runs once, in a fresh folder, under just this launch, and that run is returned.
  claim Runner.run.calls.size <= 1
  claim before Runner.run(_, _, _) { Workspace.refresh returned _ }
  claim before Runner.run(_, given, _) { identical(given, (old under).in_folder(old @folder_text)) }

  claim if succeeds { last Runner.run returned run and run == result }

  @trials += 1
  show_progress(@trials, differences)
  @folders.refresh()
  @runner.run(under.in_folder(@folder_text), @folders.folder())
}

// Making do with this session's lower bound would let that bound into the trials.
fn Job.check_limits(self, can_hold: Bool) {
  if trial.unreachable_limits(@launches.working).first() is some(resource) {
    fail error.other(out_of_reach("working", resource))
  }

  if trial.unreachable_limits(@launches.failing).first() is some(resource) {
    var message = out_of_reach("failing", resource)
    if can_hold { message.add(", or leave it out with --hold {resource.name}") }
    fail error.other(message)
  }
}

fn out_of_reach(which: Str, resource: Resource) -> LogLine {
  var message: LogLine = "the {which} launch's hard {resource.name} limit is above this session's"
  message.add(". Run this where that launch was captured")
  message
}

fn show_progress(trial_number: Int, differences: Size) {
  if not Terminal.is_terminal(:error) { return }
  taken = differences.with_noun("difference", "differences")
  io.print_error("trial {trial_number}: {taken}")
}
