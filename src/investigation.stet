// Runs a search on real processes.
import error
import io
import unix { ProcessControl, Terminal }
import ./launches as change { Launches }
import ./evidence { Repeats }
import ./failure { Run }
import ./fix_search { FixFinding }
import ./launch { Launch, Resource, Setting }
import ./narrow_search { NarrowFinding, Plan }
import ./quotations { Variable }
import ./secrets { Secrets }
import ./trial { Runner }
import ./workspace { Workspace }

pub data Job {
  launches: Launches,  // as they're tried
  command: List<Text>,
  deadline: Duration,
  repeats: Repeats,
  sought: Text?,
}

pub fn Job.plan(self) -> Plan {
  claim every setting: Setting {
    result.differences.has(setting) == not @launches.working.agrees_with(@launches.failing, setting)
  }

  claim result.repeats == @repeats and result.sought == @sought
  claim every variable in result.variables {
    result.differences.has(:variable(variable.name))
      and variable.working == (@launches.working.variables.get(variable.name) else "")
      and variable.failing == (@launches.failing.variables.get(variable.name) else "")
  }

  differences = @launches.differences()
  var variables = List<Variable>()
  for setting in differences {
    :variable(name) = setting else continue
    working = @launches.working.variables.get(name) else ""
    failing = @launches.failing.variables.get(name) else ""
    variables.push(Variable { name, working, failing })
  }

  Plan { differences, repeats: @repeats, variables, sought: @sought }
}

pub fn Job.find_blame(self, sample: Path, scratch: Path) -> NarrowFinding {
  claim before Runner.new(command, deadline, sought) {
    command == @command and deadline == @deadline and sought == (@sought else "")
  }

  claim before Job.run_trial(job, _, _, _, _) { identical(job, self) }
  claim before narrow_search.find_blame(plan, _) { identical(plan, @plan()) }
  claim if succeeds {
    last narrow_search.find_blame returned finding and identical(finding, result)
  }

  runner = @prepare(can_hold: true)
  workspace.with_workspace(scratch, sample, folders => {
    folder_text = folders.folder_text()
    var trials = 0
    narrow_search.find_blame(@plan(), mixture => {
      // Each time that the search asks, there's one trial of its mixture, and it's given that run.
      claim Job.run_trial.calls.size <= 1
      claim before Job.run_trial(_, tried, _, _, _) { tried == mixture }
      claim if succeeds { last Job.run_trial returned run and run == result }

      trials += 1
      show_progress(trials, mixture.size)
      @run_trial(mixture, runner, folders, folder_text)
    })
  })
}

fn Job.run_trial(
  self,
  mixture: [Setting],
  runner: Runner,
  folders: Workspace,
  folder_text: Str,
) -> Run {
  // The command runs once, in a fresh folder, under just this mixture, and that run is returned.
  claim Runner.run.calls.size <= 1
  claim if succeeds { last Runner.run returned run and run == result }
  claim before Runner.run(_, _, _) { Workspace.refresh returned _ }
  claim before Runner.run(_, under, _) { @is_mixed_as(under, mixture, folder_text) }

  folders.refresh()
  runner.run(@mixed(mixture, folder_text), folders.folder())
}

// The working launch, with `mixture` taken from the failing one and PWD at `folder`.
fn Job.mixed(self, mixture: [Setting], folder: Str) -> Launch {
  claim @is_mixed_as(result, mixture, folder)

  @launches.mixed(mixture).in_folder(folder)
}

spec fn Job.is_mixed_as(self, under: Launch, mixture: [Setting], folder: [u8]) -> Bool {
  every setting: Setting {
    from = if mixture.has(setting) { @launches.failing } else { @launches.working }
    if setting == :variable("PWD") and from.variables.has("PWD") {
      under.variables.get("PWD") is some(value) and value == folder
    } else {
      under.agrees_with(from, setting)
    }
  }
}

pub fn Job.find_fix(self, secrets: Secrets, sample: Path, scratch: Path) -> FixFinding {
  claim before Runner.new(command, deadline, _) { command == @command and deadline == @deadline }
  claim before fix_search.find_fix(launches, repeats, _, _) {
    identical(launches, @launches) and repeats == @repeats
  }

  claim if succeeds {
    last fix_search.find_fix returned found and identical(found, result)
  }

  runner = @prepare(can_hold: false)
  workspace.with_workspace(scratch, sample, folders => {
    folder_text = folders.folder_text()
    var trials = 0
    fix_search.find_fix(@launches, @repeats, secrets, under => {
      // Each time that the search asks, the command runs once, in a fresh folder, under just that
      // launch, and the search is given that run.
      claim Runner.run.calls.size <= 1
      claim before Runner.run(_, _, _) { Workspace.refresh returned _ }
      claim before Runner.run(_, given, _) { identical(given, under.in_folder(folder_text)) }
      claim if succeeds { last Runner.run returned run and run == result }

      trials += 1
      show_progress(trials, launch.differences(under, @launches.failing).size)
      folders.refresh()
      runner.run(under.in_folder(folder_text), folders.folder())
    })
  })
}

fn Job.prepare(self, can_hold: Bool) -> Runner {
  @check_limits(can_hold)

  // The user's own umask could otherwise lock this program out of its folders.
  _ = ProcessControl.umask(0o077)
  Runner(@command, @deadline, @sought else "")
}

// Making do with this session's lower bound would let that bound into the trials.
fn Job.check_limits(self, can_hold: Bool) {
  if trial.unreachable_limits(@launches.working).first() is some(resource) {
    fail error.other(out_of_reach("working", resource))
  }

  if trial.unreachable_limits(@launches.failing).first() is some(resource) {
    var message = out_of_reach("failing", resource)
    if can_hold { message.add(", or leave it out with --hold {resource.name}") }
    fail error.other(message)
  }
}

fn out_of_reach(which: Str, resource: Resource) -> LogLine {
  var message: LogLine = "the {which} launch's hard {resource.name} limit is above this session's"
  message.add(". Run this where that launch was captured")
  message
}

fn show_progress(trial_number: Int, differences: Size) {
  if not Terminal.is_terminal(:error) { return }
  taken = differences.with_noun("difference", "differences")
  io.print_error("trial {trial_number}: {taken}")
}
