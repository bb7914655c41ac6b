// Runs the search on real processes.
import io
import unix { ProcessControl, Terminal }
import ./evidence { Repeats }
import ./launch { Launch, Setting }
import ./search { Finding, Plan }
import ./trial { Runner }
import ./wording { Variable }
import ./workspace

pub data Job {
  working: Launch,
  failing: Launch,
  command: List<Text>,
  deadline: Duration,
  repeats: Repeats,
  sought: Text?,
}

pub fn Job.plan(self) -> Plan {
  differences = launch.differences(@working, @failing)
  var variables = List<Variable>()
  for setting in differences {
    :variable(name) = setting else continue
    if @working.variables.get(name) is some(value) { variables.push(Variable { name, value }) }
    if @failing.variables.get(name) is some(value) { variables.push(Variable { name, value }) }
  }

  Plan { differences, repeats: @repeats, variables, sought: @sought }
}

pub fn Job.investigate(self, sample: Path, scratch: Path) -> Finding {
  // The user's own umask could otherwise lock this program out of its folders.
  _ = ProcessControl.umask(0o077)
  runner = Runner(@command, @deadline)
  workspace.with_workspace(scratch, sample, folders => {
    folder_text = folders.folder_text()
    var trials = 0
    search.investigate(@plan(), mixture => {
      trials += 1
      show_progress(trials, mixture)
      folders.refresh()
      runner.run(launch.mix(@working, @failing, mixture).in_folder(folder_text), folders.folder())
    })
  })
}

fn show_progress(trial_number: Int, mixture: [Setting]) {
  if not Terminal.is_terminal(:error) { return }
  taken = mixture.size.with_noun("difference", "differences")
  io.print_error("trial {trial_number}: {taken}")
}
