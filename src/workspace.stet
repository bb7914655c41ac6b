// Gives each trial a fresh copy of the sample folder, always at the same path.
import error
import exec { any_argument }
import file_changes
import file_details
import io
import system

// `top` holds the snapshot of the sample, and trial/, which holds the copy and anything that a
// command writes beside it. The copy has the sample's name, since some commands go by that.
pub type Workspace { top: Path, sample_name: Text }

// The sample is read just once, so every trial starts alike even if it changes meanwhile.
pub fn with_workspace<T: Owned, E>(
  scratch: Path,
  sample: Path,
  work: fn(Workspace) -> T fails E,
) -> T {
  check_sample(sample, scratch)
  sample_name = io.real_path(sample).cut_last('/').1 else panic("a real path is absolute")
  file_changes.with_temp_folder_in(scratch, (name, _) => {
    workspace = Workspace { top: "{scratch}/{name}", sample_name }
    result = {
      copy_folder(sample, workspace.snapshot())
      workspace.refresh()
      check_links(workspace.folder(), sample)
      work(workspace)
    } catch e {
      as_cleanup(() => workspace.empty()) catch _ {}  // `e` is the failure to report.
      fail e
    }

    workspace.empty()
    result
  })
}

fn check_sample(sample: Path, scratch: Path) {
  if io.stat(sample) is some(stat) and stat.kind is not :folder {
    fail io.error(sample, :not_folder)
  }

  if io.is_within(scratch, sample) {
    fail error.other("{scratch} is inside the sample, so name another folder with --scratch")
  }
}

// This looks at a trial's copy, since a relative link leads somewhere else from there.
fn check_links(copied: Path, sample: Path) {
  top = io.real_path(copied)
  for entry in io.walk(copied, _ => true) {
    if entry.stat.kind is :link and leads_into("{top}/{entry.name}", sample) {
      fail error.other(
        "the link {entry.name} would lead a trial back into the sample: make it relative, within it"
      )
    }
  }
}

// The kernel follows no more than this in one path.
const max_links = 40

// Follows `link` a name at a time, as the kernel does. Its end may be missing, since a trial could
// create that.
fn leads_into(link: Str, folder: Path) -> Bool {
  var ahead = names_backward(link), reached = "", followed = 0
  while ahead.pop() is some(name) {
    if name == ".." {
      reached = "{reached.cut_last('/').0}"
    } else if target_of("{reached}/{name}") is some(target) {
      followed += 1
      if followed > max_links { return false }
      if target.starts_with("/") { reached = "" }
      ahead += names_backward(target)
    } else {
      reached.add("/{name}")
    }
  }

  "{reached}/".starts_with("{io.real_path(folder)}/")
}

fn names_backward(path: Str) -> List<Text> {
  path.split('/').filter(name => name != "" and name != ".").map(name => "{name}").reversed()
}

// Returns none if a trial would find no link there.
fn target_of(path: Str) -> Text? {
  place = system.any_path(path)
  found = io.stat_no_follow(place) catch io.Error { reason: :denied | :not_folder, .. } {
    return none
  }

  if (try found).kind is not :link { return none }
  system.decode_file_name(file_details.link_target(place))
}

fn Workspace.snapshot(self) -> Path { "{@top}/snapshot" }

// Where the command runs.
pub fn Workspace.folder(self) -> Path { "{@top}/trial/{@sample_name}" }

pub fn Workspace.folder_text(self) -> Text { "{io.real_path(@top)}/trial/{@sample_name}" }

pub fn Workspace.refresh(self) {
  discard("{@top}/trial")
  io.make_folders("{@top}/trial", durable: false)
  copy_folder(@snapshot(), @folder())
}

fn Workspace.empty(self) {
  discard("{@top}/trial")
  discard(@snapshot())
}

// Keeps modes, times and links as they are, whatever the umask.
fn copy_folder(from: Path, to: Path) {
  source = "{exec.path_argument(from)}/."
  run_helper("/bin/cp -a --reflink=auto -- {any_argument(source)} {any_argument(to)}")
}

fn discard(folder: Path) {
  io.remove_tree(folder, durable: false) catch io.Error { reason: :denied, .. } {
    // A sample may have read-only folders, and a trial with an odd umask makes unreadable ones.
    run_helper("/bin/chmod -R u+rwx -- {any_argument(folder)}")
    io.remove_tree(folder, durable: false)
  }
}

fn run_helper(command: Command) {
  result = exec.run(command, exec.Start { settings: [exec.unset("*")] })
  if result.status is not :exited(0) {
    message = result.error.utf8_lossy().cut('\n').0
    fail error.other("can't prepare a trial's folder: {system.unquoted_line(message)}")
  }
}
