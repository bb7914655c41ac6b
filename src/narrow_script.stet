// Writes narrow's script, which reproduces a failure.
import shlex
import ./failure { Ending }
import ./launch { Launch, Setting }
import ./launcher
import ./report
import ./script { Holder, Script, Word, is_safe_assignment, is_safe_copy }
import ./secrets { Secrets }
import ./summary { Name }

pub const header = "#!/bin/bash\n{script.signature}"

pub data Reproduction {
  under: Launch,
  blamed: List<Setting>,
  command: List<Text>,
  sample: Text,           // an absolute path
  scratch: Text? = none,  // the same, if the user chose where the copies are made
  ending: Ending,
  deadline: Duration,
}

// All that a script is written from. Each text that holds a secret has been left out.
data Outline {
  without_variables: Launch,
  assignments: List<Assignment>,  // one for each variable, by name
  blamed: List<Name>,
  command: List<Text?>,
  sample: Text?,
  scratch: Scratch,
  ending: Ending,
  deadline: Duration,
}

type Assignment = plain(Text) | hidden | folder
type Scratch = tmp | plain(Text) | hidden

pub fn Reproduction.script(self, secrets: Secrets) -> Script {
  claim result.text == @outline(secrets).text()

  outline = @outline(secrets)
  Script {
    text: outline.text(),
    secrets: @left_out_of(outline),
    advice: "To reproduce it, run the script",
  }
}

spec fn Assignment.is_safe_copy(self, name: Text, value: Text, secrets: Secrets) -> Bool {
  match self {
    :plain(text) => is_safe_assignment(text, name, value, secrets)
    :hidden => true
    :folder => name == "PWD"
  }
}

spec fn Scratch.is_safe_copy(self, chosen: Text?, secrets: Secrets) -> Bool {
  match self {
    :tmp => chosen is none
    :plain(path) => chosen == path and secrets.is_clear(path)
    :hidden => chosen is not none
  }
}

fn Reproduction.outline(self, secrets: Secrets) -> Outline {
  // It has the launch's settings and no others, and the blamed differences and no others.
  claim result.without_variables.variables.is_empty()
  claim every setting: Setting {
    setting is :variable(_) or result.without_variables.agrees_with(@under, setting)
  }

  claim result.assignments.size == @under.variables.size and every at, name in @under.names() {
    result.assignments[at].is_safe_copy(name, @under.variables[name], secrets)
  }

  claim result.blamed.size == @blamed.size
    and every at, name in result.blamed { name.is_of(@blamed[at]) and name.hides(secrets) }

  claim result.command.size == launcher.operands(@command).size
    and every at, word in launcher.operands(@command) {
      is_safe_copy(result.command[at], word, secrets)
    }

  claim is_safe_copy(result.sample, @sample, secrets)
  claim result.scratch.is_safe_copy(@scratch, secrets)
  claim result.ending == @ending and result.deadline == @deadline

  Outline {
    without_variables: Launch { ..@under, variables: Map() },
    assignments: @under.names().map(name => Assignment(name, @under.variables[name], secrets)),
    blamed: @blamed.map(setting => summary.name_of(setting, secrets)),
    command: launcher.operands(@command).map(word => Word(word, secrets).shown()),
    sample: Word(@sample, secrets).shown(),
    scratch: Scratch(@scratch, secrets),
    ending: @ending,
    deadline: @deadline,
  }
}

fn Assignment.new(name: Str, value: Str, secrets: Secrets) -> Assignment {
  if name == "PWD" { return :folder }
  :plain(script.assignment(name, value, secrets).shown() else return :hidden)
}

fn Scratch.new(chosen: Text?, secrets: Secrets) -> Scratch {
  path = chosen else return :tmp
  :plain(Word(path, secrets).shown() else return :hidden)
}

// Returns the contents of the second file, which puts what was left out in shell variables.
fn Reproduction.left_out_of(self, outline: Outline) -> Text {
  var text = ""
  if outline.sample is none { text.add(Holder.sample.line(@sample)) }
  if outline.scratch is :hidden and @scratch is some(path) { text.add(Holder.scratch.line(path)) }

  for at, name in @under.names() {
    if outline.assignments[at] is :hidden {
      text.add(Holder.variable.line("{name}={@under.variables[name]}", at))
    }
  }

  for at, word in launcher.operands(@command) {
    if outline.command[at] is none { text.add(Holder.word.line(word, at)) }
  }

  text
}

fn Outline.text(self) -> Text {
  has_secrets =
    @sample is none or @scratch is :hidden or @assignments.has(:hidden) or @command.has(none)
  load_secrets = """
    case $0 in /*) . "$0.secrets" ;; *) . "./$0.secrets" ;; esac

    """

  (sample, sample_name) = if @sample is some(path) {
    (shlex.quote(path), shlex.quote(path.cut_last('/').1 else path))
  } else {
    holder = Holder.sample.shell_name()
    ("${holder}", "$\{{holder}##*/}")
  }

  start = @start_lines().join(" \\\n    ")
  """
    {header}#
    # Runs the command as the working launch would, apart from these, which are the failing one's:
    {@blamed.map(name => "#   {report.title(name)}").join("\n")}
    # Expect: {report.ending_text(@ending)}
    #
    # It runs in a copy of the sample folder. To use another folder, pass it as the argument.
    set -eu
    PATH=/usr/bin:/bin
    {if has_secrets { load_secrets } else { "" }}sample={sample}
    sample=$\{1:-$sample}

    umask 0077
    {@scratch.choice()}
    scratch=$(mktemp -d "$place/why-it-fails.XXXXXX")
    leader=
    clean_up() \{
      [ -z "$leader" ] || kill -KILL -- "-$leader" 2> /dev/null || true
      chmod -R u+rwx "$scratch"
      rm -rf "$scratch"
    }
    trap clean_up EXIT
    trap 'exit 130' HUP INT TERM
    mkdir "$scratch/trial"
    copy="$scratch"/trial/{sample_name}
    cp -a -- "$sample/." "$copy"
    cd "$copy"

    start() \{
      # Descriptors that the caller left open would count against the open-file limit.
      for open in /proc/self/fd/*; do
        number=$\{open##*/}
        [ "$number" -le 2 ] || exec \{number}>&-
      done
      umask {@without_variables.umask.to_radix(8, 4)}
      exec {start}
    }

    # As in a trial, the command writes to pipes, and not to a terminal or a file.
    exec 3> >(cat)
    output_relay=$!
    exec 4> >(cat >&2 3>&-)
    error_relay=$!
    start < /dev/null >&3 2>&4 &
    leader=$!
    exec 3>&- 4>&-
    status=0
    wait "$leader" || status=$?

    # A straggler may hold the pipes open, so the wait for the last of the output is limited.
    for _ in \{1..100}; do
      kill -0 "$output_relay" 2> /dev/null || kill -0 "$error_relay" 2> /dev/null || break
      sleep 0.02
    done
    exit "$status"

    """
}

// The lines that set `place` to the folder that the copy is made in.
fn Scratch.choice(self) -> Text {
  (path, name) = match self {
    :tmp => return "place=/tmp"
    :plain(path) => (shlex.quote(path), "$place")
    :hidden => ("${Holder.scratch.shell_name()}", "of --scratch")
  }

  """
    place={path}
    if [ ! -d "$place" ]; then
      echo "The folder {name} isn't here, so the copy goes in /tmp." >&2
      place=/tmp
    fi
    """
}

fn Outline.start_lines(self) -> List<Text> {
  // As in a trial, the command has no terminal and a deadline.
  deadline = @deadline.float_seconds().to_fixed(3)
  var lines: List<Text> = ["setsid timeout --signal=KILL {deadline}"]
  lines.push(launcher.prlimit)
  lines += launcher.limit_options(@without_variables)
  lines.push("-- {launcher.env} {launcher.reset_options(@without_variables).join(" ")}")

  // A secret variable is unpacked by env's -S, so that it's never among a process's arguments.
  var unpacked = "--", assignments = List<Text>()
  for at, each in @assignments {
    match each {
      :plain(text) => assignments.push(shlex.quote(text))
      :hidden => unpacked.add(" $\{{Holder.variable.shell_name(at)}}")
      :folder => assignments.push(`"PWD=$PWD"`)
    }
  }

  lines.push("-S '{unpacked}'")
  lines += assignments

  var words = List<Text>()
  for at, word in @command {
    words.push(word.map(text => shlex.quote(text)) else "\"${Holder.word.shell_name(at)}\"")
  }

  lines + [words.join(" ")]
}
