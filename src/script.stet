// Writes the shell script that reproduces a failure. It can be passed around, since any word that
// holds a secret goes in a second file, which the script reads.
import shlex
import ./failure { Ending }
import ./launch { Launch, Setting }
import ./launcher
import ./report
import ./secrets { Secrets }
import ./summary

// Every script begins with this, which tells it from a file that mustn't be replaced.
pub const header = "#!/bin/bash\n# Written by why-it-fails.\n"

pub data Reproduction {
  under: Launch,
  blamed: List<Setting>,
  command: List<Text>,
  sample: Text,  // an absolute path
  ending: Ending,
  deadline: Duration,
}

// `secrets` is empty if the script needs none.
pub data Script { text: Text, secrets: Text }

pub fn Reproduction.script(self, secrets: Secrets) -> Script {
  var hidden = Hidden {}
  start = @start_lines(secrets, edit hidden).join(" \\\n    ")
  load_secrets = """
    case $0 in /*) . "$0.secrets" ;; *) . "./$0.secrets" ;; esac

    """

  text = """
    {header}#
    # Runs the command as the working launch would, apart from these, which are the failing one's:
    {@blamed.map(setting => "#   {report.title(summary.name_of(setting, secrets))}").join("\n")}
    # Expect: {report.ending_text(@ending)}
    #
    # It runs in a copy of the sample folder. To use another folder, pass it as the argument.
    set -eu
    PATH=/usr/bin:/bin
    {if hidden.count > 0 { load_secrets } else { "" }}sample={shlex.quote(@sample)}
    sample=$\{1:-$sample}

    umask 0077
    scratch=$(mktemp -d /tmp/why-it-fails.XXXXXX)
    leader=
    clean_up() \{
      [ -z "$leader" ] || kill -KILL -- "-$leader" 2> /dev/null || true
      chmod -R u+rwx "$scratch"
      rm -rf "$scratch"
    }
    trap clean_up EXIT
    trap 'exit 130' HUP INT TERM
    copy="$scratch"/{shlex.quote(@sample.cut_last('/').1 else @sample)}
    cp -a -- "$sample/." "$copy"
    cd "$copy"

    start() \{
      # Descriptors that the caller left open would count against the open-file limit.
      for open in /proc/self/fd/*; do
        number=$\{open##*/}
        [ "$number" -le 2 ] || exec \{number}>&-
      done
      umask {@under.umask.to_radix(8, 4)}
      exec {start}
    }
    start < /dev/null &
    leader=$!
    wait "$leader"

    """

  Script { text, secrets: hidden.assignments }
}

fn Reproduction.start_lines(self, secrets: Secrets, edit hidden: Hidden) -> List<Text> {
  // As in a trial, the command has no terminal and a deadline.
  deadline = @deadline.float_seconds().to_fixed(3)
  var lines: List<Text> = ["setsid timeout --signal=KILL {deadline}"]
  lines.push(launcher.prlimit)
  lines += launcher.limit_options(@under)
  lines.push("-- {launcher.env} {launcher.reset_options(@under).join(" ")}")

  // A secret variable is unpacked by env's -S, so that it's never among a process's arguments.
  var unpacked = "--", assignments = List<Text>()
  for name in @under.variables.keys().sorted() {
    value = @under.variables[name]
    if name == "PWD" {
      assignments.push(`"PWD=$PWD"`)
    } else if not secrets.mask_variable(name, value).is_whole() {
      unpacked.add(" $\{{hidden.add("{name}={value}")}}")
    } else {
      assignments.push(shlex.quote("{name}={value}"))
    }
  }

  lines.push("-S '{unpacked}'")
  lines += assignments

  var words = List<Text>()
  for word in launcher.operands(@command) {
    words.push(
      if secrets.mask(word).is_whole() { shlex.quote(word) } else { "\"${hidden.add(word)}\"" }
    )
  }

  lines + [words.join(" ")]
}

// The contents of the second file.
type Hidden { count: Int = 0, assignments: Text = "" }

// Returns the name of a new shell variable that holds `word`.
fn Hidden.add(edit self, word: Str) -> Text {
  @count += 1
  @assignments.add("export secret_{@count}={shlex.quote(word)}\n")
  "secret_{@count}"
}
