// The command line that starts a command under exactly one launch. prlimit sets every limit, and
// then env resets every signal and starts from no variables, so none of them is inherited. Each of
// the two replaces itself with the next, so the exit status is the command's own.
import ./launch { Launch, Resource }

// These are named in full, so that nobody's PATH chooses them.
pub const prlimit = "/usr/bin/prlimit"
pub const env = "/usr/bin/env"

pub data Variable { name: Text, value: Text }

// What to start prlimit with.
pub data Invocation { arguments: List<Text>, variables: List<Variable> }

// Any user can read a process's arguments, so the launch's variables aren't among them. Each
// travels as the value of a carrier variable, which env's -S unpacks. That also keeps LD_PRELOAD
// and the like from acting on prlimit and env themselves.
pub fn invocation(under: Launch, command: [Text]) -> Invocation {
  var carriers = List<Variable>(), unpacked = "--"
  for at, name in under.variables.keys().sorted() {
    carriers.push(Variable { name: "v{at}", value: "{name}={under.variables[name]}" })
    unpacked.add(" $\{v{at}}")
  }

  var arguments = limit_options(under)
  arguments += ["--", env]
  arguments += reset_options(under)
  arguments += ["-S", unpacked]
  arguments += operands(command)
  Invocation { arguments, variables: carriers }
}

pub fn limit_options(under: Launch) -> List<Text> {
  Resource.all.map(resource => "--{resource.name}={under.limit(resource).text()}")
}

// env's options that drop what was inherited, and ignore the launch's signals.
pub fn reset_options(under: Launch) -> List<Text> {
  var options: List<Text> = ["--ignore-environment", "--default-signal"]
  if not under.ignored.is_empty() {
    signals = under.ignored.keys().sorted().map(signal => "{signal}")
    options.push("--ignore-signal={signals.join(",")}")
  }

  options
}

// env would take a program whose name has an = for a variable, so nice starts that one.
pub fn operands(command: [Text]) -> List<Text> {
  var words = List<Text>()
  if command[0].has('=') { words += ["/usr/bin/nice", "-n", "0", "--"] }
  words + command
}
