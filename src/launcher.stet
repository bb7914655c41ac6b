// The command line that starts a command under exactly one launch. prlimit sets every limit, and
// then env resets every signal and starts from no variables, so none of them is inherited. Each of
// the two replaces itself with the next, so the exit status is the command's own.
import ./launch { Launch, Resource, Signal }
import ./lists

// These are named in full, so that nobody's PATH chooses them.
pub const prlimit = "/usr/bin/prlimit"
pub const env = "/usr/bin/env"

pub data Carrier { name: Text, value: Text }

// What to start prlimit with.
pub data Invocation { arguments: List<Text>, carriers: List<Carrier> }

// Any user can read a process's arguments, so the launch's variables aren't among them. Each
// travels as the value of a carrier variable, which env's -S unpacks. That also keeps LD_PRELOAD
// and the like from acting on prlimit and env themselves.
pub fn invocation(under: Launch, command: [Text]) -> Invocation {
  // There's one carrier for each variable, and no other. Each has a name of its own.
  claim result.carriers.size == under.variables.size
  claim every name, value in under.variables {
    any carrier in result.carriers { carrier.value == "{name}={value}" }
  }

  claim every carrier in result.carriers {
    any name, value in under.variables { carrier.value == "{name}={value}" }
  }

  claim every at, carrier in result.carriers { carrier.name == "v{at}" }

  // env unpacks every carrier, and then comes the command.
  claim result.arguments
    == limit_options(under)
      + ["--", env]
      + reset_options(under)
      + ["-S", "--" + result.carriers.flat_map(carrier => " $\{{carrier.name}}".bytes)]
      + operands(command)

  var carriers = List<Carrier>(), unpacked = "--"
  for at, name in under.names() {
    carriers.push(Carrier { name: "v{at}", value: "{name}={under.variables[name]}" })
    unpacked.add(" $\{v{at}}")
  }

  var arguments = limit_options(under)
  arguments += ["--", env]
  arguments += reset_options(under)
  arguments += ["-S", unpacked]
  arguments += operands(command)
  Invocation { arguments, carriers }
}

// How prlimit reads a bound.
spec fn spelled(bound: Int) -> [u8] {
  if bound == (1 << 64) - 1 { "unlimited" } else { signed_decimal(bound) }
}

pub fn limit_options(under: Launch) -> List<Text> {
  claim result.size == 16
  claim every resource: Resource {
    limit = under.limit(resource)
    result[Int(resource)] == "--{resource.name}=" + spelled(limit.soft) + ":" + spelled(limit.hard)
  }

  Resource.all.map(resource => "--{resource.name}={under.limit(resource).text()}")
}

spec fn are_numbers_of(numbers: [[u8]], signals: Set<Signal>) -> Bool {
  (every signal in signals { numbers.has(signed_decimal(signal)) }) and every number in numbers {
    any signal in signals { number == signed_decimal(signal) }
  }
}

// env's options that drop what was inherited, and ignore the launch's signals.
pub fn reset_options(under: Launch) -> List<Text> {
  claim result.size == if under.ignored.is_empty() { 2 } else { 3 }
  claim result[0] == "--ignore-environment" and result[1] == "--default-signal"
  claim if result.get(2) is some(option) {
    option.strip_prefix("--ignore-signal=") is some(list)
      and are_numbers_of(list.parts(','), under.ignored)
  }

  var options: List<Text> = ["--ignore-environment", "--default-signal"]
  if not under.ignored.is_empty() {
    numbers = under.ignored.keys().sorted()
    signals = numbers.map(signal => "{signal}")
    proof lists.splits_back(signals, ',')
    prove every signal in under.ignored { numbers.has(signal) }
    prove are_numbers_of(signals, under.ignored)
    options.push("--ignore-signal={signals.join(",")}")
  }

  options
}

// env would take a program whose name has an = for a variable, and a lone - for an option, so nice
// starts those.
pub fn operands(command: [Text]) -> List<Text> {
  claim result == command or result == ["/usr/bin/nice", "-n", "0", "--"] + command
  claim not result[0].has('=') and result[0] != "-"

  var words = List<Text>()
  if command[0].has('=') or command[0] == "-" { words += ["/usr/bin/nice", "-n", "0", "--"] }
  words + command
}
