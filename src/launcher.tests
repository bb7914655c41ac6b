import ./launch { Limit }

test "all sixteen limits and every signal are set, and no value is among the arguments" {
  var under = Launch {
    variables: Map.of_pairs([("TOKEN", "hunter22"), ("A B", "")]),
    ignored: Set.of([13, 1]),
  }

  under.limits[Int(Resource.nofile)] = Limit { soft: 64, hard: 4096 }
  started = invocation(under, ["make", "-j", "2"])
  expect started.arguments[0] == "--cpu=unlimited:unlimited"
  expect started.arguments[7] == "--nofile=64:4096"
  expect started.arguments[16..].join("|")
    == `--|/usr/bin/env|--ignore-environment|--default-signal|--ignore-signal=1,13|-S|-- ${v0} ${v1}|make|-j|2`
  expect started.carriers
    == [Carrier { name: "v0", value: "A B=" }, Carrier { name: "v1", value: "TOKEN=hunter22" }]
}

test "a program whose name looks like a variable is still run" {
  expect operands(["./day=3/run", "x"]).join(" ") == "/usr/bin/nice -n 0 -- ./day=3/run x"
  expect operands(["make", "DAY=3"]).join(" ") == "make DAY=3"
}

test "a program named - isn't dropped for the word after it" {
  expect operands(["-", "make"]).join(" ") == "/usr/bin/nice -n 0 -- - make"
}

fn read_bound(text: Str) -> u64 {
  if text == "unlimited" { u64.max_value() } else { text.to_u64() else panic("prlimit refuses it") }
}

// Does to `session` what the manuals of prlimit and env say that they do with these arguments, and
// returns the launch and the command that result.
fn carry_out(started: Invocation, take session: Launch) -> (Launch, List<Text>) {
  words = started.arguments
  end = words.find("--") else panic("prlimit's options end")
  for option in words[..end] {
    (name, some(bounds)) = option.trim_prefix("--").cut('=') else panic("prlimit refuses it")
    (soft, some(hard)) = bounds.cut(':') else panic("prlimit would set both alike")
    resource = Resource.from_name(name) else panic("prlimit refuses it")
    session.limits[Int(resource)] = Limit { soft: read_bound(soft), hard: read_bound(hard) }
  }

  expect words[end + 1] == "/usr/bin/env"
  var at = end + 2
  while words[at] != "-S" {
    match words[at].cut('=') {
      ("--ignore-environment", none) => session.variables = Map()
      ("--default-signal", none) => session.ignored = Set()
      ("--ignore-signal", some(list)) => for number in list.split(',') {
        session.ignored.add(number.to_int() else panic("env refuses it"))
      }
      else => panic("env refuses it")
    }

    at += 1
  }

  carriers = Map.of(started.carriers, carrier => ("$\{{carrier.name}}", copy carrier.value))
  unpacked = words[at + 1].words().list()
  expect unpacked[0] == "--"
  var rest = unpacked[1..].map(word => copy carriers[word]) + words[at + 2..]
  if rest[0] == "-" { rest.remove(0) }
  while rest[0].cut('=') is (name, some(value)) {
    session.variables[name] = value
    rest.remove(0)
  }

  if rest.starts_with(["/usr/bin/nice", "-n", "0", "--"]) { rest.remove_range(0, 4) }
  (session, rest)
}

test "a command gets all of its launch, whatever the session has" (
  drawn: Launch,
  session: Launch,
  program: Text,
  words: List<Text>,
) {
  // As in a capture, a name ends at its first =.
  variables = Map.of_pairs(drawn.variables.map((name, value) => ("{name.cut('=').0}", copy value)))
  under = Launch { ..drawn, variables }
  command = [copy program] + words

  // The umask isn't on the command line.
  expect carry_out(invocation(under, command), session)
    == (Launch { ..under, umask: session.umask }, command)
}
