import ./launch { Limit }

test "all sixteen limits and every signal are set, and no value is among the arguments" {
  var under = Launch {
    variables: Map.of_pairs([("TOKEN", "hunter22"), ("A B", "")]),
    ignored: Set.of([13, 1]),
  }

  under.limits[Int(Resource.nofile)] = Limit { soft: 64, hard: 4096 }
  started = invocation(under, ["make", "-j", "2"])
  expect started.arguments[0] == "--cpu=unlimited:unlimited"
  expect started.arguments[7] == "--nofile=64:4096"
  expect started.arguments[16..].join("|")
    == `--|/usr/bin/env|--ignore-environment|--default-signal|--ignore-signal=1,13|-S|-- ${v0} ${v1}|make|-j|2`
  expect started.variables
    == [Variable { name: "v0", value: "A B=" }, Variable { name: "v1", value: "TOKEN=hunter22" }]
}

test "a program whose name looks like a variable is still run" {
  expect operands(["./day=3/run", "x"]).join(" ") == "/usr/bin/nice -n 0 -- ./day=3/run x"
  expect operands(["make", "DAY=3"]).join(" ") == "make DAY=3"
}
