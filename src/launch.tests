fn shell() -> Launch {
  Launch { variables: Map.of_pairs([("TERM", "xterm"), ("LANG", "C"), ("HOME", "/home/ann")]) }
}

fn scheduler() -> Launch {
  var job = Launch {
    variables: Map.of_pairs([("LANG", "tr_TR"), ("HOME", "/home/ann"), ("EMPTY", "")]),
    umask: 0o077,
    ignored: Set.of([13]),
  }

  job.limits[Int(Resource.nofile)] = Limit { soft: 64, hard: 4096 }
  job
}

test "each kind of difference is found, and an empty variable isn't an unset one" {
  expect differences(shell(), scheduler()).map(setting => setting.name())
    == ["EMPTY", "LANG", "TERM", "nofile", "umask", "SIGPIPE"]
}

test "a mixture sets, changes and unsets only what's taken" {
  mixed = mix(shell(), scheduler(), [:variable("TERM"), :variable("EMPTY"), :limit(:nofile)])
  expect mixed.variables == Map.of_pairs([("LANG", "C"), ("HOME", "/home/ann"), ("EMPTY", "")])
  expect mixed.limit(:nofile).text() == "64:4096"
  expect mixed.umask == 0o022 and mixed.ignored.is_empty()
}

test "taking every difference turns one launch into the other" (working: Launch, failing: Launch) {
  expect mix(working, failing, differences(working, failing)) == failing
  expect differences(working, working).is_empty()
}
