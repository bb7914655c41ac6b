fn shell() -> Launch {
  Launch { variables: Map.of_pairs([("LANG", "C"), ("TERM", "xterm"), ("PWD", "/home/ann")]) }
}

fn scheduler() -> Launch {
  Launch {
    variables: Map.of_pairs([("LANG", "tr_TR"), ("PWD", "/")]),
    umask: 0o077,
    ignored: Set.of([13]),
  }
}

test "holding a difference of any kind takes just that one out of the search" {
  all: List<Text> = ["LANG", "PWD", "TERM", "umask", "SIGPIPE"]
  name = each(all)
  left = launch.differences(shell(), hold(shell(), scheduler(), [copy name]))
  expect left.map(setting => setting.name()) == all.filter(other => other != name)
}
