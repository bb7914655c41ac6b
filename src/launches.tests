import ./helpers { launch_of }

fn with_path(value: Text?) -> Launch {
  Launch { variables: Map.of_pairs([("PATH", value else return Launch {})]) }
}

fn with_nofile(soft: u64, hard: u64) -> Launch {
  var under = Launch {}
  under.limits[Int(Resource.nofile)] = Limit { soft, hard }
  under
}

test "a list's entries leave out empty and repeated ones" {
  both = Launches { working: with_path(":/a:/d::/c:/a:/d:"), failing: with_path("/job") }
  expect both.entries("PATH") == ["/a", "/d", "/c"]
  expect both.entries("MANPATH") == []
}

test "entries go in front in the working order, and the failing value stays as it is" {
  both = Launches { working: with_path("/a:/b:/c"), failing: with_path("/c::/job:/job") }
  expect both.changed([:in_front("PATH", Set.of<Text>(["/c", "/a", "/in-neither"]))])
    == with_path("/a:/c:/c::/job:/job")
}

test "entries stand alone if the failing value is unset or empty" {
  both = Launches { working: with_path("/a:/b"), failing: each(with_path(none), with_path("")) }
  expect both.changed([:in_front("PATH", Set.of<Text>(["/b"]))]) == with_path("/b")
}

test "no entries are no change" {
  both = Launches { working: with_path("/a"), failing: each(with_path(none), with_path("/job")) }
  expect both.changed([:in_front("PATH", Set())]) == both.failing
}

test "a soft bound is capped at the failing hard bound, which stays" {
  (hard, soft): (u64, u64) = each((64, 64), (256, 256), (512, 256), (launch.unlimited, 256))
  both = Launches { working: with_nofile(256, 1024), failing: with_nofile(32, hard) }
  expect both.changed([:soft_bound(:nofile)]) == with_nofile(soft, hard)
}

test "changing every difference whole gives the working launch" (both: Launches) {
  all = launch.differences(both.working, both.failing).map(setting => Change.whole(setting))
  expect both.changed(all) == both.working and both.changed([]) == both.failing
}

test "holding a difference of any kind takes just that one out of the search" {
  both = Launches {
    working: launch_of([("LANG", "C"), ("TERM", "xterm"), ("PWD", "/home/ann")]),
    failing: Launch {
      ..launch_of([("LANG", "tr_TR"), ("PWD", "/")]),
      umask: 0o077,
      ignored: Set.of([13]),
    },
  }

  all: List<Text> = ["LANG", "PWD", "TERM", "umask", "SIGPIPE"]
  name = each(all)
  left = both.holding([copy name]).differences()
  expect left.map(setting => setting.name()) == all.filter(other => other != name)
}
