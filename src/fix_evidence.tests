import ./evidence { Repeats }

fn launch_of(path: Str, umask: launch.Umask) -> Launch {
  Launch { variables: Map.of_pairs<Text, Text>([("PATH", path)]), umask }
}

fn full_evidence() -> List<LaunchTrial> {
  round: List<LaunchTrial> = [
    Trial { under: launch_of("/a:/b:/job", 0o022), run: Run { ending: :exited(0) } },
    Trial { under: launch_of("/a:/b:/job", 0o077), run: Run { ending: :exited(1) } },
    Trial { under: launch_of("/a:/job", 0o022), run: Run { ending: :killed(11) } },
    Trial { under: launch_of("/b:/job", 0o022), run: Run { ending: :timed_out } },
    Trial { under: launch_of("/job", 0o022), run: Run { ending: :exited(127) } },
  ]

  round + round
}

fn fix_from(trials: [LaunchTrial], repeats: Repeats = 2) -> Fix? {
  both = Launches { working: launch_of("/a:/b:/c", 0o022), failing: launch_of("/job", 0o077) }
  Fix.of(both, [:in_front("PATH", Set.of<Text>(["/a", "/b"])), :whole(:umask)], trials, repeats)
}

test "changes are a fix once each change and entry has been left out often enough" {
  expect fix_from(full_evidence()) is not none
  expect fix_from(full_evidence(), repeats: 3) is none
}

test "no trial can be spared" {
  var trials = full_evidence()
  trials.remove(each(0..10))
  expect fix_from(trials) is none
}

test "it's no fix if the command works with a change or an entry left out" {
  var trials = full_evidence()
  spare = each(1..5)
  for at in [spare, spare + 5] { trials[at].run.ending = :exited(0) }
  expect find_flaky(trials) is none and fix_from(trials) is none
}

test "a launch that both worked and failed is flaky" {
  var odd = copy full_evidence()[each(0..5)]
  odd.run.ending = if odd.run.worked() { :timed_out } else { :exited(0) }
  expect find_flaky(full_evidence() + [odd]) == odd.under
  expect fix_from(full_evidence() + [odd]) is none
}

test "failures aren't compared, and the first one stands for a change" {
  other = Trial { under: launch_of("/job", 0o022), run: Run { ending: :exited(9) } }
  fix = fix_from(full_evidence() + [other]) else panic("it isn't flaky")
  expect fix.run_without(0).ending == :exited(127) and fix.run_without(1).ending == :exited(1)
}
