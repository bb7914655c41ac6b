import ./evidence { Repeats }

import ./failure { Ending }
import ./helpers { launch_of }

fn trial_of(path: Str, umask: launch.Umask, ending: Ending) -> LaunchTrial {
  Trial { under: Launch { ..launch_of([("PATH", "{path}")]), umask }, run: Run { ending } }
}

fn full_evidence() -> List<LaunchTrial> {
  round: List<LaunchTrial> = [
    trial_of("/a:/b:/job", 0o022, :exited(0)),
    trial_of("/a:/b:/job", 0o077, :exited(1)),
    trial_of("/a:/job", 0o022, :killed(11)),
    trial_of("/b:/job", 0o022, :timed_out),
    trial_of("/job", 0o022, :exited(127)),
  ]

  round + round
}

fn fix_from(trials: [LaunchTrial], repeats: Repeats = 2) -> Fix? {
  both = Launches {
    working: launch_of([("PATH", "/a:/b:/c")]),
    failing: Launch { ..launch_of([("PATH", "/job")]), umask: 0o077 },
  }

  Fix.of(both, [:in_front("PATH", Set.of<Text>(["/a", "/b"])), :whole(:umask)], trials, repeats)
}

test "changes are a fix once each change and entry has been left out often enough" {
  expect fix_from(full_evidence()) is not none
  expect fix_from(full_evidence(), repeats: 3) is none
}

test "no trial can be spared" {
  var trials = full_evidence()
  trials.remove(each(0..10))
  expect fix_from(trials) is none
}

test "it's no fix if the command works with a change or an entry left out" {
  var trials = full_evidence()
  spare = each(1..5)
  for at in [spare, spare + 5] { trials[at].run.ending = :exited(0) }
  expect find_flaky(trials) is none and fix_from(trials) is none
}

test "a launch that both worked and failed is flaky" {
  var odd = copy full_evidence()[each(0..5)]
  odd.run.ending = if odd.run.worked() { :timed_out } else { :exited(0) }
  expect find_flaky(full_evidence() + [odd]) == odd.under
  expect fix_from(full_evidence() + [odd]) is none
}

test "failures aren't compared, and the first one stands for a change" {
  other = trial_of("/job", 0o022, :exited(9))
  fix = fix_from(full_evidence() + [other]) else panic("it isn't flaky")
  expect fix.run_without(0).ending == :exited(127) and fix.run_without(1).ending == :exited(1)
}
