fn failed(errors: Str, output: Str = "") -> Run { Run { ending: :exited(1), errors, output } }

fn worked(errors: Str) -> Run { Run { ending: :exited(0), errors } }

fn matcher_for(failing: [Run], sought: Text? = none) -> Matcher {
  Matcher.for_runs([worked("starting\n")], failing, [], sought) else panic("the runs agree")
}

fn Matcher.judge(self, run: Run) -> Outcome { @outcome(@symptom(run)) }

test "only the same ending with the same message is the same failure" {
  matcher = matcher_for([failed("starting\nno space\n")])
  expect matcher.judge(failed("no space")) == :same_failure
  expect matcher.judge(failed("no memory\n")) == :other_failure
  expect matcher.judge(failed("no space\nno memory\n")) == :other_failure
  expect matcher.judge(failed("")) == :other_failure
  expect matcher.judge(Run { ending: each(:exited(2), :killed(1), :timed_out), errors: "no space" })
    == :other_failure
  expect matcher.judge(worked("no space\n")) == :works
  expect matcher.telling_lines(failed("starting\n\n  no space\n")) == ["  no space"]
}

test "a silent failure isn't one with a message, on either stream" {
  matcher = matcher_for([failed("")])
  expect matcher.judge(failed("starting\n")) == :same_failure
  expect matcher.judge(failed("", output: "no space\n")) == :other_failure
}

test "a warning stops counting once a run has worked in spite of it" {
  var matcher = matcher_for([failed("odd locale\nno space\n")])
  matcher.learn_from(matcher.symptom(failed("odd locale\n")))
  expect matcher.judge(failed("no space\n")) == :other_failure
  matcher.learn_from(matcher.symptom(worked("odd locale\n")))
  expect matcher.judge(failed("no space\n")) == :same_failure
}

test "standard output is left out if it's never the same twice" {
  matcher = matcher_for([failed("no space", output: "heads"), failed("no space", output: "tails")])
  expect matcher.focus == :errors
  expect matcher.judge(failed("no space", output: "edge")) == :same_failure
  expect matcher.judge(failed("no memory", output: "heads")) == :other_failure
}

test "repeats that fail in different ways have no matcher" {
  other = each(failed("no memory"), Run { ending: :killed(9), errors: "no space" })
  expect Matcher.for_runs([], [failed("no space"), other], [], none) is none
  expect Matcher.for_runs([], [failed("", output: "a"), failed("", output: "b")], [], none) is none
}

test "the user's text decides, even if a run that worked has printed it" {
  matcher = matcher_for([failed("starting x"), failed("starting y")], sought: "starting")
  expect matcher.judge(failed("", output: "restarting")) == :same_failure
  expect matcher.judge(failed("x")) == :other_failure
}

test "a time doesn't hide the error in a line without spaces" {
  line = each(
    `{"time":"2027-01-06T01:46:40+00:00","error":"WHY"}`,
    "2027-01-06T01:46:40+00:00,ERROR,WHY",
  )

  full = failed(line.replace("WHY", "disk_full"))
  denied = failed(line.replace("WHY", "denied"))
  expect matcher_for([full, full]).judge(denied) == :other_failure
  expect Matcher.for_runs([], [full, denied], [], none) is none
}
