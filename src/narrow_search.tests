import sim
import ./failure { Ending }
import ./helpers { explanation_of, no_space, plan_of, v, works }

const no_memory = Run { ending: :exited(1), errors: "no memory\n" }

test "two of eighty that only fail together are found in a few dozen trials" {
  first = v(each(0, 17, 39))
  second = v(each(40, 62, 79))
  var trials = 0
  found = explanation_of(find_blame(plan_of(80), mixture => {
    trials += 1
    if mixture.has(first) and mixture.has(second) { no_space } else { works }
  }))

  expect found.blame.settings == [first, second]
  expect found.put_back.all(result => result.outcome == :works)
  expect found.remainder.outcome == :works and found.original.telling_lines == ["no space"]
  expect trials <= 50
}

test "a difference that causes another failure isn't blamed" {
  (culprit, decoy) = each((v(1), v(6)), (v(6), v(1)))
  found = explanation_of(find_blame(plan_of(8), mixture => {
    if mixture.has(culprit) { no_space } else if mixture.has(decoy) { no_memory } else { works }
  }))

  expect found.blame.settings == [culprit]
  expect found.remainder.outcome == :other_failure
}

test "a difference that only adds a warning isn't blamed" {
  culprit = v(each(0..6))
  found = explanation_of(find_blame(plan_of(6), mixture => {
    warnings = mixture.map(setting => "odd {setting.name()}\n").join("")
    run = if mixture.has(culprit) { no_space } else { works }
    Run { ..run, errors: warnings + run.errors }
  }))

  expect found.blame.settings == [culprit]
}

test "a warning that's first seen to be harmless during the checks isn't blamed either" {
  var trials = Map<List<Setting>, Int>()
  found = explanation_of(find_blame(plan_of(2), mixture => {
    trials.increment(mixture)
    if not mixture.has(v(0)) {
      Run { ..works, errors: if trials[mixture] > 3 { "odd\n" } else { "" } }
    } else {
      Run { ..no_space, output: if mixture.has(v(1)) { "odd\n" } else { "" } }
    }
  }))

  expect found.blame.settings == [v(0)]
}

test "a second cause shows in the remainder" {
  found = explanation_of(find_blame(plan_of(8), mixture => {
    if mixture.has(v(2)) or mixture.has(v(5)) { no_space } else { works }
  }))

  expect found.blame.settings.size == 1 and found.remainder.outcome == :same_failure
}

test "launches that don't behave as described are told apart" {
  expect find_blame(plan_of(3), _ => works) is :failing_launch_works
  expect find_blame(plan_of(3), _ => no_space) is :working_launch_fails(_)
  expect find_blame(Plan { ..plan_of(3), sought: "memory" }, mixture => {
    if mixture.is_empty() { works } else { no_space }
  }) is :sought_text_missing(_)
}

test "a command that's flaky under either launch, or only under a mixture, is reported as flaky" {
  unsteady: List<Setting> = each([], [v(0), v(1), v(2)], [v(0), v(2)], [v(2)])
  var turns = each(0, 1)
  finding = find_blame(plan_of(3), mixture => {
    if mixture == unsteady {
      turns += 1
      if turns % 2 == 0 { return no_memory }
    }

    if mixture.has(v(0)) and mixture.has(v(2)) { no_space } else { works }
  })

  expect finding is :flaky(mixture, _) and mixture == unsteady
}

test "an outage that begins during the search isn't blamed on a difference" {
  begins = each(1..14)
  var trials = 0
  finding = find_blame(plan_of(8), mixture => {
    trials += 1
    if trials > begins or mixture.has(v(5)) { no_space } else { works }
  })

  expect finding is :flaky(_, _)
}

// A command is a table of what it does under each of the 32 mixtures of five differences.
fn look_up(command: [Outcome; 32], mixture: [Setting]) -> Outcome {
  if mixture.is_empty() { return :works }
  if mixture.size == 5 { return :same_failure }

  var row = 0
  for at in 0..5 {
    if mixture.has(v(at)) { row += 1 << at }
  }

  command[row]
}

test "whatever a steady command does, each blamed difference is needed" (command: [Outcome; 32]) {
  found = explanation_of(find_blame(plan_of(5), mixture => match look_up(command, mixture) {
    :works => works
    :same_failure => no_space
    :other_failure => no_memory
  }))

  blamed = found.blame.settings
  expect look_up(command, blamed) == :same_failure
  for at in 0..blamed.size {
    outcome = look_up(command, blamed[..at] + blamed[at + 1..])
    expect outcome != :same_failure and found.put_back[at].outcome == outcome
  }
}

// Once the two launches have been repeated, any run may do something other than the usual.
test "the evidence has every run that was made, and no other" (upsets: List<Outcome?>) {
  var made = List<Judgment>()
  finding = find_blame(plan_of(4), mixture => {
    steady: Outcome = if mixture.has(v(1)) and mixture.has(v(3)) { :same_failure } else { :works }
    outcome = if made.size >= 6 and upsets.get(made.size - 6) is some(some(upset)) {
      upset
    } else {
      steady
    }

    made.push(Judgment { mixture, outcome })
    match outcome {
      :works => works
      :same_failure => no_space
      :other_failure => no_memory
    }
  })

  is_flaky = made.any(a => made.any(b => a.mixture == b.mixture and a.outcome != b.outcome))
  expect (finding is :flaky(_, _)) == is_flaky
  if not is_flaky { expect explanation_of(finding).blame.judgments == made }
}

test "two errors that take turns on standard output are flaky" {
  var turns = 0
  finding = find_blame(plan_of(1), mixture => {
    if mixture.is_empty() { return works }
    turns += 1
    output = if turns % 2 == 0 { "FAILED disk\n" } else { "FAILED login\n" }
    Run { ending: :exited(2), output, errors: "make: Error 1\n" }
  })

  expect finding is :flaky(_, _)
}

test "a failure isn't known by a warning that turns out to be harmless" {
  var turns = 0
  finding = find_blame(plan_of(3), mixture => {
    turns += 1
    errors = if mixture.has(v(2)) { "odd locale\n" } else { "" }
    why = if mixture.has(v(0)) { "disk" } else if mixture.has(v(1)) { "login" } else { "" }
    code = if why == "" { 0 } else { 1 }
    Run { ending: :exited(code), output: "{"z".repeat(turns)}\n{why}\n", errors }
  })

  expect finding is :flaky(_, _)
}

test "repeats are flaky just if their errors differ, on either stream" (
  is_full: [Bool; 3],
  is_on_output: Bool,
  has_footer: Bool,
) {
  var turns = 0
  finding = find_blame(plan_of(1), mixture => {
    if mixture.is_empty() { return works }
    turns += 1
    line = "[{turns}] {if is_full[turns % 3] { "no space" } else { "no login" }}\n"
    footer = if has_footer { "make: Error 1\n" } else { "" }
    if is_on_output {
      Run { ending: :exited(2), output: line, errors: footer }
    } else {
      Run { ending: :exited(2), errors: line + footer }
    }
  })

  expect (finding is :flaky(_, _)) == (is_full.has(true) and is_full.has(false))
}

data Mishap { is_crash: Bool, is_full: Bool }

fn Mishap.ending(self) -> Ending {
  if @is_crash { :killed(11) } else { :exited(7) }
}

// The failure needs V0 and V1. One of the mixtures that the answer rests on has the usual mishap,
// but for one run, and prints a number and a name that no other mixture shows to vary.
test "another failure is flaky just if its runs end differently or name different errors" (
  usual: Mishap,
  odd: Mishap,
  is_on_output: Bool,
  has_match: Bool,
) {
  unsteady: List<Setting> = sim.one_of([[v(0)], [v(1)], [v(2)]])
  odd_turn = sim.one_of([1, 2, 3])
  var turns = 0
  plan = Plan { ..plan_of(3), sought: if has_match { "no space" } else { none } }
  finding = find_blame(plan, mixture => {
    if mixture != unsteady {
      return if mixture.has(v(0)) and mixture.has(v(1)) { no_space } else { works }
    }

    turns += 1
    mishap = if turns == odd_turn { odd } else { usual }
    name = ["AbQdEf", "xKQbZr", "qwerty", "pLmNoK"][turns - 1]
    line = "[{4100 + turns}] /tmp/tmp.{name}: {if mishap.is_full { "disk full" } else { "denied" }}"
    run = Run { ending: mishap.ending() }
    if is_on_output { Run { ..run, output: line } } else { Run { ..run, errors: line } }
  })

  if usual.is_crash != odd.is_crash or (usual.is_full != odd.is_full and not has_match) {
    expect finding is :flaky(mixture, runs) and mixture == unsteady and runs.size == turns
  } else {
    expect explanation_of(finding).blame.settings == [v(0), v(1)]
  }
}

// Searches a command that V0 and V1 break, which does `alone(turn)` with just V0.
fn finding_given(chatter: Bool, alone: fn(Int) -> Run) -> NarrowFinding {
  var turns = 0, runs = 0
  find_blame(plan_of(2), mixture => {
    runs += 1
    output = if chatter { "{"z".repeat(runs)}\n" } else { "" }
    if mixture.is_empty() { return Run { ..works, output, errors: "tried 2 times\n" } }
    if mixture == [v(1)] { return Run { ..works, output, errors: "odd locale\n" } }
    if mixture != [v(0)] { return Run { ..no_space, output } }
    turns += 1
    run = alone(turns)
    Run { ..run, output: output + run.output }
  })
}

test "a put-back isn't flaky for a harmless line, or for output that the search leaves out" {
  finding = finding_given(each(false, true), turn => {
    warning = if turn % 2 == 0 { "odd locale\n" } else { "" }
    Run { ending: :exited(7), errors: "tried {turn} times\n{warning}" }
  })

  expect finding is :explained(_)
}

test "a put-back that has a new error on standard output each time is flaky" {
  finding = finding_given(false, turn => {
    Run {
      ending: :exited(7),
      output: ["full", "gone", "busy", "lost"][turn - 1],
      errors: "odd locale",
    }
  })

  expect finding is :flaky(mixture, _) and mixture == [v(0)]
}
