// Narrows the differences down by running mixtures. It starts no process itself: `run` is given the
// settings to take from the failing launch, and returns what the command did.
import ./evidence { Repeats }
import ./failure { Matcher, Outcome, Run, Symptom }
import ./launch { Setting }
import ./narrow_evidence { Blame, Trial }
import ./paring
import ./quotations { Variable }

pub data Plan {
  differences: List<Setting>,
  repeats: Repeats,
  variables: List<Variable> = [],  // the variables that differ
  sought: Text? = none,            // a text that marks the failure
}

pub type NarrowFinding =
  | explained(Explanation)
  | flaky(mixture: List<Setting>, runs: List<Run>)
  | working_launch_fails(Run)
  | failing_launch_works
  | sought_text_missing(Run)

pub data Explanation {
  blame: Blame,
  matcher: Matcher,  // as it was when the trials were judged
  original: Result,
  put_back: List<Result>,  // one for each blamed difference
  remainder: Result,       // the failing launch, with all the blamed differences put back
}

pub data Result { outcome: Outcome, run: Run, telling_lines: List<Text> }

// One run of the command.
pub data Attempt { mixture: List<Setting>, run: Run }

// The claims here only see the runs that go through this.
fn attempt<E>(mixture: [Setting], run: fn([Setting]) -> Run fails E) -> Attempt {
  claim if succeeds { result.mixture == mixture }

  Attempt { mixture, run: run(mixture) }
}

// Every run that the function has made so far, in order.
spec fn attempts_made() -> [Attempt] { attempt.calls.filter_map(call => call.result) }

// Says whether an explanation tells of exactly these runs, with none left out or made up.
spec fn Explanation.rests_on(self, plan: Plan, attempts: [Attempt]) -> Bool {
  blamed = @blame.settings
  @blame.repeats == plan.repeats
    and (every setting in blamed { plan.differences.has(setting) })
    and @blame.trials.size == attempts.size
    and (every at, made in attempts {
      @blame.trials[at].mixture == made.mixture
        and @matcher.judges(made.run, @blame.trials[at].outcome)
    })
    and (every line in @matcher.harmless {
      any made in attempts { @matcher.is_cleared_by(line, made.run) }
    })
    and (any made in attempts {
      made.mixture == plan.differences and @matcher.sees(made.run, @matcher.original)
    })
    and @original.tells_of(plan.differences, @matcher, attempts)
    and @remainder.tells_of(
      plan.differences.filter(setting => not blamed.has(setting)),
      @matcher,
      attempts,
    )
    and @put_back.size == blamed.size
    and every at, setting in blamed {
      @put_back[at].tells_of(blamed.filter(other => other != setting), @matcher, attempts)
    }
}

spec fn Result.tells_of(self, mixture: [Setting], matcher: Matcher, attempts: [Attempt]) -> Bool {
  matcher.judges(@run, @outcome)
    and any made in attempts { made.mixture == mixture and made.run == @run }
}

// Says whether the same settings always gave the same exit code, signal or hang.
spec fn end_alike(attempts: [Attempt]) -> Bool {
  every a in attempts {
    every b in attempts { a.mixture != b.mixture or a.run.ending == b.run.ending }
  }
}

pub fn find_blame<E>(plan: Plan, run: fn([Setting]) -> Run fails E) -> NarrowFinding {
  claim if succeeds and result is :explained(found) { found.rests_on(plan, attempts_made()) }
  claim if succeeds and result is :explained(_) { end_alike(attempts_made()) }

  first = attempt_repeatedly([], plan.repeats, run)
  working = first.map(made => made.run)
  if not working.any(each => each.worked()) { return :working_launch_fails(working[0]) }
  if not working.all(each => each.worked()) { return :flaky([], working) }

  second = attempt_repeatedly(plan.differences, plan.repeats, run)
  failing = second.map(made => made.run)
  if failing.all(each => each.worked()) { return :failing_launch_works }
  matcher = Matcher.for_runs(working, failing, plan.variables, plan.sought)
    else return :flaky(plan.differences, failing)

  if plan.sought is not none and matcher.symptom(failing[0]).lines.is_empty() {
    return :sought_text_missing(failing[0])
  }

  attempts = first + second
  prove attempts == attempts_made()
  symptoms = attempts.map(made => matcher.symptom(made.run))
  var search = Search { matcher, attempts, symptoms }
  search.explain(plan, run)
}

fn attempt_repeatedly<E>(
  mixture: [Setting],
  repeats: Repeats,
  run: fn([Setting]) -> Run fails E,
) -> List<Attempt> {
  claim if succeeds { result == attempts_made() and result.size == repeats }
  claim if succeeds {
    every made in result { made.mixture == mixture }
  }

  var attempts = List<Attempt>()
  for done in 0..repeats {
    invariant attempts == attempts_made() and attempts.size == done

    attempts.push(attempt(mixture, run))
  }

  attempts
}

// Outcomes aren't kept, since what the matcher learns later can turn another failure into the same.
type Search { matcher: Matcher, attempts: List<Attempt>, symptoms: List<Symptom> }
  claim @symptoms.size == @attempts.size
    and every at, made in @attempts { @matcher.sees(made.run, @symptoms[at]) }
  claim every line in @matcher.harmless {
    any made in @attempts { @matcher.is_cleared_by(line, made.run) }
  }

// Says whether the search has only added the runs that were made, and what they showed harmless.
spec fn Search.continues(self, earlier: Search) -> Bool {
  @attempts == earlier.attempts + attempts_made() and @matcher.reads_as(earlier.matcher)
}

fn Search.explain<E>(edit self, plan: Plan, run: fn([Setting]) -> Run fails E) -> NarrowFinding {
  proved require any made in @attempts {
    made.mixture == plan.differences and @matcher.sees(made.run, @matcher.original)
  }

  claim if succeeds { @continues(old self) }
  claim if succeeds and result is :explained(found) { found.rests_on(plan, @attempts) }
  claim if succeeds and result is :explained(_) { end_alike(@attempts) }

  var suspects = copy plan.differences
  loop {
    // Each round only adds to the record of trials.
    invariant @continues(old self)

    suspects = @pare(suspects, run)
    put_backs = suspects.map(suspect => narrow_evidence.put_back(suspects, suspect))
    remainder = plan.differences.filter(setting => not suspects.has(setting))
    var checks = [copy suspects] + put_backs
    checks.push_unique(remainder)
    @repeat(checks, plan.repeats, run)

    trials = @trials()
    if narrow_evidence.find_flaky(trials) is some(mixture) {
      return :flaky(mixture, @runs_of(mixture))
    }

    if @matcher.is_blind() { return :flaky(plan.differences, @runs_of(plan.differences)) }
    if @find_unsteady(plan) is some(mixture) { return :flaky(mixture, @runs_of(mixture)) }

    // This only fails if the checks have just shown a line to be harmless, and so a suspect to be
    // spare. The next round drops that suspect, so the loop ends.
    blame = Blame.of(suspects, trials, plan.repeats) else continue
    return :explained(Explanation {
      blame,
      matcher: @matcher,
      original: @result(plan.differences),
      put_back: put_backs.map(mixture => @result(mixture)),
      remainder: @result(remainder),
    })
  }
}

// The mixtures take turns, so that an outage which begins or ends meanwhile shows up as flakiness.
fn Search.repeat<E>(
  edit self,
  mixtures: [List<Setting>],
  repeats: Repeats,
  run: fn([Setting]) -> Run fails E,
) {
  claim if succeeds { @continues(old self) }

  for _ in 0..repeats {
    invariant @continues(old self)

    for mixture in mixtures { @note(attempt(mixture, run)) }
  }
}

// Returns a mixture that has failed in two ways. If neither was the original's, its outcomes are
// all the same.
fn Search.find_unsteady(self, plan: Plan) -> List<Setting>? {
  claim if result is none { end_alike(@attempts) }

  for a in @attempts {
    if @attempts.any(b => a.run.ending != b.run.ending and a.mixture == b.mixture) {
      return a.mixture
    }
  }

  worked = @attempts.filter(made => made.run.worked()).map(made => made.run)
  for mixture in Set.of(@attempts.map(made => made.mixture)) {
    if @matcher.outcome(@symptoms[@first_of(mixture)]) is not :other_failure { continue }
    runs = @runs_of(mixture)
    if runs.size > 1 and not @matcher.finds_alike(runs, worked, plan.variables) { return mixture }
  }

  none
}

fn Search.trials(self) -> List<Trial> {
  claim result.size == @attempts.size and every at, made in @attempts {
    result[at].mixture == made.mixture and @matcher.judges(made.run, result[at].outcome)
  }

  List.filled_by(@attempts.size, at => {
    Trial { mixture: @attempts[at].mixture, outcome: @matcher.outcome(@symptoms[at]) }
  })
}

// Puts back suspects for as long as the failure stays.
fn Search.pare<E>(
  edit self,
  take suspects: List<Setting>,
  run: fn([Setting]) -> Run fails E,
) -> List<Setting> {
  claim if succeeds { @continues(old self) }
  claim if succeeds {
    every setting in result { (old suspects).has(setting) }
  }

  var left = paring.start(suspects)
  while left.proposal() is some(rest) { left.answer(@reproduces(rest, run)) }

  left.items
}

fn Search.reproduces<E>(edit self, mixture: [Setting], run: fn([Setting]) -> Run fails E) -> Bool {
  claim if succeeds { @continues(old self) }

  if not @attempts.any(made => made.mixture == mixture) { @note(attempt(mixture, run)) }
  @matcher.outcome(@symptoms[@first_of(mixture)]) is :same_failure
}

fn Search.note(edit self, take made: Attempt) {
  claim @attempts == old @attempts + [old made] and @matcher.reads_as(old @matcher)

  symptom = @matcher.symptom(made.run)
  @matcher.learn_from(symptom)
  @attempts.push(made)
  @symptoms.push(symptom)
}

fn Search.runs_of(self, mixture: [Setting]) -> List<Run> {
  @attempts.filter(made => made.mixture == mixture).map(made => made.run)
}

fn Search.first_of(self, mixture: [Setting]) -> Size {
  @attempts.find_where(made => made.mixture == mixture) else panic("the mixture has been run")
}

fn Search.result(self, mixture: [Setting]) -> Result {
  claim result.tells_of(mixture, @matcher, @attempts)

  at = @first_of(mixture)
  run = @attempts[at].run
  Result {
    outcome: @matcher.outcome(@symptoms[at]),
    run,
    telling_lines: @matcher.telling_lines(run),
  }
}
