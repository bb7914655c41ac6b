// Narrows the differences down by running mixtures. It starts no process itself: `run` is given the
// settings to take from the failing launch, and returns what the command did.
import ./evidence { Repeats, Trial }
import ./failure { Matcher, Outcome, Run, Symptom }
import ./launch { Setting }
import ./narrow_evidence { Blame, Judgment }
import ./paring
import ./quotations { DifferingVariable }

pub data Plan {
  differences: List<Setting>,
  repeats: Repeats,
  variables: List<DifferingVariable> = [],  // the variables that differ
  sought: Text? = none,                     // a text that marks the failure
}

pub type NarrowFinding =
  | explained(Explanation)
  | flaky(mixture: List<Setting>, runs: List<Run>)
  | working_launch_fails(Run)
  | failing_launch_works
  | sought_text_missing(Run)

pub data Explanation {
  blame: Blame,
  matcher: Matcher,  // as it was when the trials were judged
  original: Result,
  put_back: List<Result>,  // one for each blamed difference
  remainder: Result,       // the failing launch, with all the blamed differences put back
}

pub data Result { outcome: Outcome, run: Run, telling_lines: List<Text> }

// A trial is known by the differences that it took from the failing launch.
type MixtureTrial = Trial<List<Setting>>

// The claims here only see the runs that go through this.
fn run_trial<E>(mixture: [Setting], run: fn([Setting]) -> Run fails E) -> MixtureTrial {
  claim if succeeds { result.under == mixture }

  Trial { under: mixture, run: run(mixture) }
}

// Every run that the function has made so far, in order.
spec fn trials_made() -> [MixtureTrial] { run_trial.calls.filter_map(call => call.result) }

// Says whether an explanation tells of exactly these runs, with none left out or made up.
spec fn Explanation.rests_on(self, plan: Plan, trials: [MixtureTrial]) -> Bool {
  blamed = @blame.settings
  @blame.repeats == plan.repeats
    and (every setting in blamed { plan.differences.has(setting) })
    and @blame.judgments.size == trials.size
    and (every at, trial in trials {
      @blame.judgments[at].mixture == trial.under
        and @matcher.judges(trial.run, @blame.judgments[at].outcome)
    })
    and (every line in @matcher.harmless {
      any trial in trials { @matcher.is_cleared_by(line, trial.run) }
    })
    and (any trial in trials {
      trial.under == plan.differences and @matcher.sees(trial.run, @matcher.original)
    })
    and @original.tells_of(plan.differences, @matcher, trials)
    and @remainder.tells_of(
      plan.differences.filter(setting => not blamed.has(setting)),
      @matcher,
      trials,
    )
    and @put_back.size == blamed.size
    and every at, setting in blamed {
      @put_back[at].tells_of(blamed.filter(other => other != setting), @matcher, trials)
    }
}

spec fn Result.tells_of(
  self,
  mixture: [Setting],
  matcher: Matcher,
  trials: [MixtureTrial],
) -> Bool {
  matcher.judges(@run, @outcome)
    and any trial in trials { trial.under == mixture and trial.run == @run }
}

// Says whether the same settings always gave the same exit code, signal or hang.
spec fn end_alike(trials: [MixtureTrial]) -> Bool {
  every a in trials {
    every b in trials { a.under != b.under or a.run.ending == b.run.ending }
  }
}

pub fn find_blame<E>(plan: Plan, run: fn([Setting]) -> Run fails E) -> NarrowFinding {
  claim if succeeds and result is :explained(found) { found.rests_on(plan, trials_made()) }
  claim if succeeds and result is :explained(_) { end_alike(trials_made()) }

  first = run_trials([], plan.repeats, run)
  working = first.map(trial => trial.run)
  if not working.any(each => each.worked()) { return :working_launch_fails(working[0]) }
  if not working.all(each => each.worked()) { return :flaky([], working) }

  second = run_trials(plan.differences, plan.repeats, run)
  failing = second.map(trial => trial.run)
  if failing.all(each => each.worked()) { return :failing_launch_works }
  matcher = Matcher.for_runs(working, failing, plan.variables, plan.sought)
    else return :flaky(plan.differences, failing)

  if plan.sought is not none and matcher.symptom(failing[0]).lines.is_empty() {
    return :sought_text_missing(failing[0])
  }

  trials = first + second
  prove trials == trials_made()
  symptoms = trials.map(trial => matcher.symptom(trial.run))
  var search = Search { matcher, trials, symptoms }
  search.explain(plan, run)
}

fn run_trials<E>(
  mixture: [Setting],
  repeats: Repeats,
  run: fn([Setting]) -> Run fails E,
) -> List<MixtureTrial> {
  claim if succeeds { result == trials_made() and result.size == repeats }
  claim if succeeds {
    every trial in result { trial.under == mixture }
  }

  var trials = List<MixtureTrial>()
  for done in 0..repeats {
    invariant trials == trials_made() and trials.size == done

    trials.push(run_trial(mixture, run))
  }

  trials
}

// Outcomes aren't kept, since what the matcher learns later can turn another failure into the same.
type Search { matcher: Matcher, trials: List<MixtureTrial>, symptoms: List<Symptom> }
  claim @symptoms.size == @trials.size
    and every at, trial in @trials { @matcher.sees(trial.run, @symptoms[at]) }
  claim every line in @matcher.harmless {
    any trial in @trials { @matcher.is_cleared_by(line, trial.run) }
  }

// Says whether the search has only added the runs that were made, and what they showed harmless.
spec fn Search.continues(self, earlier: Search) -> Bool {
  @trials == earlier.trials + trials_made() and @matcher.reads_as(earlier.matcher)
}

fn Search.explain<E>(edit self, plan: Plan, run: fn([Setting]) -> Run fails E) -> NarrowFinding {
  proved require any trial in @trials {
    trial.under == plan.differences and @matcher.sees(trial.run, @matcher.original)
  }

  claim if succeeds { @continues(old self) }
  claim if succeeds and result is :explained(found) { found.rests_on(plan, @trials) }
  claim if succeeds and result is :explained(_) { end_alike(@trials) }

  var suspects = copy plan.differences
  loop {
    // Each round only adds to the record of trials.
    invariant @continues(old self)

    suspects = @pare(suspects, run)
    put_backs = suspects.map(suspect => narrow_evidence.put_back(suspects, suspect))
    remainder = plan.differences.filter(setting => not suspects.has(setting))
    var checks = [copy suspects] + put_backs
    checks.push_unique(remainder)
    @repeat(checks, plan.repeats, run)

    judgments = @judgments()
    if narrow_evidence.find_flaky(judgments) is some(mixture) {
      return :flaky(mixture, @runs_of(mixture))
    }

    if @matcher.is_blind() { return :flaky(plan.differences, @runs_of(plan.differences)) }
    if @find_unsteady(plan) is some(mixture) { return :flaky(mixture, @runs_of(mixture)) }

    // This only fails if the checks have just shown a line to be harmless, and so a suspect to be
    // spare. The next round drops that suspect, so the loop ends.
    blame = Blame.of(suspects, judgments, plan.repeats) else continue
    return :explained(Explanation {
      blame,
      matcher: @matcher,
      original: @result(plan.differences),
      put_back: put_backs.map(mixture => @result(mixture)),
      remainder: @result(remainder),
    })
  }
}

// The mixtures take turns, so that an outage which begins or ends meanwhile shows up as flakiness.
fn Search.repeat<E>(
  edit self,
  mixtures: [List<Setting>],
  repeats: Repeats,
  run: fn([Setting]) -> Run fails E,
) {
  claim if succeeds { @continues(old self) }

  for _ in 0..repeats {
    invariant @continues(old self)

    for mixture in mixtures { @note(run_trial(mixture, run)) }
  }
}

// Returns a mixture that has failed in two ways. If neither was the original's, its outcomes are
// all the same.
fn Search.find_unsteady(self, plan: Plan) -> List<Setting>? {
  claim if result is none { end_alike(@trials) }

  for a in @trials {
    if @trials.any(b => a.run.ending != b.run.ending and a.under == b.under) { return a.under }
  }

  worked = @trials.filter(trial => trial.run.worked()).map(trial => trial.run)
  for mixture in Set.of(@trials.map(trial => trial.under)) {
    if @matcher.outcome(@symptoms[@first_of(mixture)]) is not :other_failure { continue }
    runs = @runs_of(mixture)
    if runs.size > 1 and not @matcher.finds_alike(runs, worked, plan.variables) { return mixture }
  }

  none
}

fn Search.judgments(self) -> List<Judgment> {
  claim result.size == @trials.size and every at, trial in @trials {
    result[at].mixture == trial.under and @matcher.judges(trial.run, result[at].outcome)
  }

  List.filled_by(@trials.size, at => {
    Judgment { mixture: @trials[at].under, outcome: @matcher.outcome(@symptoms[at]) }
  })
}

// Puts back suspects for as long as the failure stays.
fn Search.pare<E>(
  edit self,
  take suspects: List<Setting>,
  run: fn([Setting]) -> Run fails E,
) -> List<Setting> {
  claim if succeeds { @continues(old self) }
  claim if succeeds {
    every setting in result { (old suspects).has(setting) }
  }

  var left = paring.start(suspects)
  while left.proposal() is some(rest) { left.answer(@reproduces(rest, run)) }

  left.items
}

fn Search.reproduces<E>(edit self, mixture: [Setting], run: fn([Setting]) -> Run fails E) -> Bool {
  claim if succeeds { @continues(old self) }

  if not @trials.any(trial => trial.under == mixture) { @note(run_trial(mixture, run)) }
  @matcher.outcome(@symptoms[@first_of(mixture)]) is :same_failure
}

fn Search.note(edit self, take trial: MixtureTrial) {
  claim @trials == old @trials + [old trial] and @matcher.reads_as(old @matcher)

  symptom = @matcher.symptom(trial.run)
  @matcher.learn_from(symptom)
  @trials.push(trial)
  @symptoms.push(symptom)
}

fn Search.runs_of(self, mixture: [Setting]) -> List<Run> {
  @trials.filter(trial => trial.under == mixture).map(trial => trial.run)
}

fn Search.first_of(self, mixture: [Setting]) -> Size {
  @trials.find_where(trial => trial.under == mixture) else panic("the mixture has been run")
}

fn Search.result(self, mixture: [Setting]) -> Result {
  claim result.tells_of(mixture, @matcher, @trials)

  at = @first_of(mixture)
  run = @trials[at].run
  Result {
    outcome: @matcher.outcome(@symptoms[at]),
    run,
    telling_lines: @matcher.telling_lines(run),
  }
}
