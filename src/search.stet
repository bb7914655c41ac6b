// Narrows the differences down by running mixtures. It starts no process itself: `run` is given the
// settings to take from the failing launch, and returns what the command did.
import ./evidence { Blame, Repeats, Trial }
import ./failure { Focus, Matcher, Outcome, Run, Symptom }
import ./launch { Setting }
import ./wording { Variable }

pub data Plan {
  differences: List<Setting>,
  repeats: Repeats,
  variables: List<Variable> = [],  // the variables that differ
  sought: Text? = none,            // a text that marks the failure
}

pub type Finding =
  | explained(Explanation)
  | flaky(mixture: List<Setting>, runs: List<Run>)
  | working_launch_fails(Run)
  | failing_launch_works
  | sought_text_missing(Run)

pub data Explanation {
  blame: Blame,
  focus: Focus,
  original: Result,
  put_back: List<Result>,  // one for each blamed difference
  remainder: Result,       // the failing launch, with all the blamed differences put back
}

pub data Result { outcome: Outcome, run: Run, telling_lines: List<Text> }

pub fn investigate<E>(plan: Plan, run: fn([Setting]) -> Run fails E) -> Finding {
  var working = List<Run>(), failing = List<Run>()
  for _ in 0..plan.repeats { working.push(run([])) }
  if not working.any(each => each.worked()) { return :working_launch_fails(working[0]) }
  if not working.all(each => each.worked()) { return :flaky([], working) }

  for _ in 0..plan.repeats { failing.push(run(plan.differences)) }
  if failing.all(each => each.worked()) { return :failing_launch_works }
  matcher = Matcher.for_runs(working, failing, plan.variables, plan.sought)
    else return :flaky(plan.differences, failing)

  if plan.sought is not none and matcher.symptom(failing[0]).lines.is_empty() {
    return :sought_text_missing(failing[0])
  }

  var search = Search { matcher, observations: [] }
  for each in working { search.note([], each) }
  for each in failing { search.note(plan.differences, each) }
  search.explain(plan, run)
}

// Outcomes aren't kept, since what the matcher learns later can turn another failure into the same.
type Observation { mixture: List<Setting>, run: Run, symptom: Symptom }
type Search { matcher: Matcher, observations: List<Observation> }

fn Search.explain<E>(edit self, plan: Plan, run: fn([Setting]) -> Run fails E) -> Finding {
  var suspects = copy plan.differences
  loop {
    suspects = @narrow(suspects, run)
    put_backs = suspects.map(suspect => evidence.put_back(suspects, suspect))
    remainder = plan.differences.filter(setting => not suspects.has(setting))
    var checks = [copy suspects] + put_backs
    checks.push_unique(remainder)

    // These take turns, so that an outage which begins or ends meanwhile shows up as flakiness.
    for _ in 0..plan.repeats {
      for mixture in checks { @note(mixture, run(mixture)) }
    }

    trials = @observations.map(seen => {
      Trial { mixture: seen.mixture, outcome: @matcher.outcome(seen.symptom) }
    })

    if evidence.find_flaky(trials) is some(mixture) {
      runs = @observations.filter(seen => seen.mixture == mixture).map(seen => seen.run)
      return :flaky(mixture, runs)
    }

    // This only fails if the checks have just shown a line to be harmless, and so a suspect to be
    // spare. The next round drops that suspect, so the loop ends.
    blame = Blame.of(suspects, trials, plan.repeats) else continue
    return :explained(Explanation {
      blame,
      focus: @matcher.focus,
      original: @result(plan.differences),
      put_back: put_backs.map(mixture => @result(mixture)),
      remainder: @result(remainder),
    })
  }
}

// Puts back ever smaller groups of suspects, for as long as the failure stays, until none can be
// spared. A few culprits among n differences take about 2 log n trials each.
fn Search.narrow<E>(
  edit self,
  take suspects: List<Setting>,
  run: fn([Setting]) -> Run fails E,
) -> List<Setting> {
  var group = suspects.size
  loop {
    group = max(min(group, suspects.size).ceil_div(2), 1)
    size_before = suspects.size
    var at = 0
    while at < suspects.size {
      rest = suspects[..at] + suspects[min(at + group, suspects.size)..]
      if @reproduces(rest, run) { suspects = rest } else { at += group }
    }

    if group == 1 and suspects.size == size_before { return suspects }
  }
}

fn Search.reproduces<E>(edit self, mixture: [Setting], run: fn([Setting]) -> Run fails E) -> Bool {
  if not @observations.any(seen => seen.mixture == mixture) { @note(mixture, run(mixture)) }
  @matcher.outcome(@first_of(mixture).symptom) is :same_failure
}

fn Search.note(edit self, mixture: [Setting], run: Run) {
  symptom = @matcher.symptom(run)
  @matcher.learn_from(symptom)
  @observations.push(Observation { mixture, run, symptom })
}

fn Search.first_of(self, mixture: [Setting]) -> read Observation {
  @observations.first_where(seen => seen.mixture == mixture) else panic("the mixture has been run")
}

fn Search.result(self, mixture: [Setting]) -> Result {
  seen = @first_of(mixture)
  Result {
    outcome: @matcher.outcome(seen.symptom),
    run: seen.run,
    telling_lines: @matcher.telling_lines(seen.run),
  }
}
