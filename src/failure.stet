// Decides whether a run failed the way the original did.
import ./quotations { DifferingVariable }
import ./reduction { Reducer }

pub type Ending = exited(Int) | killed(Int) | timed_out

// How one run of the command ended, and the end of what it wrote to each stream. `earlier` has the
// lines just before those ends, if a stream was too long to keep.
pub data Run { ending: Ending, output: Text = "", errors: Text = "", earlier: Text = "" }

pub fn Run.worked(self) -> Bool { @ending is :exited(0) }

fn Run.both_streams(self) -> Text {
  claim result == @output + "\n" + @errors

  "{@output}\n{@errors}"
}

// The part of a run that's compared. The ends of two long streams seldom begin at the same line, so
// one run's `lines` may be among the other's `earlier` ones.
pub data Symptom { ending: Ending, lines: Set<Text>, earlier: Set<Text> }

fn Symptom.has(self, line: Text) -> Bool { @lines.has(line) or @earlier.has(line) }

pub type Outcome = works | same_failure | other_failure

// `harmless` has the lines that runs which worked have printed. Without it, a difference that only
// adds a warning would seem to be part of the failure.
pub fn outcome(seen: Symptom, original: Symptom, harmless: Set<Text>) -> Outcome {
  claim (result == :works) == (seen.ending == :exited(0))
  claim (result == :same_failure)
    == (seen.ending != :exited(0) and seen.ending == original.ending and every line: Text {
      harmless.has(line)
        or seen.lines.has(line) == original.lines.has(line)
        or (seen.lines.has(line) and original.earlier.has(line))
        or (original.lines.has(line) and seen.earlier.has(line))
    })

  if seen.ending is :exited(0) { return :works }
  if seen.ending != original.ending { return :other_failure }
  for line in seen.lines {
    if not harmless.has(line) and not original.has(line) { return :other_failure }
  }

  for line in original.lines {
    if not harmless.has(line) and not seen.has(line) { return :other_failure }
  }

  :same_failure
}

// What is compared besides the ending: both streams, standard error, or whether a text appears.
pub type Focus = all_output | errors | text(Text)

pub type Matcher {
  pub readonly focus: Focus,
  pub readonly reducer: Reducer,
  pub readonly original: Symptom,
  pub readonly harmless: Set<Text>,
}

// Says whether two matchers differ in nothing but their harmless lines.
pub spec fn Matcher.reads_as(self, other: Matcher) -> Bool {
  @focus == other.focus
    and identical(@reducer, other.reducer)
    and identical(@original, other.original)
}

// Says whether `seen` is the part of `run` that's compared.
pub spec fn Matcher.sees(self, run: Run, seen: Symptom) -> Bool {
  @focus.symptom(@reducer, run) returns _ and identical(@focus.symptom(@reducer, run), seen)
}

pub spec fn Matcher.judges(self, run: Run, verdict: Outcome) -> Bool {
  @focus.symptom(@reducer, run) returns _ and verdict == @outcome(@focus.symptom(@reducer, run))
}

// Says whether `run` is what it takes to make a line harmless.
pub spec fn Matcher.is_cleared_by(self, line: Text, run: Run) -> Bool {
  run.ending == :exited(0)
    and @focus.symptom(@reducer, run) returns _
    and @focus.symptom(@reducer, run).lines.has(line)
}

// Says whether this takes the repeats of the failing launch for one failure, and has learned of no
// harmless line but from `working`.
spec fn Matcher.is_for(self, working: [Run], failing: [Run], sought: Text?) -> Bool {
  failing.first() is some(first)
    and @sees(first, @original)
    and (every run in failing { @judges(run, :same_failure) })
    and (every line in @harmless {
      any run in working { @is_cleared_by(line, run) }
    })
    and if sought is some(text) { @focus == :text(text) } else { @focus is not :text(_) }
}

// Returns the matcher that knows the failure of the failing launch's repeats, or none if they're
// not one failure or have nothing to be known by. `sought` is a text that the user knows it by.
pub fn Matcher.for_runs(
  working: [Run],
  failing: [Run],
  variables: [DifferingVariable],
  sought: Text?,
) -> Matcher? {
  require not failing.is_empty()
  claim if result is some(matcher) { matcher.is_for(working, failing, sought) }

  matcher = try strictest_matcher(working, failing, variables, sought)
  if matcher.is_blind() { none } else { matcher }
}

// Returns the strictest matcher under which the runs of `failing` are all one failure, if any is.
fn strictest_matcher(
  working: [Run],
  failing: [Run],
  variables: [DifferingVariable],
  sought: Text?,
) -> Matcher? {
  require not failing.is_empty()
  claim if result is some(matcher) { matcher.is_for(working, failing, sought) }

  choices: List<Focus> = if sought is some(text) { [:text(text)] } else { [:all_output, :errors] }
  for focus in choices {
    texts = failing.map(run => focus.text_of(run))
    reducer = Reducer(variables, texts, working.map(run => focus.text_of(run)))
    original = focus.symptom(reducer, failing[0])
    var matcher = Matcher { focus, reducer, original, harmless: Set() }
    for run in working {
      invariant every line in matcher.harmless {
        any done in working { matcher.is_cleared_by(line, done) }
      }

      matcher.learn_from(matcher.symptom(run))
    }

    if failing.all(run => matcher.judge(run) is :same_failure) { return matcher }

    // Output that comes up again isn't chatter to leave out, but one of several failures.
    if focus is :all_output and matcher.sees_two_alike(failing) { return none }
  }

  none
}

// Says whether the repeats of some other failure name the same errors. They're compared as the
// failing launch's were, so it's they that show what varies. `worked` are the runs that worked.
pub fn Matcher.finds_alike(
  self,
  runs: [Run],
  worked: [Run],
  variables: [DifferingVariable],
) -> Bool {
  require not runs.is_empty()

  if @focus is :text(_) { return true }

  // Most are alike even with their harmless lines, which take long to find.
  if strictest_matcher([], runs, variables, none)?.focus == :all_output { return true }
  theirs = strictest_matcher(worked, runs, variables, none) else return false

  // If this search leaves out standard output anyway, they needn't say anything else.
  @focus is :errors or not theirs.is_blind()
}

// A command that says nothing telling on standard error can't be known by it.
pub fn Matcher.is_blind(self) -> Bool { @focus is :errors and @harmless.has_all(@original.lines) }

fn Matcher.sees_two_alike(self, runs: [Run]) -> Bool {
  Set.of(runs.map(run => @symptom(run).lines.keys().sorted())).size < runs.size
}

fn Focus.text_of(self, run: Run) -> Text {
  if self is :errors { run.errors } else { run.both_streams() }
}

fn Focus.symptom(self, reducer: Reducer, run: Run) -> Symptom {
  claim result.ending == run.ending

  // Every line of standard error counts, and of standard output too unless it's left out.
  claim every line: Text {
    result.lines.has(line) == match self {
      :all_output => line != "" and reducer.reduce(run.both_streams()).has(line)
      :errors => line != "" and reducer.reduce(run.errors).has(line)
      :text(sought) => line == sought and run.both_streams().contains(sought)
    }
  }

  claim every line: Text {
    result.earlier.has(line) == (self is not :text(_) and reducer.reduce(run.earlier).has(line))
  }

  text = @text_of(run)
  lines: List<Text> = match self {
    :text(sought) => if text.contains(sought) { [sought] } else { [] }
    :all_output | :errors => reducer.reduce(text).filter(line => not line.is_empty())
  }

  earlier: List<Text> = if self is :text(_) { [] } else { reducer.reduce(run.earlier) }
  Symptom { ending: run.ending, lines: Set.of(lines), earlier: Set.of(earlier) }
}

pub fn Matcher.symptom(self, run: Run) -> Symptom {
  claim @sees(run, result)

  @focus.symptom(@reducer, run)
}

pub fn Matcher.outcome(self, seen: Symptom) -> Outcome { outcome(seen, @original, @harmless) }

pub fn Matcher.judge(self, run: Run) -> Outcome { @outcome(@symptom(run)) }

// Notes the lines of a run that worked. The text that the user gave always counts.
pub fn Matcher.learn_from(edit self, seen: Symptom) {
  claim @reads_as(old self)
  claim every line: Text {
    @harmless.has(line)
      == ((old @harmless).has(line)
        or (seen.ending == :exited(0) and @focus is not :text(_) and seen.lines.has(line)))
  }

  if seen.ending is :exited(0) and @focus is not :text(_) { @harmless.add_all(seen.lines) }
}

// Returns the lines that mark a run's failure, as they were printed.
pub fn Matcher.telling_lines(self, run: Run) -> List<Text> {
  text = @focus.text_of(run)
  if @focus is :text(sought) {
    return text.lines().filter(line => line.contains(sought)).map(line => "{line}")
  }

  reduced = @reducer.reduce(text)
  var telling = List<Text>()
  for at, line in text.lines() {
    if not reduced[at].is_empty() and not @harmless.has(reduced[at]) { telling.push(line) }
  }

  telling
}
