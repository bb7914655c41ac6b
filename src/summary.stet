// Picks out what the report tells. Every text here is Masked, and the report is worded from nothing
// else, so it has no way to reach a value, a name or a line of output as it really was.
import ./evidence { Repeats }
import ./failure { Ending, Outcome, Run }
import ./fix_evidence { Fix }
import ./fix_search { FixFinding }
import ./launch { Launch, Limit, Resource, Setting, Signal, Umask }
import ./launches { Change, Launches }
import ./lists
import ./narrow_search { Explanation, NarrowFinding, Plan, Result }
import ./secrets { Masked, Secrets }

// How much of a run's output is quoted.
const quoted_lines = 6

// The launches as they were captured, and the secrets that mustn't be shown.
pub data Captures { launches: Launches, secrets: Secrets }

// A setting, as it may be shown.
pub type Name = variable(Masked) | limit(Resource) | umask | signal(Signal)

pub type Value = unset | text(Masked) | limit(Limit) | umask(Umask) | is_ignored(Bool)
pub data Difference { name: Name, working: Value, failing: Value, entries: Entries }

// How the entries of a list differ. It's empty for any other setting.
pub data Entries { lacks: List<Masked> = [], adds: List<Masked> = [], is_reordered: Bool = false }

// How a run ended, and the last of its lines.
pub data Quote { ending: Ending, lines: List<Masked>, is_shortened: Bool }

pub data Verdict { outcome: Outcome, quote: Quote }
pub data Cause { difference: Difference, put_back: Verdict }

pub data Answer {
  original: Quote,
  is_output_ignored: Bool,
  differences: Size,
  repeats: Repeats,
  causes: List<Cause>,
  remainder: Verdict,
}

// One change of a fix. `needs` is the new value, or else the entries to put in front.
pub data Remedy { name: Name, failing: Value, needs: Value, is_in_front: Bool, without: Quote }

pub data Offer { differences: Size, repeats: Repeats, remedies: List<Remedy> }

pub type Mixture =
  | working
  | failing
  | between(List<Name>)  // the working launch, with these from the failing one
  | changed(List<Name>)  // the failing launch, with changes to these

pub type Summary =
  | explained(Answer)
  | fixed(Offer)
  | flaky(Mixture, List<Quote>)
  | working_launch_fails(Quote)
  | failing_launch_works(Repeats)
  | sought_text_missing(Quote)

pub spec fn Name.hides(self, secrets: Secrets) -> Bool {
  if self is :variable(name) { secrets.are_hidden_in(name) }
}

spec fn Value.hides(self, secrets: Secrets) -> Bool {
  if self is :text(text) { secrets.are_hidden_in(text) }
}

spec fn Entries.hides(self, secrets: Secrets) -> Bool {
  (every entry in @lacks { secrets.are_hidden_in(entry) })
    and every entry in @adds { secrets.are_hidden_in(entry) }
}

spec fn Difference.hides(self, secrets: Secrets) -> Bool {
  @name.hides(secrets)
    and @working.hides(secrets)
    and @failing.hides(secrets)
    and @entries.hides(secrets)
}

spec fn Quote.hides(self, secrets: Secrets) -> Bool {
  every line in @lines { secrets.are_hidden_in(line) }
}

spec fn Remedy.hides(self, secrets: Secrets) -> Bool {
  @name.hides(secrets)
    and @failing.hides(secrets)
    and @needs.hides(secrets)
    and @without.hides(secrets)
}

spec fn Summary.hides(self, secrets: Secrets) -> Bool {
  match self {
    :explained(answer) => {
      answer.original.hides(secrets)
        and answer.remainder.quote.hides(secrets)
        and every cause in answer.causes {
          cause.difference.hides(secrets) and cause.put_back.quote.hides(secrets)
        }
    }
    :fixed(offer) => every remedy in offer.remedies { remedy.hides(secrets) }
    :flaky(mixture, quotes) => {
      (if mixture is :between(names) | :changed(names) {
        every name in names { name.hides(secrets) }
      }) and every quote in quotes { quote.hides(secrets) }
    }
    :working_launch_fails(quote) | :sought_text_missing(quote) => quote.hides(secrets)
    :failing_launch_works(_) => true
  }
}

// Says whether this names `setting`. A variable's name can only be compared if none of it is
// hidden.
pub spec fn Name.is_of(self, setting: Setting) -> Bool {
  match setting {
    :variable(name) => self is :variable(shown) and if shown.is_whole() { shown.parts[0] == name }
    :limit(resource) => self == :limit(resource)
    :umask => self == :umask
    :signal(signal) => self == :signal(signal)
  }
}

// The same for a value. That of a secret variable has to be hidden altogether.
spec fn Value.is_of(self, setting: Setting, from: Launch, secrets: Secrets) -> Bool {
  match setting {
    :variable(name) => {
      value = from.variables.get(name) else return self == :unset
      self is :text(shown)
        and (if shown.is_whole() { shown.parts[0] == value })
        and if secrets.names.has(name) {
          every part in shown.parts { part == "" }
        }
    }
    :limit(resource) => self == :limit(from.limit(resource))
    :umask => self == :umask(from.umask)
    :signal(signal) => self == :is_ignored(from.ignored.has(signal))
  }
}

// Says whether `shown` is the entry of `list` at `at`, with no piece of a secret. Like a name, it
// can only be compared if none of it is hidden.
spec fn is_entry(shown: Masked, list: [u8], at: Int, secrets: Secrets) -> Bool {
  0 <= at < list.parts(':').size
    and secrets.stay_out_of(shown, list)
    and if shown.is_whole() { shown.parts[0] == list.parts(':')[at] }
}

// Says whether `shown` has each entry that only `own` has, and no other.
spec fn shows_only_in(shown: [Masked], own: [u8], other: [u8], secrets: Secrets) -> Bool {
  any positions: List<Size> {
    lists.are_only_in(positions, own.parts(':'), other.parts(':'))
      and shown.size == positions.size
      and every i, entry in shown { is_entry(entry, own, positions[i], secrets) }
  }
}

spec fn Entries.is_of(self, setting: Setting, both: Captures) -> Bool {
  if setting is :variable(name)
      and name.ends_with("PATH")
      and not both.secrets.names.has(name)
      and both.launches.working.variables.get(name) is some(working)
      and both.launches.failing.variables.get(name) is some(failing)
      and working != ""
      and failing != "" {
    shows_only_in(@lacks, working, failing, both.secrets)
      and shows_only_in(@adds, failing, working, both.secrets)
  } else {
    @lacks.is_empty() and @adds.is_empty() and not @is_reordered
  }
}

spec fn Difference.is_of(self, setting: Setting, both: Captures) -> Bool {
  @name.is_of(setting)
    and @working.is_of(setting, both.launches.working, both.secrets)
    and @failing.is_of(setting, both.launches.failing, both.secrets)
    and @entries.is_of(setting, both)
}

pub fn Captures.narrow_summary(self, plan: Plan, finding: NarrowFinding) -> Summary {
  claim result.hides(@secrets)
  claim (result is :flaky(_, _)) == (finding is :flaky(_, _))
  claim (result is :explained(_)) == (finding is :explained(_))

  // It has each blamed difference, beside what putting back that one did, and no other.
  claim if finding is :explained(found) and result is :explained(answer) {
    answer.causes.size == found.blame.settings.size and every at, cause in answer.causes {
      cause.difference.is_of(found.blame.settings[at], self)
        and found.put_back.get(at) is some(put_back)
        and cause.put_back.outcome == put_back.outcome
    }
  }

  match finding {
    :explained(found) => :explained(@answer(plan, found))
    :flaky(mixture, runs) => :flaky(@mixture(plan, mixture), @quote_flaky(runs))
    :working_launch_fails(run) => :working_launch_fails(@quote_run(run))
    :failing_launch_works => :failing_launch_works(plan.repeats)
    :sought_text_missing(run) => :sought_text_missing(@quote_run(run))
  }
}

fn Captures.answer(self, plan: Plan, found: Explanation) -> Answer {
  blamed = found.blame.settings
  Answer {
    original: @verdict(found.original).quote,
    is_output_ignored: found.matcher.focus is :errors,
    differences: plan.differences.size,
    repeats: plan.repeats,
    causes: List.filled_by(blamed.size, at => {
      Cause { difference: @difference(blamed[at]), put_back: @verdict(found.put_back[at]) }
    }),
    remainder: @verdict(found.remainder),
  }
}

fn Captures.mixture(self, plan: Plan, settings: [Setting]) -> Mixture {
  if settings.is_empty() { return :working }
  if settings == plan.differences { return :failing }
  :between(settings.map(setting => name_of(setting, @secrets)))
}

pub fn Captures.fix_summary(self, found: FixFinding) -> Summary {
  claim result.hides(@secrets)
  claim (result is :flaky(_, _)) == (found is :flaky(_, _))
  claim (result is :fixed(_)) == (found is :fixed(_))

  // It's told against the launches that the search had.
  claim before Captures.remedy(_, tried, _, _) { identical(tried, @launches.as_tried()) }
  claim before Captures.changed_launch(_, tried, _) { identical(tried, @launches.as_tried()) }

  // It has each change of the fix, and no other.
  claim if found is :fixed(offered) and result is :fixed(offer) {
    offer.remedies.size == offered.changes.size
      and every at, remedy in offer.remedies { remedy.name.is_of(offered.changes[at].setting()) }
  }

  // The search's launches differ from the captured ones in PWD, whose values are shown as captured.
  tried = @launches.as_tried()
  match found {
    :fixed(offered) => :fixed(Offer {
      differences: tried.differences().size,
      repeats: offered.repeats,
      remedies: List.filled_by(offered.changes.size, at => {
        @remedy(tried, offered.changes[at], offered.run_without(at))
      }),
    })
    :flaky(under, runs) => :flaky(@changed_launch(tried, under), @quote_flaky(runs))
    :working_launch_fails(run) => :working_launch_fails(@quote_run(run))
    :failing_launch_works(repeats) => :failing_launch_works(repeats)
  }
}

fn Captures.remedy(self, tried: Launches, needed: Change, without: Run) -> Remedy {
  claim result.hides(@secrets) and result.name.is_of(needed.setting())

  difference = @difference(needed.setting())
  Remedy {
    name: difference.name,
    failing: difference.failing,
    needs: match needed {
      :whole(_) => difference.working
      :in_front(name, chosen) => :text(@secrets.mask_variable(name, tried.front(name, chosen)))
      :soft_bound(resource) => :limit(tried.changed([copy needed]).limit(resource))
    },
    is_in_front: needed is :in_front(_, _),
    without: @quote_run(without),
  }
}

fn Captures.changed_launch(self, tried: Launches, under: Launch) -> Mixture {
  if under == tried.working { return :working }
  if under == tried.failing { return :failing }
  :changed(launch.differences(under, tried.failing).map(setting => name_of(setting, @secrets)))
}

fn Captures.verdict(self, result: Result) -> Verdict {
  Verdict { outcome: result.outcome, quote: @quote(result.run.ending, result.telling_lines) }
}

fn Captures.quote_run(self, run: Run) -> Quote {
  text = if run.errors.is_blank() { run.output } else { run.errors }
  @quote(run.ending, text.lines().map(line => "{line}"))
}

// Runs that end alike may differ only on standard output, so that's quoted too.
fn Captures.quote_flaky(self, runs: [Run]) -> List<Quote> {
  claim every quote in result { quote.hides(@secrets) }

  if runs.any(run => run.ending != runs[0].ending) { return runs.map(run => @quote_run(run)) }
  runs.map(run => {
    @quote(run.ending, (run.output.lines() + run.errors.lines()).map(line => "{line}"))
  })
}

fn Captures.quote(self, ending: Ending, lines: [Text]) -> Quote {
  Quote {
    ending,
    lines: lines.last_items(quoted_lines).map(line => @secrets.mask(line)),
    is_shortened: lines.size > quoted_lines,
  }
}

pub fn Captures.difference(self, setting: Setting) -> Difference {
  claim result.hides(@secrets) and result.is_of(setting, self)

  Difference {
    name: name_of(setting, @secrets),
    working: @value(@launches.working, setting),
    failing: @value(@launches.failing, setting),
    entries: if setting is :variable(name) { @entries(name) } else { Entries {} },
  }
}

fn Captures.entries(self, name: Text) -> Entries {
  claim result.hides(@secrets) and result.is_of(:variable(name), self)

  // Even the number of lines would tell something of a value that's hidden altogether.
  if not lists.is_list(name) or @secrets.names.has(name) { return Entries {} }
  working = @launches.working.variables.get(name) else return Entries {}
  failing = @launches.failing.variables.get(name) else return Entries {}
  if working.is_empty() or failing.is_empty() { return Entries {} }

  found = lists.compare(lists.entries(working), lists.entries(failing))
  Entries {
    lacks: masked_entries(working, found.lacks, @secrets),
    adds: masked_entries(failing, found.adds, @secrets),
    is_reordered: found.is_reordered,
  }
}

fn masked_entries(list: Str, positions: [Size], secrets: Secrets) -> List<Masked> {
  claim result.size == positions.size
  claim every i, entry in result {
    secrets.are_hidden_in(entry) and is_entry(entry, list, positions[i], secrets)
  }

  masked = secrets.mask_entries(list)
  positions.map(at => masked[at])
}

pub fn name_of(setting: Setting, secrets: Secrets) -> Name {
  claim result.hides(secrets) and result.is_of(setting)

  match setting {
    :variable(name) => :variable(secrets.mask(name))
    :limit(resource) => :limit(resource)
    :umask => :umask
    :signal(signal) => :signal(signal)
  }
}

fn Captures.value(self, from: Launch, setting: Setting) -> Value {
  match setting {
    :variable(name) => {
      value = from.variables.get(name) else return :unset
      :text(@secrets.mask_variable(name, value))
    }
    :limit(resource) => :limit(from.limit(resource))
    :umask => :umask(from.umask)
    :signal(signal) => :is_ignored(from.ignored.has(signal))
  }
}
