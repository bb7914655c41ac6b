// Words what was found. Every value and every line of output is masked on its way through here.
import shlex
import system
import ./failure { Ending, Run }
import ./launch { Launch, Setting, bound_text }
import ./search { Explanation, Finding, Plan, Result }
import ./secrets { Secrets }

// How much of a run's output is quoted.
const quoted_lines = 6
const quoted_line_bytes = 300

pub data Report { working: Launch, failing: Launch, secrets: Secrets }

pub fn Report.differences(self, settings: [Setting]) -> Text {
  entries = settings.map(setting => @difference(setting))
  "The launches have {settings.size.with_noun("difference", "differences")}.\n{entries.join("")}"
}

pub fn Report.finding(self, plan: Plan, finding: Finding) -> Text {
  match finding {
    :explained(explanation) => @explanation(plan, explanation)
    :flaky(mixture, runs) => @flakiness(plan, mixture, runs)
    :working_launch_fails(run) => {
      "The command fails under the working launch too:\n{@quote_run(run)}"
    }
    :failing_launch_works => {
      "The command worked all {plan.repeats} times under the failing launch. Either the failure\n"
        + "is rare, or its cause isn't among these variables, limits, umask and signals.\n"
    }
    :sought_text_missing(run) => {
      "Under the failing launch, the command fails without the text of --match:\n{@quote_run(run)}"
    }
  }
}

fn Report.explanation(self, plan: Plan, found: Explanation) -> Text {
  blamed = found.blame.settings
  total = plan.differences.size.with_noun("difference", "differences")
  var text = "Under the failing launch, the command fails like this:\n"
  text.add(@quote(found.original.run.ending, found.original.telling_lines))
  if found.matcher.focus is :errors {
    text.add("Its standard output changes from run to run, so that wasn't compared.\n")
  }

  needed = if blamed.size == 1 { "this one" } else { "these {blamed.size} together" }
  text.add("\nOut of {total}, that failure needs {needed}:\n")
  for at, setting in blamed {
    text.add(@difference(setting))
    text.add("    put back: {@put_back(found.put_back[at])}")
  }

  text.add(
    "\nWith only that changed, the working launch failed this way all {plan.repeats} times,\n"
  )
  text.add("and each put-back gave its result all {plan.repeats} times.\n")
  text.add(@remainder(found.remainder))
  if found.put_back.any(result => result.run.ending == found.original.run.ending) {
    text.add("If a put-back only changed the failure's wording, name its text with --match.\n")
  }

  text
}

fn Report.put_back(self, result: Result) -> Text {
  if result.outcome is :works { return "the command works\n" }
  "this failure goes away, but the command fails another way:\n"
    + @quote(result.run.ending, result.telling_lines, indent: "      ")
}

fn Report.remainder(self, result: Result) -> Text {
  rest = match result.outcome {
    :works => "works.\n"
    :same_failure => {
      "still fails this way,\nso it has a second cause. "
        + "To find that, run this again with --hold for each one above.\n"
    }
    :other_failure => "fails another way:\n{@quote(result.run.ending, result.telling_lines)}"
  }

  "With all of that put back, the failing launch {rest}"
}

fn Report.flakiness(self, plan: Plan, mixture: [Setting], runs: [Run]) -> Text {
  where_run = if mixture.is_empty() {
    "the working launch"
  } else if mixture == plan.differences {
    "the failing launch"
  } else {
    names = mixture.map(setting => setting.name()).join(", ")
    "the working launch with the failing one's {printable(names)}"
  }

  var tally = Map<Text, Int>()
  for run in runs {
    tally.increment(if run.worked() { "  it worked\n" } else { @quote_run(run) })
  }

  var text = "The command is flaky, so nothing is blamed.\nThese runs were all under {where_run}.\n"
  for quoted, times in tally { text.add("\n{times} of {runs.size}:\n{quoted}") }
  if runs.all(run => run.ending == runs[0].ending) {
    text.add(
      "\nThey differ only in their output. If they're one failure, name its text with --match.\n"
    )
  }

  text
}

fn Report.quote_run(self, run: Run) -> Text {
  text = if run.errors.is_blank() { run.output } else { run.errors }
  @quote(run.ending, text.lines().map(line => "{line}"))
}

fn Report.quote(self, ending: Ending, lines: [Text], indent: Str = "  ") -> Text {
  var text = "{indent}{ending_text(ending)}\n"
  if lines.size > quoted_lines { text.add("{indent}| ...\n") }
  for line in lines.last_items(quoted_lines) {
    // Masking comes first, since a secret that had been cut in two wouldn't be found.
    masked = @secrets.mask(line).text()
    cut = if masked.size > quoted_line_bytes { "..." } else { "" }
    text.add("{indent}| {cut}{printable(masked.last_bytes(quoted_line_bytes))}\n")
  }

  text
}

pub fn ending_text(ending: Ending) -> Text {
  match ending {
    :exited(code) => "exit code {code}"
    :killed(signal) => "killed by {launch.signal_name(signal)}"
    :timed_out => "still running at the deadline"
  }
}

fn Report.difference(self, setting: Setting) -> Text {
  "\n  {title(setting)}\n"
    + "    working:  {@value(@working, setting)}\n"
    + "    failing:  {@value(@failing, setting)}\n"
}

pub fn title(setting: Setting) -> Text {
  match setting {
    :variable(name) => "variable {printable(name)}"
    :limit(resource) => "limit {resource.name} ({resource.label.lower_ascii()})"
    :umask => "umask"
    :signal(_) => "signal {setting.name()}"
  }
}

fn Report.value(self, from: Launch, setting: Setting) -> Text {
  match setting {
    :variable(name) => {
      value = from.variables.get(name) else return "(unset)"
      printable(shlex.quote(@secrets.mask_variable(name, value).text()))
    }
    :limit(resource) => {
      limit = from.limit(resource)
      "soft {bound_text(limit.soft)}, hard {bound_text(limit.hard)}"
    }
    :umask => from.umask.to_radix(8, 4)
    :signal(signal) => if from.ignored.has(signal) { "ignored" } else { "not ignored" }
  }
}

// Keeps a value on one line, and keeps it from steering the terminal.
fn printable(text: Str) -> Text {
  // Without a label, the opening brace of JSON would be escaped too.
  label = "line "
  escaped = "{system.unquoted_line("{label}{text}")}"
  escaped[label.size..]
}
