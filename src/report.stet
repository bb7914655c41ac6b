// Words what was found. It's given only a summary, whose texts have been masked.
import shlex
import system
import ./failure { Ending }
import ./launch { bound_text }
import ./secrets { Masked }
import ./summary {
  Answer, Cause, Difference, Entries, Mixture, Name, Offer, Quote, Remedy, Summary, Value, Verdict,
}

const quoted_line_bytes = 300

pub fn differences(all: [Difference]) -> Text {
  entries = all.map(entry)
  "The launches have {all.size.with_noun("difference", "differences")}.\n{entries.join("")}"
}

pub fn finding(found: Summary) -> Text {
  claim if found is :explained(answer) { result == explanation(answer) }
  claim if found is :fixed(offer) { result == offer_text(offer) }

  match found {
    :explained(answer) => explanation(answer)
    :fixed(offer) => offer_text(offer)
    :flaky(mixture, runs) => flakiness(mixture, runs)
    :working_launch_fails(run) =>
      "The command fails under the working launch too:\n{quote_text(run)}"
    :failing_launch_works(repeats) => {
      "The command worked all {repeats} times under the failing launch. Either the failure\n"
        + "is rare, or its cause isn't among these variables, limits, umask and signals.\n"
    }
    :sought_text_missing(run) => {
      "Under the failing launch, the command fails without the text of --match:\n{quote_text(run)}"
    }
  }
}

fn explanation(answer: Answer) -> Text {
  // It has an entry for each cause, and words no other difference.
  claim result.contains(causes_text(answer.causes))
  claim before entry(difference) {
    any cause in answer.causes { cause.difference == difference }
  }

  total = answer.differences.with_noun("difference", "differences")
  var text = "Under the failing launch, the command fails like this:\n"
  text.add(quote_text(answer.original))
  if answer.is_output_ignored {
    text.add("Its standard output changes from run to run, so that wasn't compared.\n")
  }

  needed = if answer.causes.size == 1 { "this one" } else { "these {answer.causes.size} together" }
  text.add("\nOut of {total}, that failure needs {needed}:\n")
  spec start = text.size
  text.add(causes_text(answer.causes))
  text.add(
    "\nWith only that changed, the working launch failed this way all {answer.repeats} times,\n"
  )
  text.add("and each put-back gave its result all {answer.repeats} times.\n")
  text.add(remainder(answer.remainder))
  if answer.causes.any(cause => cause.put_back.quote.ending == answer.original.ending) {
    text.add("If a put-back only changed the failure's wording, name its text with --match.\n")
  }

  prove appears_at(text, causes_text(answer.causes), start)
  text
}

fn causes_text(causes: [Cause]) -> Text {
  claim result == causes.flat_map(cause => cause_text(cause).bytes)

  var text = ""
  for cause in causes { text.add(cause_text(cause)) }
  text
}

fn cause_text(cause: Cause) -> Text {
  "{entry(cause.difference)}    put back: {put_back(cause.put_back)}"
}

fn put_back(verdict: Verdict) -> Text {
  if verdict.outcome is :works { return "the command works\n" }
  "this failure goes away, but the command fails another way:\n"
    + quote_text(verdict.quote, indent: "      ")
}

fn remainder(verdict: Verdict) -> Text {
  rest = match verdict.outcome {
    :works => "works.\n"
    :same_failure => {
      "still fails this way,\nso it has a second cause. "
        + "To find that, run this again with --hold for each one above.\n"
    }
    :other_failure => "fails another way:\n{quote_text(verdict.quote)}"
  }

  "With all of that put back, the failing launch {rest}"
}

fn offer_text(offer: Offer) -> Text {
  total = offer.differences.with_noun("difference", "differences")
  needed = offer.remedies.size.with_noun("change", "changes")
  "Out of {total}, the failing launch needs {needed}:\n"
    + offer.remedies.map(remedy_text).join("")
    + "\nWith only that changed, the command worked all {offer.repeats} times.\n"
}

fn remedy_text(remedy: Remedy) -> Text {
  label = if remedy.is_in_front { "in front:" } else { "needs:   " }
  var text = "\n  {title(remedy.name)}\n"
  text.add("    failing:  {value_text(remedy.failing)}\n")
  text.add("    {label} {value_text(remedy.needs)}\n")
  if remedy.failing is :limit(had) and remedy.needs is :limit(needed) and needed.hard > had.hard {
    text.add("    note:     the scheduler has to raise the hard bound\n")
  }

  text + "    without it:\n" + quote_text(remedy.without, indent: "      ")
}

fn flakiness(mixture: Mixture, runs: [Quote]) -> Text {
  where_run = match mixture {
    :working => "the working launch"
    :failing => "the failing launch"
    :between(names) =>
      "the working launch with the failing one's {names.map(short_title).join(", ")}"
    :changed(names) => "the failing launch with changes to {names.map(short_title).join(", ")}"
  }

  var tally = Map<Text, Int>()
  for run in runs {
    tally.increment(if run.ending is :exited(0) { "  it worked\n" } else { quote_text(run) })
  }

  var text = "The command is flaky, so nothing is blamed.\nThese runs were all under {where_run}.\n"
  for told, times in tally { text.add("\n{times} of {runs.size}:\n{told}") }
  if runs.all(run => run.ending == runs[0].ending) {
    text.add(
      "\nThey differ only in their output. If they're one failure, name its text with --match.\n"
    )
  }

  text
}

fn quote_text(quote: Quote, indent: Str = "  ") -> Text {
  var text = "{indent}{ending_text(quote.ending)}\n"
  if quote.is_shortened { text.add("{indent}| ...\n") }
  for line in quote.lines {
    masked = line.text()
    cut = if masked.size > quoted_line_bytes { "..." } else { "" }
    text.add("{indent}| {cut}{printable(masked.last_bytes(quoted_line_bytes))}\n")
  }

  text
}

pub fn ending_text(ending: Ending) -> Text {
  match ending {
    :exited(code) => "exit code {code}"
    :killed(signal) => "killed by {launch.signal_name(signal)}"
    :timed_out => "still running at the deadline"
  }
}

fn entry(difference: Difference) -> Text {
  "\n  {title(difference.name)}\n"
    + "    working:  {value_text(difference.working)}\n"
    + "    failing:  {value_text(difference.failing)}\n"
    + entries_text(difference.entries)
}

fn entries_text(entries: Entries) -> Text {
  var text = ""
  for lacked in entries.lacks { text.add("    lacks:    {quoted_text(lacked)}\n") }
  for added in entries.adds { text.add("    adds:     {quoted_text(added)}\n") }
  if entries.is_reordered { text.add("    order:    differs\n") }
  text
}

pub fn title(name: Name) -> Text {
  short = short_title(name)
  match name {
    :variable(_) => "variable {short}"
    :limit(resource) => "limit {short} ({resource.label.lower_ascii()})"
    :umask => short
    :signal(_) => "signal {short}"
  }
}

// What --hold takes.
fn short_title(name: Name) -> Text {
  match name {
    :variable(masked) => printable(masked.text())
    :limit(resource) => launch.Setting.limit(resource).name()
    :umask => launch.Setting.umask.name()
    :signal(signal) => launch.Setting.signal(signal).name()
  }
}

fn value_text(value: Value) -> Text {
  match value {
    :unset => "(unset)"
    :text(masked) => quoted_text(masked)
    :limit(limit) => "soft {bound_text(limit.soft)}, hard {bound_text(limit.hard)}"
    :umask(umask) => umask.to_radix(8, 4)
    :is_ignored(is_ignored) => if is_ignored { "ignored" } else { "not ignored" }
  }
}

fn quoted_text(masked: Masked) -> Text { printable(shlex.quote(masked.text())) }

// Keeps a value on one line, and keeps it from steering the terminal.
fn printable(text: Str) -> Text {
  // Without a label, the opening brace of JSON would be escaped too.
  label = "line "
  escaped = "{system.unquoted_line("{label}{text}")}"
  escaped[label.size..]
}
