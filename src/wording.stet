// Reduces lines of output to what they say, so that two runs of one failure compare equal though
// their times, process IDs and temporary names differ. It leaves out as little as it can, since
// "error 13" isn't "error 24".
import ./stretches { Stretch, fit, leave_out, replaced }
import ./times { marks_times, without_bare_times, without_times }
import ./variation { Variation }

// A shorter value, such as C or 1, would be found all over the output.
const min_value_bytes = 3

// This many letters and digits around a value make it part of an ID.
const long_id_bytes = 8

const alphanumerics = ascii_set_where(byte => byte.is_letter() or byte.is_digit())
const number_bytes = ascii_set("0123456789abcdefABCDEFx.")

// A variable that differs between the launches. Where it's unset its value is empty, which is how a
// message would quote it.
pub data Variable { name: Text, working: Text = "", failing: Text = "" }

type Quotation { value: Text, stand_in: Text }

pub type Wording {
  quotations: List<Quotation>,  // longest value first
  failing: Variation,
  working: Variation,
}

// `repeats` is the output of runs of the failing launch, so whatever differs among them is chance.
// `working` is the same for the working launch, and is used for lines that only it prints.
pub fn Wording.new(variables: [Variable], repeats: [Text], working: [Text] = []) -> Wording {
  quotations = quotations_of(variables, repeats)
  Wording {
    failing: variation_of(quotations, repeats),
    working: variation_of(quotations, working),
    quotations,
  }
}

fn variation_of(quotations: [Quotation], repeats: [Text]) -> Variation {
  Variation(repeats.map(text => Set.of(general_lines(quotations, text))))
}

spec fn Quotation.is_from(self, variables: [Variable]) -> Bool {
  any variable in variables {
    is_plain_form(variable.working, @value)
      or is_plain_form(variable.failing, @value)
      or (variable.name == "TMPDIR" and @stand_in == "$TMPDIR/")
  }
}

// A message that merely quotes a variable has to read alike under both of its values, or that
// variable would be blamed. So the values give way to its name, or to nothing if one is empty.
fn quotations_of(variables: [Variable], repeats: [Text]) -> List<Quotation> {
  claim every quotation in result { quotation.value.size >= 3 and quotation.is_from(variables) }

  var quotations = List<Quotation>()
  for variable in variables {
    invariant every quotation in quotations { quotation.is_from(variables) }

    // A failure that quotes a value which the original didn't is still another failure.
    vanishes = variable.failing.is_empty()
      or (variable.working.is_empty() and repeats.any(text => text.contains(variable.failing)))
    stand_in = if vanishes { "" } else { "${variable.name.words().list().join("_")}" }
    quotations.push(Quotation { value: plain(variable.working), stand_in })
    quotations.push(Quotation { value: plain(variable.failing), stand_in })

    // The path of a temporary file quotes TMPDIR, or has /tmp in its place.
    if variable.name == "TMPDIR" {
      for value in [variable.working, variable.failing] {
        folder = if value.is_empty() { "/tmp" } else { value.trim_suffix("/") }
        quotations.push(Quotation { value: plain("{folder}/"), stand_in: "$TMPDIR/" })
      }
    }
  }

  quotations
    .filter(quotation => quotation.value.size >= min_value_bytes)
    .sorted_by(quotation => (-quotation.value.size, quotation.stand_in.is_empty()))
}

spec fn Wording.marks_only_chance(self, line: Text, kept: Text) -> Bool {
  any steady: Text {
    marks_times(steady, kept)
      and (steady == line
        or @failing.marks_what_varies(line, steady)
        or @working.marks_what_varies(line, steady))
  }
}

// Returns one line for each of the lines of `text`.
pub fn Wording.lines(self, text: Str) -> List<Text> {
  claim any general: List<Text> {
    are_general_lines(@quotations, text, general)
      and result.size == general.size
      and every at, line in general { @marks_only_chance(line, result[at]) }
  }

  general_lines(@quotations, text).map(line => @without_chance(line))
}

fn Wording.without_chance(self, line: Str) -> Text {
  claim @marks_only_chance(line, result)

  without_bare_times(@failing.steady_part(line) else @working.steady_part(line) else line)
}

// Says whether `general` has all of `text` in its plain form, but for the quoted values.
spec fn are_general_lines(quotations: [Quotation], text: Str, general: [Text]) -> Bool {
  any plain_lines: List<Text> {
    plain_lines.size == text.lines().size
      and (every at, line in text.lines() { is_plain_form(line, plain_lines[at]) })
      and any unquoted: Text {
        unquotes(quotations, plain_lines.flat_map(line => line.bytes + "\n"), unquoted)
          and general == unquoted.lines().map(line => line.word_list().join(" "))
      }
  }
}

fn general_lines(quotations: [Quotation], text: Str) -> List<Text> {
  claim are_general_lines(quotations, text, result)

  plain_lines = text.lines().map(plain)
  var general = ""
  for at, line in plain_lines {
    invariant general == plain_lines[..at].flat_map(done => done.bytes + "\n")

    general.add("{line}\n")
  }

  spec quoted = general
  for at, quotation in quotations {
    invariant unquotes(quotations[..at], quoted, general)

    prove quotation.replaces_only_its_value(general, general) by {
      prove fit([], general.size) and replaced(general, [], quotation.stand_in) == general
    }

    if general.contains(quotation.value) { general = quotation.replace_in(general) }
  }

  general.lines().map(line => line.words().list().join(" "))
}

// Says whether `kept` is all of `line` but its times, with straight quotes and single spaces.
spec fn is_plain_form(line: [u8], kept: [u8]) -> Bool {
  straight = line.replace("‘", "'").replace("’", "'").replace("“", "\"").replace("”", "\"")
  marks_times(straight.word_list().join(" "), kept)
}

// The locale decides whether quotation marks are curly.
fn plain(line: Str) -> Text {
  claim is_plain_form(line, result)

  without_times(line.replace("‘", "'").replace("’", "'").replace("“", "\"").replace("”", "\""))
}

spec fn unquotes(quotations: [Quotation], text: [u8], kept: [u8]) -> Bool {
  last = quotations.last() else return kept == text
  any earlier: Text {
    unquotes(quotations[..quotations.size - 1], text, earlier)
      and last.replaces_only_its_value(earlier, kept)
  }
}

spec fn Quotation.replaces_only_its_value(self, text: [u8], kept: [u8]) -> Bool {
  any places: List<Stretch> {
    fit(places, text.size)
      and kept == replaced(text, places, @stand_in)
      and every place in places { text[place.start..place.end] == @value }
  }
}

fn Quotation.replace_in(self, text: Str) -> Text {
  require not @value.is_empty()

  claim @replaces_only_its_value(text, result)

  var places = List<Stretch>(), from = 0
  while text.bytes[from..].find_bytes(@value) is some(offset) {
    invariant 0 <= from <= text.size and fit(places, from)
    invariant every place in places { text.bytes[place.start..place.end] == @value }

    start = from + offset
    end = start + @value.size
    if not is_inside_id(text[..start], @value, text[end..]) { places.push(Stretch { start, end }) }
    from = end
  }

  leave_out(text, places, @stand_in)
}

// A value such as 120 turns up in a changing number or ID by chance, and has to leave it whole.
fn is_inside_id(before: [u8], value: [u8], after: [u8]) -> Bool {
  lead = before.last_items(long_id_bytes).reversed()
  trail = after.first_items(long_id_bytes)
  around = concat([lead[..lead.skip(0, alphanumerics)], trail[..trail.skip(0, alphanumerics)]])
  if around.is_empty() { return false }
  if around.skip(0, number_bytes) == around.size and value.skip(0, number_bytes) == value.size {
    return true
  }

  around.size >= long_id_bytes
    and value.skip(0, alphanumerics) == value.size
    and around.any(byte => byte.is_digit())
    and around.any(byte => byte.is_letter())
}
