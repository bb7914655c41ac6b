// Reduces lines of output to what they say, so that two runs of one failure compare equal though
// their times, process IDs and temporary names differ. It leaves out as little as it can, since
// "error 13" isn't "error 24".
import ./times { without_bare_times, without_times }
import ./variation { Variation }

// A shorter value, such as C or 1, would be found all over the output.
const min_value_bytes = 3

// This many letters and digits around a value make it part of an ID.
const long_id_bytes = 8

const alphanumerics = ascii_set_where(byte => byte.is_letter() or byte.is_digit())
const number_bytes = ascii_set("0123456789abcdefABCDEFx.")

// A variable that differs between the launches. Where it's unset its value is empty, which is how a
// message would quote it.
pub data Variable { name: Text, working: Text = "", failing: Text = "" }

type Quotation { value: Text, stand_in: Text }

pub type Wording {
  quotations: List<Quotation>,  // longest value first
  failing: Variation,
  working: Variation,
}

// `repeats` is the output of runs of the failing launch, so whatever differs among them is chance.
// `working` is the same for the working launch, and is used for lines that only it prints.
pub fn Wording.new(variables: [Variable], repeats: [Text], working: [Text] = []) -> Wording {
  quotations = quotations_of(variables, repeats)
  Wording {
    failing: variation_of(quotations, repeats),
    working: variation_of(quotations, working),
    quotations,
  }
}

fn variation_of(quotations: [Quotation], repeats: [Text]) -> Variation {
  Variation(repeats.map(text => Set.of(general_lines(quotations, text))))
}

// A message that merely quotes a variable has to read alike under both of its values, or that
// variable would be blamed. So the values give way to its name, or to nothing if one is empty.
fn quotations_of(variables: [Variable], repeats: [Text]) -> List<Quotation> {
  var quotations = List<Quotation>()
  for variable in variables {
    // A failure that quotes a value which the original didn't is still another failure.
    vanishes = variable.failing.is_empty()
      or (variable.working.is_empty() and repeats.any(text => text.contains(variable.failing)))
    stand_in = if vanishes { "" } else { "${variable.name.words().list().join("_")}" }
    quotations.push(Quotation { value: plain(variable.working), stand_in })
    quotations.push(Quotation { value: plain(variable.failing), stand_in })

    // The path of a temporary file quotes TMPDIR, or has /tmp in its place.
    if variable.name == "TMPDIR" {
      for value in [variable.working, variable.failing] {
        folder = if value.is_empty() { "/tmp" } else { value.trim_suffix("/") }
        quotations.push(Quotation { value: plain("{folder}/"), stand_in: "$TMPDIR/" })
      }
    }
  }

  quotations
    .filter(quotation => quotation.value.size >= min_value_bytes)
    .sorted_by(quotation => (-quotation.value.size, quotation.stand_in.is_empty()))
}

// Returns one line for each of the lines of `text`.
pub fn Wording.lines(self, text: Str) -> List<Text> {
  general_lines(@quotations, text).map(
    line => without_bare_times(@failing.steady_part(line) else @working.steady_part(line) else line)
  )
}

fn general_lines(quotations: [Quotation], text: Str) -> List<Text> {
  var general = ""
  for line in text.lines() { general.add("{plain(line)}\n") }
  for quotation in quotations {
    if general.contains(quotation.value) { general = quotation.replace_in(general) }
  }

  general.lines().map(line => line.words().list().join(" "))
}

// The locale decides whether quotation marks are curly.
fn plain(line: Str) -> Text {
  without_times(line.replace("‘", "'").replace("’", "'").replace("“", "\"").replace("”", "\""))
}

fn Quotation.replace_in(self, text: Str) -> Text {
  var replaced = "", from = 0
  while text.bytes[from..].find_bytes(@value) is some(offset) {
    start = from + offset
    end = start + @value.size
    replaced.add(text[from..start])
    replaced.add(if is_inside_id(text[..start], @value, text[end..]) { @value } else { @stand_in })
    from = end
  }

  replaced + text[from..]
}

// A value such as 120 turns up in a changing number or ID by chance, and has to leave it whole.
fn is_inside_id(before: [u8], value: [u8], after: [u8]) -> Bool {
  lead = before.last_items(long_id_bytes).reversed()
  trail = after.first_items(long_id_bytes)
  around = concat([lead[..lead.skip(0, alphanumerics)], trail[..trail.skip(0, alphanumerics)]])
  if around.is_empty() { return false }
  if around.skip(0, number_bytes) == around.size and value.skip(0, number_bytes) == value.size {
    return true
  }

  around.size >= long_id_bytes
    and value.skip(0, alphanumerics) == value.size
    and around.any(byte => byte.is_digit())
    and around.any(byte => byte.is_letter())
}
