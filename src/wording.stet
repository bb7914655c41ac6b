// Reduces lines of output to what they say, so that two runs of one failure compare equal though
// their times, process IDs and temporary names differ. It leaves out as little as it can, since
// "error 13" isn't "error 24".
import ./times { without_times }

// A shorter value, such as C or 1, would be found all over the output.
const min_value_bytes = 3

// A variable that differs between the launches. Where it's unset its value is empty, which is how a
// message would quote it.
pub data Variable { name: Text, working: Text = "", failing: Text = "" }

type Quotation { value: Text, stand_in: Text }

pub type Wording {
  quotations: List<Quotation>,    // longest value first
  varying: Map<Text, Set<Size>>,  // for each shape of line, the words that change from run to run
}

// `repeats` is the output of runs of the failing launch, so whatever differs among them is chance.
pub fn Wording.new(variables: [Variable], repeats: [Text]) -> Wording {
  quotations = quotations_of(variables, repeats)
  plain = Wording { quotations, varying: Map() }
  Wording { quotations, varying: varying_words(repeats.map(text => plain.lines(text))) }
}

// A message that merely quotes a variable has to read alike under both of its values, or that
// variable would be blamed. So the values give way to its name, or to nothing if one is empty.
fn quotations_of(variables: [Variable], repeats: [Text]) -> List<Quotation> {
  var quotations = List<Quotation>()
  for variable in variables {
    // A failure that quotes a value which the original didn't is still another failure.
    vanishes = variable.failing.is_empty()
      or (variable.working.is_empty() and repeats.any(text => text.contains(variable.failing)))
    stand_in = if vanishes { "" } else { "${variable.name.words().list().join("_")}" }
    quotations.push(Quotation { value: without_times(variable.working), stand_in })
    quotations.push(Quotation { value: without_times(variable.failing), stand_in })
  }

  quotations
    .filter(quotation => quotation.value.size >= min_value_bytes)
    .sorted_by(quotation => (-quotation.value.size, quotation.stand_in.is_empty()))
}

// Returns one line for each of the lines of `text`.
pub fn Wording.lines(self, text: Str) -> List<Text> {
  var general = ""
  for line in text.lines() { general.add("{without_times(line)}\n") }
  for quotation in @quotations {
    if general.contains(quotation.value) {
      general = general.replace(quotation.value, quotation.stand_in)
    }
  }

  general.lines().map(line => @without_varying_words(line))
}

// Only a number or a temporary name can be put down to chance. If another word changes, the command
// has said something else.
fn may_vary(word: Str) -> Bool {
  word.bytes.any(byte => byte.is_digit()) or word.lower_ascii().contains("tmp")
}

fn shape(line: Str) -> Text {
  line.words().map(word => if may_vary(word) { "#" } else { word }).join(" ")
}

// Compares each line that some repeat lacks with another of its shape.
fn varying_words(repeats: [List<Text>]) -> Map<Text, Set<Size>> {
  line_sets = repeats.map(lines => Set.of(lines))
  var examples = Map<Text, Text>(), unsteady = List<Text>()
  for lines in repeats {
    for line in lines {
      if line_sets.all(others => others.has(line)) {
        examples[shape(line)] = line
      } else {
        unsteady.push(line)
      }
    }
  }

  var varying = Map<Text, Set<Size>>()
  for line in unsteady {
    line_shape = shape(line)
    example = examples.get_or_insert(line_shape, line).words().list()
    for at, word in line.words().list() {
      if word != example[at] { varying.get_or_insert(line_shape, Set()).add(at) }
    }
  }

  varying
}

fn Wording.without_varying_words(self, line: Str) -> Text {
  var words = line.words().list()
  if @varying.get(shape(line)) is some(positions) {
    for at in positions { words[at] = "#" }
  }

  words.join(" ")
}
