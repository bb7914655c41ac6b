// Reduces lines of output to what they say, so that two runs of one failure compare equal though
// their times, process IDs and temporary names differ. It leaves out as little as it can, since
// "error 13" isn't "error 24".

// A shorter value, such as C or 1, would be found all over the output.
const min_value_bytes = 3

const time_units = ["s", "ms", "sec", "secs", "seconds"]

pub data Variable { name: Text, value: Text }

pub type Wording {
  variables: List<Variable>,      // longest value first
  varying: Map<Text, Set<Size>>,  // for each shape of line, the words that change from run to run
}

// `variables` are the values that a message may quote. `repeats` is the output of runs that had the
// same settings, so whatever differs between them is chance.
pub fn Wording.new(variables: [Variable], repeats: [Text]) -> Wording {
  quotable = variables
    .map(variable => Variable { ..variable, value: without_times(variable.value) })
    .filter(variable => variable.value.size >= min_value_bytes)
    .sorted_by(variable => -variable.value.size)
  plain = Wording { variables: quotable, varying: Map() }
  Wording { variables: quotable, varying: varying_words(repeats.map(text => plain.lines(text))) }
}

// Returns one line for each of the lines of `text`.
pub fn Wording.lines(self, text: Str) -> List<Text> {
  var general = ""
  for line in text.lines() { general.add("{without_times(line)}\n") }
  for variable in @variables {
    if general.contains(variable.value) {
      general = general.replace(variable.value, "${variable.name.replace("\n", " ")}")
    }
  }

  general.lines().map(line => @without_varying_words(line))
}

// Times are left out without waiting to see them vary, since a few quick repeats may share one.
fn without_times(line: Str) -> Text {
  words = line.words().list()
  var kept = List<Text>()
  for at, word in words {
    kept.push(if is_time(word, words.get(at + 1)) { "#" } else { word })
  }

  kept.join(" ")
}

fn is_time(word: Str, next: Str?) -> Bool {
  var nines = ""
  for char in word.chars {
    nines.push_char(if char.is_digit() { '9' } else { char })
  }

  if ["9:99:99", "9999-99-99", "9999/99/99", "9999999999"].any(form => nines.contains(form)) {
    return true
  }

  unit = nines.cut_last('9').1 else return false
  is_time_unit(if unit.is_empty() { next else "" } else { unit })
}

fn is_time_unit(word: Str) -> Bool { time_units.has(word.trim_chars(punctuation)) }

const punctuation = ascii_set(".,:;)]")

// Only a number or a temporary name can be put down to chance. If another word changes, the command
// has said something else.
fn may_vary(word: Str) -> Bool {
  word.bytes.any(byte => byte.is_digit()) or word.lower_ascii().contains("tmp")
}

fn shape(line: Str) -> Text {
  line.words().map(word => if may_vary(word) { "#" } else { word }).join(" ")
}

fn varying_words(repeats: [List<Text>]) -> Map<Text, Set<Size>> {
  line_sets = repeats.map(lines => Set.of(lines))
  var first_of_shape = Map<Text, Text>(), varying = Map<Text, Set<Size>>()
  for lines in repeats {
    for line in lines {
      if line_sets.all(others => others.has(line)) { continue }

      line_shape = shape(line)
      first_words = first_of_shape.get_or_insert(line_shape, line).words().list()
      for at, word in line.words().list() {
        if word != first_words[at] { varying.get_or_insert(line_shape, Set()).add(at) }
      }
    }
  }

  varying
}

fn Wording.without_varying_words(self, line: Str) -> Text {
  positions = @varying.get(shape(line)) else return line
  var words = line.words().list()
  for at in positions { words[at] = "#" }
  words.join(" ")
}
