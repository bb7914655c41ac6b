// Finds the values of variables in a command's lines. Whether one is quoted there, or only turned
// up by chance, is for the caller to say.
import ./characters { alphanumerics }
import ./stretches { Stretch, fit, leave_out, replaced }
import ./times { marks_times, without_times }

// A shorter value, such as C or 1, would be found all over the output.
const min_value_bytes = 3

// This many letters and digits around a value make it part of an ID.
const long_id_bytes = 8

const number_bytes = ascii_set("0123456789abcdefABCDEFx.")

// A variable that differs between the launches. Where it's unset its value is empty, which is how a
// message would quote it.
pub data DifferingVariable { name: Text, working: Text = "", failing: Text = "" }

pub type Quotation { pub readonly value: Text, stand_in: Text }
  claim @value.size >= min_value_bytes

// Where a line has a value.
pub data Place { stretch: Stretch, quotation: Quotation }

// A line in its plain form, and the values in it.
pub type Line { pub readonly text: Text, pub readonly places: List<Place> }
  claim are_in(@places, @text)

spec fn Quotation.is_from(self, variables: [DifferingVariable]) -> Bool {
  any variable in variables {
    is_plain_form(variable.working, @value)
      or is_plain_form(variable.failing, @value)
      or (variable.name == "TMPDIR" and @stand_in == "$TMPDIR/")
  }
}

// A message that merely quotes a variable has to read alike under both of its values, or that
// variable would be blamed. So the values give way to its name, or to nothing if one is empty.
pub fn quotations_of(variables: [DifferingVariable], repeats: [Text]) -> List<Quotation> {
  claim every quotation in result { quotation.value.size >= 3 and quotation.is_from(variables) }

  var quotations = List<Quotation>()
  for variable in variables {
    invariant every quotation in quotations { quotation.is_from(variables) }

    // A failure that quotes a value which the original didn't is still another failure.
    vanishes = variable.failing.is_empty()
      or (variable.working.is_empty() and repeats.any(text => text.contains(variable.failing)))
    stand_in = if vanishes { "" } else { "${variable.name.words().list().join("_")}" }
    add_unless_short(edit quotations, variable.working, stand_in)
    add_unless_short(edit quotations, variable.failing, stand_in)

    // The path of a temporary file quotes TMPDIR, or has /tmp in its place.
    if variable.name == "TMPDIR" {
      for value in [variable.working, variable.failing] {
        folder = if value.is_empty() { "/tmp" } else { value.trim_suffix("/") }
        add_unless_short(edit quotations, "{folder}/", "$TMPDIR/")
      }
    }
  }

  quotations.sorted_by(quotation => (-quotation.value.size, quotation.stand_in.is_empty()))
}

fn add_unless_short(edit quotations: List<Quotation>, quoted: Str, stand_in: Str) {
  value = plain(quoted)
  if value.size >= min_value_bytes { quotations.push(Quotation { value, stand_in }) }
}

// Says whether `kept` is all of `line` but its times, with straight quotes and single spaces.
pub spec fn is_plain_form(line: [u8], kept: [u8]) -> Bool {
  straight = line.replace("‘", "'").replace("’", "'").replace("“", "\"").replace("”", "\"")
  marks_times(straight.word_list().join(" "), kept)
}

// The locale decides whether quotation marks are curly.
fn plain(line: Str) -> Text {
  claim is_plain_form(line, result)

  without_times(line.replace("‘", "'").replace("’", "'").replace("“", "\"").replace("”", "\""))
}

// Says whether the places are in order, and each has its value.
spec fn are_in(places: [Place], text: [u8]) -> Bool {
  fit(places.map(place => place.stretch), text.size) and every place in places {
    appears_at(text, place.quotation.value, place.stretch.start)
      and place.stretch.end == place.stretch.start + place.quotation.value.size
  }
}

pub spec fn Line.is_from(self, printed: [u8], quotations: [Quotation]) -> Bool {
  is_plain_form(printed, @text) and every place in @places { quotations.has(place.quotation) }
}

pub fn lines_of(text: Str, quotations: [Quotation]) -> List<Line> {
  claim result.size == text.lines().size
    and every at, printed in text.lines() { result[at].is_from(printed, quotations) }

  plain_lines = text.lines().map(plain)
  held = held_by(plain_lines, quotations)
  List.filled_by(plain_lines.size, at => {
    Line { text: plain_lines[at], places: places_in(plain_lines[at], held[at]) }
  })
}

// Returns the quotations whose values each line has. With thousands of both, it's much quicker to
// search the lines all at once. Of two with one value, the first would take all its places.
fn held_by(lines: [Text], quotations: [Quotation]) -> List<List<Quotation>> {
  claim result.size == lines.size and every held in result {
    every quotation in held { quotations.has(quotation) }
  }

  var whole = List<u8>(), ends = List<Size>()
  for line in lines {
    whole.extend("{line}\n")
    ends.push(whole.size)
  }

  var held = List.filled(lines.size, List<Quotation>()), sought = Set<Text>()
  for quotation in quotations {
    if not sought.add(quotation.value) { continue }
    var from = 0
    while whole[from..].find_bytes(quotation.value) is some(offset) {
      at = ends.partition_point(end => end <= from + offset)
      held[at].push(quotation)
      from = ends[at]
    }
  }

  held
}

spec fn were_found(found: Map<Size, Quotation>, line: [u8], quotations: [Quotation]) -> Bool {
  every start, quotation in found {
    quotations.has(quotation) and appears_at(line, quotation.value, start)
  }
}

fn places_in(line: Str, quotations: [Quotation]) -> List<Place> {
  claim are_in(result, line) and every place in result { quotations.has(place.quotation) }

  // A newline covers each value that's found, so that it's neither a part of another nor its ID.
  var found = Map<Size, Quotation>(), left = copy line.bytes
  for quotation in quotations {
    invariant were_found(found, line, quotations)

    value = quotation.value
    var from = 0
    while line.bytes[from..].find_bytes(value) is some(offset) {
      start = from + offset
      from = start + 1
      end = start + value.size
      if left[start..end].has('\n') or is_inside_id(left[..start], value, left[end..]) { continue }
      found[start] = quotation
      for at in start..end { left[at] = '\n' }
      from = end
    }
  }

  var places = List<Place>(), start = 0
  while places.size < found.size {
    invariant every place in places {
      place.stretch.end <= start and quotations.has(place.quotation)
    }

    if found.get(start) is some(quotation) {
      end = start + quotation.value.size
      places.push(Place { stretch: Stretch { start, end }, quotation })
      start = end
    } else {
      start += 1
    }
  }

  places
}

// A value such as 120 turns up in a changing number or ID by chance, and has to leave it whole.
fn is_inside_id(before: [u8], value: [u8], after: [u8]) -> Bool {
  lead = before.last_items(long_id_bytes).reversed()
  trail = after.first_items(long_id_bytes)
  around = concat([lead[..lead.skip(0, alphanumerics)], trail[..trail.skip(0, alphanumerics)]])
  if around.is_empty() { return false }
  if around.skip(0, number_bytes) == around.size and value.skip(0, number_bytes) == value.size {
    return true
  }

  around.size >= long_id_bytes
    and value.skip(0, alphanumerics) == value.size
    and around.any(byte => byte.is_digit())
    and around.any(byte => byte.is_letter())
}

// Says whether `kept` is all of the line, but for stand-ins in some of its places.
pub spec fn Line.may_read_as(self, kept: [u8]) -> Bool {
  any quoted: List<Place> {
    are_in(quoted, @text)
      and (every place in quoted { @places.has(place) })
      and kept
        == replaced(
          @text,
          quoted.map(place => place.stretch),
          quoted.map(place => place.quotation.stand_in),
        )
          .word_list()
          .join(" ")
  }
}

// Returns the line with a stand-in for each value, but for those whose positions are in
// `by_chance`.
pub fn Line.reading(self, by_chance: Set<Size> = Set()) -> Text {
  claim @may_read_as(result)

  var quoted = List<Place>()
  for at, place in @places {
    invariant every done in quoted { @places[..at].has(done) }

    if not by_chance.has(at) { quoted.push(place) }
  }

  stretches = quoted.map(place => place.stretch)
  stand_ins = quoted.map(place => place.quotation.stand_in)
  leave_out(@text, stretches, stand_ins).words().list().join(" ")
}
