// Finds the times in a line of output, down to the byte, so that what stands next to one is kept.
import ./characters { alphanumerics, digits, letters, name_symbols }
import ./stretches { Stretch, fit, leave_out, with_marks }

// In a form, 9 is any digit, what's in [] is optional, and after_field says what % and a letter
// stand for. The first form that fits is taken.
const forms = [
  "%a %b %d %C[ %p][ %N] %Y%e",  // Wed Jan  6 01:46:40 AM UTC 2027
  "%a, %d %b %Y %C%Z",           // Wed, 06 Jan 2027 01:46:40 +0000
  "%b %d %C%A",                  // Jan  6 01:46:40
  "%F %C%Z",                     // 2027-01-06 01:46:40 UTC
  "%D%_%C%Z",                    // 06/Jan/2027:01:46:40 +0000
  "%F",
  "%C%A",
  "%Y9999999999%z",
]

// Dates that are only known as such by a clock that's joined to them.
const dates = [
  "%Y%-%m%-%d", "%d%-%m%-%Y", "%b%-%d%-%Y", "%d%b%Y", "%Y9999", "99/99/99", "99-99-99", "99.99.99",
  "99/99", "%b[%-]%d",
]

// Digits that are a time because of what's just before them. They get a mark of their own, so that
// a line keeps its shape where they're really an ID that only sometimes looks like this.
data Sequel { before: Text, forms: List<Text> }

const short_clocks: List<Text> = ["99:99%A", "99%-99[%-99]%A", "99h99[m99][s]", "9999[99]%A"]

const sequels = [
  Sequel { before: "99:99:99,", forms: ["999[999][999]%,%Z"] },
  Sequel { before: "9999-99-99T", forms: short_clocks + ["99"] },
  Sequel { before: "9999-99-99%-", forms: short_clocks },
  Sequel { before: "9999/99/99%-", forms: short_clocks + ["99"] },
]

const weekdays = ["Mon", "Tue", "Wed", "Thu", "Fri", "Sat", "Sun"]
const months = ["Jan", "Feb", "Mar", "Apr", "May", "Jun", "Jul", "Aug", "Sep", "Oct", "Nov", "Dec"]

// README.md lists these.
const zone_names = [
  "Z", "UTC", "GMT", "WET", "WEST", "BST", "CET", "CEST", "MET", "MEST", "EET", "EEST", "MSK",
  "NST", "NDT", "AST", "ADT", "EST", "EDT", "CST", "CDT", "MST", "MDT", "PST", "PDT", "AKST",
  "AKDT", "HST", "HDT", "BRT", "WAT", "CAT", "EAT", "SAST", "IST", "IDT", "PKT", "ICT", "WIB",
  "WITA", "WIT", "SGT", "HKT", "JST", "KST", "AWST", "ACST", "ACDT", "AEST", "AEDT", "NZST", "NZDT",
  "ChST", "SST",
]

const regions = ["Africa", "America", "Asia", "Atlantic", "Australia", "Etc", "Europe", "Pacific"]

const units = ["s", "ms", "sec", "secs", "seconds", "us", "ns"]

// Seconds since 1970 have this many digits.
const epoch_digits = 10

const city_letters = ascii_set_where(byte => byte.is_letter() or byte == '_')
const blanks = ascii_set(" _")
const signs = ascii_set("+-")
const closers = ascii_set(" .,:;)]}\"'|")

// Says whether `kept` is all of `line`, but for a mark in place of some stretches with digits.
pub spec fn marks_times(line: [u8], kept: [u8]) -> Bool {
  any times: List<Stretch> {
    fit(times, line.size)
      and kept == with_marks(line, times)
      and every time in times { time.has_digit(line) }
  }
}

// Times are left out without waiting to see them vary, since a few quick repeats may share one.
// This also leaves just one space between words.
pub fn without_times(line: Str) -> Text {
  claim marks_times(line.word_list().join(" "), result)

  without(line.words().list().join(" "), after_time)
}

// Leaves out the times that an ID may have in it by chance, such as the 3s of tmpab_cd_3s, or ten
// digits in a row. So this has to wait until the IDs have been found.
pub fn without_bare_times(line: Str) -> Text {
  claim marks_times(line, result)

  without(line, (before, text) => after_epoch(text) else after_duration(before, text))
}

fn without(text: Str, after: fn([u8], Str) -> Str?) -> Text {
  var times = List<Stretch>(), at = 0
  while at < text.size {
    invariant 0 <= at <= text.size and fit(times, at)
    invariant every time in times { time.has_digit(text) }

    if may_start(text, at) and after(text[..at], text[at..]) is some(rest) {
      end = text.size - rest.size
      times.push(Stretch { start: at, end })
      at = end
    } else {
      at += 1
    }
  }

  leave_out(text, times)
}

// A time begins with a name such as Jan, or with the whole of a number.
fn may_start(text: Str, at: Size) -> Bool {
  (text[at] is 'A'..='Z' and text.get(at + 1) is some('a'..='z'))
    or (text[at].is_digit() and (at == 0 or not text[at - 1].is_digit()))
}

spec fn is_rest_of(text: Str, found: Str?) -> Bool {
  if found is some(rest) { text.ends_with(rest) }
}

spec fn is_past_digit(text: Str, found: Str?) -> Bool {
  if found is some(rest) {
    text.ends_with(rest) and any at in 0..text.size - rest.size { text[at].is_digit() }
  }
}

// Says whether a form asks for a digit before anything that's optional.
spec fn needs_digit(form: [u8], at: Int) -> Bool {
  decreases form.size - at

  byte = form.get(at) else return false
  match byte {
    '[' => false
    '9' => true
    '%' => form.get(at + 1) is some('Y' | 'F' | 'C') or needs_digit(form, at + 2)
    else => needs_digit(form, at + 1)
  }
}

// Like each after_ function here, this returns what follows the thing that `text` begins with, or
// none if it begins with something else.
fn after_time(before: [u8], text: Str) -> Str? {
  claim is_past_digit(text, result)

  for form in forms {
    if after_form(form, text) is some(rest) { return rest }
  }

  for sequel in sequels {
    if not ends_with_form(sequel.before, before) { continue }
    for form in sequel.forms {
      if after_form(form, text) is some(rest) and ends_word(rest) { return rest }
    }
  }

  rest = try after_duration(before, text)
  is_bare = text.bytes[..text.size - rest.size].all(byte => alphanumerics.has(byte))
  is_joined = before.last() is some(byte) and name_symbols.has(byte)
  if is_bare and (is_joined or after_one(name_symbols, rest) is not none) { none } else { rest }
}

fn after_form(form: Str, text: Str) -> Str? {
  claim is_rest_of(text, result)
  claim if needs_digit(form, 0) { is_past_digit(text, result) }

  var rest = text, at = 0
  while at < form.size {
    invariant at >= 0 and is_rest_of(text, rest)
    invariant if needs_digit(form, 0) { needs_digit(form, at) or is_past_digit(text, rest) }

    match form[at] {
      '[' => {
        optional = form[at + 1..].cut(']').0
        rest = after_form(optional, rest) else rest
        at += optional.size + 1
      }
      '%' => {
        at += 1
        rest = try after_field(form[at], rest)
      }
      '9' => rest = try after_one(digits, rest)
      // In a file's name, underscores take the place of spaces.
      ' ' => rest = (try after_one(blanks, rest)).trim_start_chars("_")
      else => rest = try rest.strip_prefix(form[at..at + 1])
    }

    at += 1
  }

  rest
}

// `form` has to stand for one byte with each 9, field or other character.
fn ends_with_form(form: Str, text: [u8]) -> Bool {
  end = text.last_items(form.size - form.count("%")).utf8() else return false
  after_form(form, end) is some(rest) and rest.is_empty()
}

fn after_field(field: u8, text: Str) -> Str? {
  claim is_rest_of(text, result)
  claim if field is 'Y' | 'F' | 'C' { is_past_digit(text, result) }

  match field {
    'Y' => if "19" <= text < "3" { after_form("9999", text) } else { none }
    'e' => if after_one(digits, text) is none { text } else { none }  // the end of a number
    'a' => after_any(weekdays, text)
    'b' => after_any(months, text)
    'm' => after_any(["%b", "%d"], text)
    'd' => after_form("9[9]", text)
    'F' => after_any(["%Y-99-99", "%Y/99/99"], text)
    'D' => after_date(text)
    'C' => after_clock(text)
    'p' => after_word(["AM", "PM", "am", "pm"], text)
    'z' => after_zone(text)
    'A' => after_form("[%p][%z]", text)  // whatever is attached to a clock
    'Z' => after_stamp_zone(after_form("%p", text) else text)
    'N' => after_form("%z[%z]", text) else after_unknown_zone(text)
    '-' => after_one(date_joints, text)
    '_' => after_one(clock_joints, text)
    // A number in a list isn't a fraction of the clock before it.
    ',' => if text.is_empty() or text.starts_with(",") { none } else { text }
    else => panic("no form has that field")
  }
}

const date_joints = ascii_set("-/._")
const clock_joints = ascii_set("T-/._:,@")

// A date counts only if a clock could be joined on, so that a short one can't hide a longer one.
fn after_date(text: Str) -> Str? {
  claim is_rest_of(text, result)

  for date in dates {
    if after_form(date, text) is some(rest) and after_form("%_%C", rest) is not none { return rest }
  }

  none
}

fn after_clock(text: Str) -> Str? {
  claim is_past_digit(text, result)

  hours = leading(digits, text)
  rest = try after_form(":99:99", text[hours.size..])

  // Of four numbers in a row, as in 4982:01:46:40, the first may be something else.
  is_hour = hours.size == 2 and hours < "24"
  if hours.is_empty() or (not is_hour and after_form(":99", rest) is not none) { return none }
  after_fraction(rest)
}

// A name that only begins with digits is no fraction.
fn after_fraction(text: Str) -> Str {
  claim is_rest_of(text, result)

  rest = (after_form(".9", text) else return text).trim_start_chars(digits)
  if ends_word(after_form("%A", rest) else rest) { rest } else { text }
}

// Reads what zone a whole stamp has, attached or not. An offset and a name may come together, and
// some zones' names are their offsets.
fn after_stamp_zone(text: Str) -> Str {
  claim is_rest_of(text, result)

  zone = after_form(" ", text) else text
  rest = after_zone(zone) else return text
  next = after_form(" ", rest) else rest
  if after_offset(zone) is none {
    if zone.starts_with("Z") { return rest }

    // In UTC -11, that's likelier to be an error code.
    is_long = after_one(signs, next) is some(number) and after_form("99[:]99", number) is not none
    return after_offset(if is_long { next } else { rest }) else rest
  }

  end = after_zone(next) else return rest
  if after_offset(next) is none or zone.starts_with(next[..next.size - end.size]) {
    end
  } else {
    rest
  }
}

// Between a clock and a year, any short name is a zone, unless it begins as EIO and ERROR do.
fn after_unknown_zone(text: Str) -> Str? {
  name = leading(letters, text)
  if 3 <= name.size <= 5 and name[0] is 'A'..='Z' and name[0] != 'E' {
    text[name.size..]
  } else {
    none
  }
}

// Reads an offset or a name, and the city that Java adds to it.
fn after_zone(text: Str) -> Str? {
  claim is_rest_of(text, result)

  rest = after_offset(text) else try after_zone_name(text)
  inside = rest.strip_prefix("[") else return rest
  (after_zone_name(inside) else return rest).strip_prefix("]") else rest
}

fn after_zone_name(text: Str) -> Str? {
  claim is_rest_of(text, result)

  if after_any(regions, text) is some(rest) and rest.strip_prefix("/") is some(city) {
    return city.trim_start_chars(city_letters)
  }

  after_word(zone_names, text)
}

// An error code may have a sign too, so -13 and -1205, which no zone has, aren't offsets.
fn after_offset(text: Str) -> Str? {
  claim is_rest_of(text, result)

  number = try after_one(signs, text)
  if after_form("9[9]:99", number) is some(rest) and after_one(digits, rest) is none { return rest }

  offset = leading(digits, number)
  rest = number[offset.size..]
  if offset.size is not 2 | 4 or not ends_word(rest) { return none }
  (hours, minutes) = (offset[..2], offset[2..])
  is_real = if text.starts_with("+") {
    hours <= "14" and minutes < "60"
  } else {
    offset <= "1200" and ["", "00", "15", "30", "45"].has(minutes)
  }

  if is_real { rest } else { none }
}

fn after_epoch(text: Str) -> Str? {
  claim is_past_digit(text, result)

  number = leading(digits, text)
  if number.size >= epoch_digits { after_fraction(text[number.size..]) } else { none }
}

// Reads such as 0.25s or 1m30s, and just the number of "9 ms".
fn after_duration(before: [u8], text: Str) -> Str? {
  claim is_past_digit(text, result)

  if before.last() is some(byte) and alphanumerics.has(byte) { return none }
  var rest = try after_digits(text)

  // In other places, a comma is likelier to end a field than to be part of a number.
  var allows_commas = before.last() is some(' ' | '(' | '[')
  for unit in ["d", "h", "m"] {
    if rest.strip_prefix(unit) is some(next) and after_digits(next) is some(after) {
      rest = after
      allows_commas = true
    }
  }

  while allows_commas and after_form(",9", rest) is some(after) {
    rest = after.trim_start_chars(digits)
  }

  if rest.strip_prefix(".") is some(fraction) { rest = try after_digits(fraction) }
  rest = after_form("e-9[9]", rest) else rest

  if rest.strip_prefix(" ") is some(word) and after_word(units, word) is some(end) {
    is_whole_word =
      end.is_empty() or (closers.has(end[0]) and (end[0] != '.' or ends_word(end[1..])))
    return if is_whole_word { rest } else { none }
  }

  after_word(units, rest.trim_prefix("µ"))
}

fn after_any(choices: [Str], text: Str) -> Str? {
  claim is_rest_of(text, result)
  claim if (every form in choices { needs_digit(form, 0) }) { is_past_digit(text, result) }

  for form in choices {
    if after_form(form, text) is some(rest) { return rest }
  }

  none
}

fn after_word(words: [Str], text: Str) -> Str? {
  word = leading(letters, text)
  rest = text[word.size..]
  if words.has(word) and ends_word(rest) { rest } else { none }
}

fn after_digits(text: Str) -> Str? { (try after_one(digits, text)).trim_start_chars(digits) }

fn after_one(set: AsciiSet, text: Str) -> Str? {
  if text.get(0) is some(byte) and set.has(byte) { text[1..] } else { none }
}

fn leading(set: AsciiSet, text: Str) -> Str { text[..text.bytes.skip(0, set)] }

fn ends_word(rest: Str) -> Bool { rest.is_empty() or not alphanumerics.has(rest[0]) }
