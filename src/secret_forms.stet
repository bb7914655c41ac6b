// Guesses which texts are secret, by the forms in README.md's table. None of this is proved.
import json
import ./secrets { min_search_bytes }

// These mark a name wherever they appear in it.
const secret_stems = ["TOKEN", "SECRET", "PASSW", "PASSPHRASE", "CREDENTIAL", "COOKIE", "APIKEY"]

// These only count as whole words, so that AUTHOR and KEYMAP aren't secret.
const secret_words = [
  "KEY", "KEYS", "PASS", "PWD", "AUTH", "AUTHORIZATION", "PAT", "DSN", "WEBHOOK",
]

const closing_marks = ascii_set(`"'\;,)]`)

// The command may get a secret without the shell's punctuation after it, or with JSON's escapes
// undone, and print it so.
pub fn spellings(secret: Str) -> List<Text> {
  unescaped = json.try_decode<Text>("\"{secret}\"") else ""
  [secret, secret.trim_end_chars(closing_marks), unescaped]
}

const word_breaks = ascii_set("_-.")

pub fn has_secret_name(name: Str) -> Bool {
  upper = name.upper_ascii()
  name != "PWD"
    and (secret_stems.any(stem => upper.contains(stem))
      or upper.split_in(word_breaks).any(word => secret_words.has(word)))
}

// A secret that gives itself away by what's in front of it.
pub data Labeled { label: Text, secret: Text }

const spaces = ascii_set_where(byte => byte.is_space())
const separators = ascii_set(" \t\r\n;&?,")

const quotation_marks = ascii_set(`"'`)

// Finds the secrets that can be known in any text, even in output.
pub fn labeled_in(text: Str) -> List<Labeled> {
  logins_in(text)
    + assignments_in(text)
    + json_strings_in(text)
    + headers_in(text, needs_scheme: true)
}

// A stretch that's hidden may have other secrets within it, which matter if they're repeated alone.
// Each is about as long as the stretch, so only this many are picked out.
const max_inner_secrets = 8

const host_ends = ascii_set(`/?#"'`)

// As in postgres://ann:SECRET@db/orders and https://SECRET@git.example.
fn logins_in(text: Str) -> List<Labeled> {
  var found = List<Labeled>()
  for word in text.words() {
    parts = word.split_text("://")
    for at in 1..parts.size {
      address = parts[at]
      if address.cut_last('@') is (login, some(_)) and login.cut(':') is (user, some(secret)) {
        found += passwords_in(secret).map(each => Labeled { label: "://{user}:", secret: each })
      }

      scheme = parts[at - 1].lower_ascii()
      if not scheme.ends_with("http") and not scheme.ends_with("https") { continue }
      (login, some(_)) = address.cut_in(host_ends).0.cut_last('@') else continue
      (user, password) = login.cut(':')
      if (password else "") == "" { found.push(Labeled { label: "://", secret: user }) }
    }
  }

  found
}

// `longest` reaches to a URL's last @. If that one is in the path, the password ends at another.
fn passwords_in(longest: Str) -> List<Text> {
  parts = longest.split_n('@', max_inner_secrets + 1)
  List.filled_by(parts.size, at => parts[..at + 1].join("@"))
}

// An = in a text. `before` goes back to a separator or another =, and `end` is just past this one.
data Equals { before: Text, end: Size, is_secret: Bool, is_in_option: Bool }

fn equals_in(text: Str) -> List<Equals> {
  var found = List<Equals>(), from = 0, follows_option = false
  for at, byte in text.bytes {
    if byte != '=' { continue }
    word = after_last(text[from..at], spaces)
    before = after_last(word, separators)
    is_in_query = word.has('?') or word.has('&')
    is_option = last_name(word).starts_with("-") or (word.starts_with("-") and not is_in_query)
    is_in_option = is_option or (follows_option and word.size == at - from and not is_in_query)

    // A name may have other symbols in it, as user[password] does, unless it could be the end of an
    // unquoted value. The = of {"token":"YQ=="} has nothing to do with the name of that string.
    is_first = from == 0 or before.size < at - from
    is_secret = ends_in_secret_name(before)
      or ((is_first or opening_mark(text[at + 1..]) is not none)
        and has_secret_name(before.cut_last_text(`":"`).1 else before))
    found.push(Equals { before, end: at + 1, is_secret, is_in_option })
    (from, follows_option) = (at + 1, is_option)
  }

  found
}

fn after_last(text: Str, set: AsciiSet) -> Str {
  text[(text.bytes.find_last_where(byte => set.has(byte)) else -1) + 1..]
}

const enclosers = ascii_set(`"')]`)

// As in Server=db;Pwd=SECRET;User=ann, /a?token=SECRET&page=2 and password="SECRET". In
// --password=SECRET and --set=password=SECRET, only white space ends an unquoted value.
fn assignments_in(text: Str) -> List<Labeled> {
  var found = Set<Labeled>()
  var quoted_to = 0, unquoted_to = 0, inner = 0  // how far the secrets found so far reach
  for equals in equals_in(text) {
    var start = equals.end
    is_inside = start <= unquoted_to
    if quoted_value(text[start..]) is some(secret) {
      // In --password=ab='cd, the mark is only a part of an unquoted value.
      closing = start + 1 + secret.size
      if not equals.is_secret and not (is_inside and closing < text.size) { continue }
      found.add(Labeled { label: "{equals.before}={text[start..start + 1]}", secret })
      quoted_to = max(quoted_to, closing)
      if not goes_on(text[closing..]) { continue }
      start = closing + 1
    } else if not equals.is_secret {
      continue
    }

    inner = if is_inside { inner + 1 } else { 0 }
    if inner > max_inner_secrets { continue }
    label = text[equals.end - 1 - equals.before.size..start]
    rest = text[start..if start <= quoted_to { quoted_to } else { text.size }]
    secret = rest.cut_in(if equals.is_in_option { spaces } else { separators }).0

    // The command may get just the start of it, as from (PASSWORD=SECRET)(USER=ann).
    for each in [secret, secret.cut_in(separators).0, secret.cut_in(enclosers).0] {
      found.add(Labeled { label, secret: each })
    }

    unquoted_to = max(unquoted_to, start + secret.size)
  }

  found.keys()
}

fn opening_mark(value: Str) -> u8? {
  if value.get(0) is some(first) and quotation_marks.has(first) { first } else { none }
}

// Returns what's between the marks that `value` begins with, or all the rest if there's only one.
fn quoted_value(value: Str) -> Str? {
  mark = try opening_mark(value)
  if mark == '"' { up_to_closing_quote(value[1..]) } else { value[1..].cut('\'').0 }
}

const marks_and_escapes = ascii_set(`"'\`)
const value_ends = ascii_set(" \t\r\n;&?,.:|/<>)]}`")

// Says whether more of a value is joined to its closing mark, as in 'it'\''s'.
fn goes_on(from_mark: Str) -> Bool {
  from_mark.trim_start_chars(marks_and_escapes).get(0) is some(next) and not value_ends.has(next)
}

// As in {"token": "SECRET"}.
fn json_strings_in(text: Str) -> List<Labeled> {
  var found = List<Labeled>()
  for colon, byte in text.bytes {
    if byte != ':' { continue }
    before = text[..colon].trim_end().strip_suffix(`"`) else continue
    string = text[colon + 1..].trim_start().strip_prefix(`"`) else continue
    name = before.cut_last('"').1 else continue
    if has_secret_name(name) {
      label = text[before.size - name.size..text.size - string.size]
      found.push(Labeled { label, secret: up_to_closing_quote(string) })
    }
  }

  found
}

fn up_to_closing_quote(string: Str) -> Str {
  var is_escaped = false
  for at, byte in string.bytes {
    if byte == '"' and not is_escaped { return string[..at] }
    is_escaped = byte == '\\' and not is_escaped
  }

  string
}

const schemes = ["Bearer", "Basic"]

// As in "Authorization: Bearer SECRET" and "X-Api-Key: SECRET". Output needs a scheme such as
// Bearer, since without one it's likelier to be "auth: permission denied".
pub fn headers_in(text: Str, needs_scheme: Bool) -> List<Labeled> {
  var found = List<Labeled>()
  for part in text.lines().flat_map(line => line.split_in(quotation_marks)) {
    var rest = part
    while rest.cut_text(": ") is (before, some(after)) {
      value = after.trim_start()
      scheme = schemes.first_where(word => value.starts_with("{word} "))
      if (scheme is not none or not needs_scheme) and ends_in_secret_name(before) {
        secret = value.trim_prefix(scheme else "").trim_start()
        label = "{last_name(before)}: {after[..after.size - secret.size]}"
        found.push(Labeled { label, secret: secret.trim_end() })
        break
      }

      rest = after
    }
  }

  found
}

// A name may be joined to curl's -H, or to the \n of a request that's written as a string.
fn ends_in_secret_name(text: Str) -> Bool {
  name = last_name(text.cut_last_text(`\n`).1 else text)
  has_secret_name(name.trim_prefix("-H")) or has_secret_name(last_name(text))
}

const name_bytes = ascii_set_where(c => c is 'a'..='z' | 'A'..='Z' | '0'..='9' | '_' | '-' | '.')

// The name that `text` ends with.
fn last_name(text: Str) -> Str { text[text.trim_end_chars(name_bytes).size..] }

// Finds the secrets in a value or a word of the command, where `--token SECRET` counts too. In
// output, that's likelier to be "--token is required".
pub fn passed_in(text: Str) -> List<Labeled> {
  var found = labeled_in(text), rest = text
  while not rest.is_empty() {
    word = rest.cut_in(gaps).0
    rest = after_gap(rest[word.size..])
    if not takes_secret(word.trim_suffix(`\`), rest) { continue }
    quoted = quoted_value(rest)
    marks_end = if quoted is some(secret) { 1 + secret.size } else { 0 }
    value = rest[..marks_end + rest[marks_end..].cut_in(spaces).0.size]
    found += assignments_in("--key={value}")

    // Its marks may make a short one long enough to look for.
    if quoted is some(secret) and secret.size < min_search_bytes {
      found.push(Labeled { label: "", secret: value })
    }
  }

  found
}

const gaps = ascii_set_where(byte => Char(byte).is_space())

// Skips white space, and the backslash of each continued line.
fn after_gap(text: Str) -> Str {
  var rest = text.trim_start_chars(gaps)
  while rest.starts_with("\\\n") or rest.starts_with("\\\r\n") {
    rest = rest[1..].trim_start_chars(gaps)
  }

  rest
}

// The option may be just the end of its word, as in OPTS="--token.
pub fn takes_secret(word: Str, next: Str) -> Bool {
  option = if word.starts_with("-") and not word.has('=') { word } else { last_name(word) }
  option.starts_with("-")
    and has_secret_name(option)
    and not next.starts_with("-")
    // That's a header, joined to its -H.
    and not (option.ends_with(":") and schemes.has(next.cut_in(spaces).0))
}
