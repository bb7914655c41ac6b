// Decides which values are secret, and hides them in whatever is shown.
import json
import ./launch { Launch }

pub const placeholder = "<secret>"

// A shorter secret isn't looked for in other text, where a value such as 1 would match everywhere.
pub const min_search_bytes = 4

// These mark a name wherever they appear in it.
const secret_stems = ["TOKEN", "SECRET", "PASSW", "PASSPHRASE", "CREDENTIAL", "COOKIE", "APIKEY"]

// These only count as whole words, so that AUTHOR and KEYMAP aren't secret.
const secret_words = [
  "KEY", "KEYS", "PASS", "PWD", "AUTH", "AUTHORIZATION", "PAT", "DSN", "WEBHOOK",
]

pub type Secrets {
  pub readonly names: Set<Text>,
  pub readonly texts: Set<Text>,
  short_headers: List<Labeled> = [],  // their values are only looked for after their labels
}
  claim every text in @texts { text.size >= min_search_bytes }

pub spec fn Secrets.is_clear(self, text: [u8]) -> Bool {
  every secret in @texts { not text.contains(secret) }
}

// What may be shown of a text: the parts before, between and after its secrets. Only this module
// can make one.
pub type Masked { pub readonly parts: List<Text> }

pub spec fn Secrets.are_hidden_in(self, masked: Masked) -> Bool {
  every part in masked.parts { @is_clear(part) }
}

// Says whether each part of `masked` is a stretch of `text` that no secret reaches into, so that it
// doesn't show even a piece of one.
pub spec fn Secrets.stay_out_of(self, masked: Masked, text: [u8]) -> Bool {
  every part in masked.parts { part == "" or @is_clear_stretch(part, text) }
}

spec fn Secrets.is_clear_stretch(self, part: [u8], text: [u8]) -> Bool {
  any from in 0..=text.size {
    appears_at(text, part, from) and @avoid(text, from, from + part.size)
  }
}

spec fn Secrets.avoid(self, text: [u8], from: Int, to: Int) -> Bool {
  every secret in @texts {
    every start in 0..text.size {
      if appears_at(text, secret, start) { start + secret.size <= from or to <= start }
    }
  }
}

pub fn Masked.text(self) -> Text {
  claim result == @parts.join("<secret>")

  @parts.join(placeholder)
}

// Says whether nothing had to be hidden.
pub fn Masked.is_whole(self) -> Bool { @parts.size == 1 }

// Says whether a secret is looked for in every text, and so is each of its lines.
pub spec fn Secrets.looks_for(self, secret: Text) -> Bool {
  @has_unless_short(secret.trim())
    and every line in secret.lines() { @has_unless_short(line.trim()) }
}

spec fn Secrets.has_unless_short(self, text: Text) -> Bool { text.size < 4 or @texts.has(text) }

// Says whether a variable's value is hidden under its own name, and looked for everywhere else.
pub spec fn Secrets.knows(self, name: Text, value: Text) -> Bool {
  @names.has(name) and @looks_for(value)
}

pub spec fn Secrets.knows_all(self, under: Launch, named: [Text]) -> Bool {
  every name, value in under.variables {
    if named.has(name) or has_secret_name(name) { @knows(name, value) }
  }
}

// `named` are variables that the user has declared secret, whatever they look like, and `told` are
// texts.
pub fn Secrets.new(
  launches: [Launch],
  named: [Text],
  command: [Text] = [],
  told: [Text] = [],
) -> Secrets {
  claim every each in launches { result.knows_all(each, named) }
  claim every text in told { result.looks_for(text) }

  var secrets = Secrets { names: Set(), texts: Set() }
  for at, text in told {
    // Adding a secret forgets none of those before it.
    invariant every done in told[..at] { secrets.looks_for(done) }

    secrets.add_secret(text)
  }

  for at, word in command {
    secrets.learn_from(word)
    if at > 0 and takes_secret(command[at - 1], word) { secrets.add_secret(word) }
  }

  for at, each in launches {
    invariant every done in launches[..at] { secrets.knows_all(done, named) }

    secrets.add_launch(each, named)
  }

  secrets
}

fn Secrets.add_launch(edit self, under: Launch, named: [Text]) {
  claim @has_all_of(old self) and @knows_all(under, named)

  for name, value in under.variables {
    invariant @has_all_of(old self)
    invariant every done, its_value in under.variables {
      if not _rest.has(done) and (named.has(done) or has_secret_name(done)) {
        @knows(done, its_value)
      }
    }

    if named.has(name) or has_secret_name(name) {
      @names.add(name)
      @add_secret(value)
    }

    @learn_from(value)
  }
}

// `given` is a variable's value or a word of the command.
fn Secrets.learn_from(edit self, given: Str) {
  claim @has_all_of(old self)

  headers = headers_in(given, needs_scheme: false)
  for found in passed_in(given) + headers { @look_for(spellings(found.secret)) }
  @short_headers += headers.filter(found => found.secret.size < min_search_bytes)
}

fn Secrets.add_secret(edit self, secret: Text) {
  claim @has_all_of(old self) and @looks_for(secret)

  @look_for(searched_parts(secret))
}

fn Secrets.look_for(edit self, texts: [Text]) {
  claim @has_all_of(old self) and every text in texts { text.size < 4 or @texts.has(text) }

  for text in texts {
    if text.size >= min_search_bytes { @texts.add(text) }
  }
}

spec fn Secrets.has_all_of(self, other: Secrets) -> Bool {
  (every name in other.names { @names.has(name) })
    and every text in other.texts { @texts.has(text) }
}

// Output is shown a line at a time, so each line of a long key has to be known as well.
fn searched_parts(value: Str) -> List<Text> {
  claim result.has(value.trim()) and every line in value.lines() { result.has(line.trim()) }

  var parts: List<Text> = [value.trim()]
  for line in value.lines() { parts.push(line.trim()) }
  parts
}

const closing_marks = ascii_set(`"'\;,)]`)

// The command may get a secret without the shell's punctuation after it, or with JSON's escapes
// undone, and print it so.
fn spellings(secret: Str) -> List<Text> {
  unescaped = json.try_decode<Text>("\"{secret}\"") else ""
  forms: List<Text> = [secret, secret.trim_end_chars(closing_marks), unescaped]
  forms + forms.flat_map(form => searched_parts(form))
}

const word_breaks = ascii_set("_-.")

fn has_secret_name(name: Str) -> Bool {
  upper = name.upper_ascii()
  name != "PWD"
    and (secret_stems.any(stem => upper.contains(stem))
      or upper.split_in(word_breaks).any(word => secret_words.has(word)))
}

// A secret that gives itself away by what's in front of it.
data Labeled { label: Text, secret: Text }

const spaces = ascii_set_where(byte => byte.is_space())
const separators = ascii_set(" \t\r\n;&?,")

const quotation_marks = ascii_set(`"'`)

// Finds the secrets that can be known in any text, even in output.
fn labeled_in(text: Str) -> List<Labeled> {
  logins_in(text)
    + assignments_in(text)
    + json_strings_in(text)
    + headers_in(text, needs_scheme: true)
}

// A stretch that's hidden may have other secrets within it, which matter if they're repeated alone.
// Each is about as long as the stretch, so only this many are picked out.
const max_inner_secrets = 8

const host_ends = ascii_set(`/?#"'`)

// As in postgres://ann:SECRET@db/orders and https://SECRET@git.example.
fn logins_in(text: Str) -> List<Labeled> {
  var found = List<Labeled>()
  for word in text.words() {
    parts = word.split_text("://")
    for at in 1..parts.size {
      address = parts[at]
      if address.cut_last('@') is (login, some(_)) and login.cut(':') is (user, some(secret)) {
        found += passwords_in(secret).map(each => Labeled { label: "://{user}:", secret: each })
      }

      scheme = parts[at - 1].lower_ascii()
      if not scheme.ends_with("http") and not scheme.ends_with("https") { continue }
      (login, some(_)) = address.cut_in(host_ends).0.cut_last('@') else continue
      (user, password) = login.cut(':')
      if (password else "") == "" { found.push(Labeled { label: "://", secret: user }) }
    }
  }

  found
}

// `longest` reaches to a URL's last @. If that one is in the path, the password ends at another.
fn passwords_in(longest: Str) -> List<Text> {
  parts = longest.split_n('@', max_inner_secrets + 1)
  List.filled_by(parts.size, at => parts[..at + 1].join("@"))
}

// An = in a text. `before` goes back to a separator or another =, and `end` is just past this one.
data Equals { before: Text, end: Size, is_secret: Bool, is_in_option: Bool }

fn equals_in(text: Str) -> List<Equals> {
  var found = List<Equals>(), from = 0, follows_option = false
  for at, byte in text.bytes {
    if byte != '=' { continue }
    word = after_last(text[from..at], spaces)
    before = after_last(word, separators)
    is_in_query = word.has('?') or word.has('&')
    is_option = last_name(word).starts_with("-") or (word.starts_with("-") and not is_in_query)
    is_in_option = is_option or (follows_option and word.size == at - from and not is_in_query)

    // A name may have other symbols in it, as user[password] does, unless it could be the end of an
    // unquoted value. The = of {"token":"YQ=="} has nothing to do with the name of that string.
    is_first = from == 0 or before.size < at - from
    is_secret = ends_in_secret_name(before)
      or ((is_first or opening_mark(text[at + 1..]) is not none)
        and has_secret_name(before.cut_last_text(`":"`).1 else before))
    found.push(Equals { before, end: at + 1, is_secret, is_in_option })
    (from, follows_option) = (at + 1, is_option)
  }

  found
}

fn after_last(text: Str, set: AsciiSet) -> Str {
  text[(text.bytes.find_last_where(byte => set.has(byte)) else -1) + 1..]
}

const enclosers = ascii_set(`"')]`)

// As in Server=db;Pwd=SECRET;User=ann, /a?token=SECRET&page=2 and password="SECRET". In
// --password=SECRET and --set=password=SECRET, only white space ends an unquoted value.
fn assignments_in(text: Str) -> List<Labeled> {
  var found = Set<Labeled>()
  var quoted_to = 0, unquoted_to = 0, inner = 0  // how far the secrets found so far reach
  for equals in equals_in(text) {
    var start = equals.end
    is_inside = start <= unquoted_to
    if quoted_value(text[start..]) is some(secret) {
      // In --password=ab='cd, the mark is only a part of an unquoted value.
      closing = start + 1 + secret.size
      if not equals.is_secret and not (is_inside and closing < text.size) { continue }
      found.add(Labeled { label: "{equals.before}={text[start..start + 1]}", secret })
      quoted_to = max(quoted_to, closing)
      if not goes_on(text[closing..]) { continue }
      start = closing + 1
    } else if not equals.is_secret {
      continue
    }

    inner = if is_inside { inner + 1 } else { 0 }
    if inner > max_inner_secrets { continue }
    label = text[equals.end - 1 - equals.before.size..start]
    rest = text[start..if start <= quoted_to { quoted_to } else { text.size }]
    secret = rest.cut_in(if equals.is_in_option { spaces } else { separators }).0

    // The command may get just the start of it, as from (PASSWORD=SECRET)(USER=ann).
    for each in [secret, secret.cut_in(separators).0, secret.cut_in(enclosers).0] {
      found.add(Labeled { label, secret: each })
    }

    unquoted_to = max(unquoted_to, start + secret.size)
  }

  found.keys()
}

fn opening_mark(value: Str) -> u8? {
  if value.get(0) is some(first) and quotation_marks.has(first) { first } else { none }
}

// Returns what's between the marks that `value` begins with, or all the rest if there's only one.
fn quoted_value(value: Str) -> Str? {
  mark = try opening_mark(value)
  if mark == '"' { up_to_closing_quote(value[1..]) } else { value[1..].cut('\'').0 }
}

const marks_and_escapes = ascii_set(`"'\`)
const value_ends = ascii_set(" \t\r\n;&?,.:|/<>)]}`")

// Says whether more of a value is joined to its closing mark, as in 'it'\''s'.
fn goes_on(from_mark: Str) -> Bool {
  from_mark.trim_start_chars(marks_and_escapes).get(0) is some(next) and not value_ends.has(next)
}

// As in {"token": "SECRET"}.
fn json_strings_in(text: Str) -> List<Labeled> {
  var found = List<Labeled>()
  for colon, byte in text.bytes {
    if byte != ':' { continue }
    before = text[..colon].trim_end().strip_suffix(`"`) else continue
    string = text[colon + 1..].trim_start().strip_prefix(`"`) else continue
    name = before.cut_last('"').1 else continue
    if has_secret_name(name) {
      label = text[before.size - name.size..text.size - string.size]
      found.push(Labeled { label, secret: up_to_closing_quote(string) })
    }
  }

  found
}

fn up_to_closing_quote(string: Str) -> Str {
  var is_escaped = false
  for at, byte in string.bytes {
    if byte == '"' and not is_escaped { return string[..at] }
    is_escaped = byte == '\\' and not is_escaped
  }

  string
}

const schemes = ["Bearer", "Basic"]

// As in "Authorization: Bearer SECRET" and "X-Api-Key: SECRET". Output needs a scheme such as
// Bearer, since without one it's likelier to be "auth: permission denied".
fn headers_in(text: Str, needs_scheme: Bool) -> List<Labeled> {
  var found = List<Labeled>()
  for part in text.lines().flat_map(line => line.split_in(quotation_marks)) {
    var rest = part
    while rest.cut_text(": ") is (before, some(after)) {
      value = after.trim_start()
      scheme = schemes.first_where(word => value.starts_with("{word} "))
      if (scheme is not none or not needs_scheme) and ends_in_secret_name(before) {
        secret = value.trim_prefix(scheme else "").trim_start()
        label = "{last_name(before)}: {after[..after.size - secret.size]}"
        found.push(Labeled { label, secret: secret.trim_end() })
        break
      }

      rest = after
    }
  }

  found
}

// A name may be joined to curl's -H, or to the \n of a request that's written as a string.
fn ends_in_secret_name(text: Str) -> Bool {
  name = last_name(text.cut_last_text(`\n`).1 else text)
  has_secret_name(name.trim_prefix("-H")) or has_secret_name(last_name(text))
}

const name_bytes = ascii_set_where(c => c is 'a'..='z' | 'A'..='Z' | '0'..='9' | '_' | '-' | '.')

// The name that `text` ends with.
fn last_name(text: Str) -> Str { text[text.trim_end_chars(name_bytes).size..] }

// Finds the secrets in a value or a word of the command, where `--token SECRET` counts too. In
// output, that's likelier to be "--token is required".
fn passed_in(text: Str) -> List<Labeled> {
  var found = labeled_in(text), rest = text
  while not rest.is_empty() {
    word = rest.cut_in(gaps).0
    rest = after_gap(rest[word.size..])
    if not takes_secret(word.trim_suffix(`\`), rest) { continue }
    quoted = quoted_value(rest)
    marks_end = if quoted is some(secret) { 1 + secret.size } else { 0 }
    value = rest[..marks_end + rest[marks_end..].cut_in(spaces).0.size]
    found += assignments_in("--key={value}")

    // Its marks may make a short one long enough to look for.
    if quoted is some(secret) and secret.size < min_search_bytes {
      found.push(Labeled { label: "", secret: value })
    }
  }

  found
}

const gaps = ascii_set_where(byte => Char(byte).is_space())

// Skips white space, and the backslash of each continued line.
fn after_gap(text: Str) -> Str {
  var rest = text.trim_start_chars(gaps)
  while rest.starts_with("\\\n") or rest.starts_with("\\\r\n") {
    rest = rest[1..].trim_start_chars(gaps)
  }

  rest
}

// The option may be just the end of its word, as in OPTS="--token.
fn takes_secret(word: Str, next: Str) -> Bool {
  option = if word.starts_with("-") and not word.has('=') { word } else { last_name(word) }
  option.starts_with("-")
    and has_secret_name(option)
    and not next.starts_with("-")
    // That's a header, joined to its -H.
    and not (option.ends_with(":") and schemes.has(next.cut_in(spaces).0))
}

pub fn Secrets.mask_variable(self, name: Str, value: Str) -> Masked {
  claim @are_hidden_in(result)
  claim if @names.has(name) {
    every part in result.parts { part == "" }
  }

  claim if result.is_whole() { result.parts[0] == value }

  if @names.has(name) and not value.is_empty() { Masked { parts: ["", ""] } } else { @mask(value) }
}

// Marks the secrets before it replaces any, so that two which overlap are both hidden in full.
pub fn Secrets.mask(self, text: Str) -> Masked {
  claim @are_hidden_in(result)
  claim if result.is_whole() { result.parts[0] == text }

  // It doesn't get there by hiding everything.
  claim if @is_clear(text) and @labeled_in(text).is_empty() { result.is_whole() }

  @shown_between(text, @hidden_bytes(text), 0, text.size)
}

// Masks each entry of a list where it stands. Taken alone, an entry may be just a piece of a
// secret, or have lost the label in front of one.
pub fn Secrets.mask_entries(self, list: Str) -> List<Masked> {
  claim result.size == list.parts(':').size
  claim every entry in result { @are_hidden_in(entry) and @stay_out_of(entry, list) }
  claim every at, entry in result {
    if entry.is_whole() { entry.parts[0] == list.parts(':')[at] }
  }

  // It doesn't get there by hiding everything.
  claim if @is_clear(list) and @labeled_in(list).is_empty() {
    every entry in result { entry.is_whole() }
  }

  is_hidden = @hidden_bytes(list)
  var entries = List<Masked>(), start = 0
  for entry in list.split(':') {
    // The entries that are left begin at `start`.
    invariant _rest.remaining() == list.parts(':')[entries.size..]
    invariant _rest.remaining().is_empty()
      or (0 <= start <= list.size and _rest.remaining() == list.bytes[start..].parts(':'))

    end = start + entry.size

    // An empty entry has no byte to hide, so it goes by the colons beside it.
    if entry.is_empty() and is_hidden[max(start - 1, 0)..min(end + 1, list.size)].has(true) {
      entries.push(Masked { parts: ["", ""] })
    } else {
      entries.push(@shown_between(list, is_hidden, start, end))
    }

    start = end + 1
  }

  entries
}

fn Secrets.hidden_bytes(self, text: Str) -> List<Bool> {
  claim result.size == text.size and every secret in @texts { covers(result, text, secret) }
  claim if @is_clear(text) and @labeled_in(text).is_empty() { not result.has(true) }

  var is_hidden = List.filled(text.size, false)
  for secret in @texts {
    invariant every done in @texts { _rest.has(done) or covers(is_hidden, text, done) }

    mark(edit is_hidden, text, secret)
  }

  for found in @labeled_in(text) { mark(edit is_hidden, text, found.secret, after: found.label) }

  is_hidden
}

// What may be shown of `text[start..end]`.
fn Secrets.shown_between(self, text: Str, is_hidden: [Bool], start: Size, end: Size) -> Masked {
  proved require start <= end <= text.size, is_hidden.size == text.size
  proved require every secret in @texts { covers(is_hidden, text, secret) }
  claim @are_hidden_in(result) and @stay_out_of(result, text)
  claim if result.is_whole() { result.parts[0] == text.bytes[start..end] }
  claim if not is_hidden.has(true) { result.is_whole() }

  var parts = List<Text>(), from = start
  for at in start..end {
    // The part that's being read has no hidden byte, so no secret can lie within it.
    invariant start <= from <= at and every i in from..at { not is_hidden[i] }
    invariant every part in parts {
      @is_clear(part) and (part == "" or @is_clear_stretch(part, text))
    }

    if not is_hidden[at] { continue }
    if at == start or not is_hidden[at - 1] { parts.push(text[from..at]) }
    from = at + 1
  }

  proof shown_part_is_clear(self, is_hidden, text, from, end)
  parts.push(text[from..end])
  Masked { parts }
}

fn Secrets.labeled_in(self, text: Str) -> List<Labeled> {
  labeled_in(text) + @short_headers.filter(header => text.contains(header.label + header.secret))
}

// Says whether each place where `secret` is in `text` is hidden, down to the last byte.
spec fn covers(is_hidden: [Bool], text: [u8], secret: [u8]) -> Bool {
  is_hidden.size == text.size and every start in 0..text.size {
    if appears_at(text, secret, start) {
      every at in start..start + secret.size { is_hidden[at] }
    }
  }
}

proof fn shown_part_is_clear(secrets: Secrets, is_hidden: [Bool], text: [u8], from: Int, to: Int) {
  require 0 <= from <= to <= text.size, is_hidden.size == text.size
  require every at in from..to { not is_hidden[at] }
  require every secret in secrets.texts { covers(is_hidden, text, secret) }
  claim secrets.is_clear(text[from..to])
  claim from == to or secrets.is_clear_stretch(text[from..to], text)
}

// Marks each place where `secret` follows `after`.
fn mark(edit is_hidden: [Bool], text: [u8], secret: Str, after: Str = "") {
  proved require is_hidden.size == text.size
  claim every at in 0..text.size {
    if old is_hidden[at] { is_hidden[at] }
  }

  claim if after == "" { covers(is_hidden, text, secret) }
  claim if after == "" and not text.contains(secret) { is_hidden == old is_hidden }

  sought = concat([after, secret])
  var from = 0
  while text[from..].find_bytes(sought) is some(offset) {
    invariant every start in 0..from {
      if appears_at(text, sought, start) {
        every at in start + after.size..start + sought.size { is_hidden[at] }
      }
    }

    invariant if not text.contains(sought) { is_hidden == old is_hidden }

    start = from + offset
    for at in start + after.size..start + sought.size { is_hidden[at] = true }
    from = start + 1
  }
}
