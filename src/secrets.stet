// Decides which values are secret, and hides them in whatever is shown.
import ./launch { Launch }

pub const placeholder = "<secret>"

// A shorter secret isn't looked for in other text, where a value such as 1 would match everywhere.
const min_search_bytes = 4

// These mark a name wherever they appear in it.
const secret_stems = ["TOKEN", "SECRET", "PASSW", "PASSPHRASE", "CREDENTIAL", "COOKIE", "APIKEY"]

// These only count as whole words, so that AUTHOR and KEYMAP aren't secret.
const secret_words = [
  "KEY", "KEYS", "PASS", "PWD", "AUTH", "AUTHORIZATION", "PAT", "DSN", "WEBHOOK",
]

pub type Secrets { pub readonly names: Set<Text>, pub readonly texts: Set<Text> }
  claim every text in @texts { text.size >= min_search_bytes }

pub spec fn Secrets.is_clear(self, text: [u8]) -> Bool {
  every secret in @texts { not text.contains(secret) }
}

// What may be shown of a text: the parts before, between and after its secrets. Only this module
// can make one.
pub type Masked { pub readonly parts: List<Text> }

pub spec fn Secrets.are_hidden_in(self, masked: Masked) -> Bool {
  every part in masked.parts { @is_clear(part) }
}

pub fn Masked.text(self) -> Text {
  claim result == @parts.join("<secret>")

  @parts.join(placeholder)
}

// Says whether nothing had to be hidden.
pub fn Masked.is_whole(self) -> Bool { @parts.size == 1 }

// Says whether a variable's value is hidden under its own name, and looked for everywhere else.
pub spec fn Secrets.knows(self, name: Text, value: Text) -> Bool {
  @names.has(name) and every text in searched_parts(value) { text.size < 4 or @texts.has(text) }
}

pub spec fn Secrets.knows_all(self, under: Launch, named: [Text]) -> Bool {
  every name, value in under.variables {
    if named.has(name) or has_secret_name(name) { @knows(name, value) }
  }
}

// `named` are variables that the user has declared secret, whatever they look like.
pub fn Secrets.new(launches: [Launch], named: [Text], command: [Text] = []) -> Secrets {
  claim every each in launches { result.knows_all(each, named) }

  var secrets = Secrets { names: Set(), texts: Set() }
  for at, word in command {
    secrets.look_for(passed_in(word))
    if at > 0 and takes_secret(command[at - 1], word) { secrets.look_for(searched_parts(word)) }
  }

  for at, each in launches {
    invariant every done in launches[..at] { secrets.knows_all(done, named) }

    secrets.add_launch(each, named)
  }

  secrets
}

fn Secrets.add_launch(edit self, under: Launch, named: [Text]) {
  claim @has_all_of(old self) and @knows_all(under, named)

  for name, value in under.variables {
    invariant @has_all_of(old self)
    invariant every done, its_value in under.variables {
      if not _rest.has(done) and (named.has(done) or has_secret_name(done)) {
        @knows(done, its_value)
      }
    }

    if named.has(name) or has_secret_name(name) {
      @names.add(name)
      @look_for(searched_parts(value))
    }

    @look_for(passed_in(value))
  }
}

fn Secrets.look_for(edit self, texts: [Text]) {
  claim @has_all_of(old self) and every text in texts { text.size < 4 or @texts.has(text) }

  for text in texts {
    if text.size >= min_search_bytes { @texts.add(text) }
  }
}

spec fn Secrets.has_all_of(self, other: Secrets) -> Bool {
  (every name in other.names { @names.has(name) })
    and every text in other.texts { @texts.has(text) }
}

// Output is shown a line at a time, so each line of a long key has to be known as well.
fn searched_parts(value: Str) -> List<Text> {
  claim result.has(value.trim()) and every line in value.lines() { result.has(line.trim()) }

  var parts: List<Text> = [value.trim()]
  for line in value.lines() { parts.push(line.trim()) }
  parts
}

const word_breaks = ascii_set("_-.")

fn has_secret_name(name: Str) -> Bool {
  upper = name.upper_ascii()
  name != "PWD"
    and (secret_stems.any(stem => upper.contains(stem))
      or upper.split_in(word_breaks).any(word => secret_words.has(word)))
}

// A secret that gives itself away by what's in front of it.
data Labeled { label: Text, secret: Text }

const separators = ascii_set(" \t\r\n;&?,")

// Finds secrets such as those in postgres://ann:SECRET@db/orders and -Ddb.password=SECRET.
fn labeled_in(text: Str) -> List<Labeled> {
  var found = List<Labeled>()
  for word in text.words() {
    for address in word.split_text("://").list()[1..] {
      if address.cut_last('@') is (login, some(_)) and login.cut(':') is (user, some(secret)) {
        found.push(Labeled { label: "://{user}:", secret })
      }
    }
  }

  for part in text.split_in(separators) {
    if part.cut('=') is (name, some(secret)) and has_secret_name(name) {
      found.push(Labeled { label: "{name}=", secret })
    }
  }

  // A quoted value may have separators in it, and is printed without its marks.
  for quote in ["'", "\""] {
    parts = text.split_text("={quote}").list()
    for at in 1..parts.size {
      if parts[at - 1].split_in(separators).last() is some(name) and has_secret_name(name) {
        found.push(Labeled { label: "{name}={quote}", secret: parts[at].cut_text(quote).0 })
      }
    }
  }

  found
}

// Finds the secrets in a value or a word of the command, where `--token SECRET` counts too. In
// output, that's likelier to be "--token is required".
fn passed_in(text: Str) -> List<Text> {
  words = text.split(' ').list()
  var joined = ""
  for at, word in words {
    if at > 0 {
      joined.add(if takes_secret(words[at - 1], word) { "=" } else { " " })
    }

    joined.add(word)
  }

  (labeled_in(text) + labeled_in(joined)).map(found => found.secret)
}

fn takes_secret(option: Str, next: Str) -> Bool {
  option.starts_with("-")
    and not option.has('=')
    and has_secret_name(option)
    and not next.starts_with("-")
}

pub fn Secrets.mask_variable(self, name: Str, value: Str) -> Masked {
  claim @are_hidden_in(result)
  claim if @names.has(name) {
    every part in result.parts { part == "" }
  }

  claim if result.is_whole() { result.parts[0] == value }

  if @names.has(name) and not value.is_empty() { Masked { parts: ["", ""] } } else { @mask(value) }
}

// Marks the secrets before it replaces any, so that two which overlap are both hidden in full.
pub fn Secrets.mask(self, text: Str) -> Masked {
  claim @are_hidden_in(result)
  claim if result.is_whole() { result.parts[0] == text }

  // It doesn't get there by hiding everything.
  claim if @is_clear(text) and labeled_in(text).is_empty() { result.is_whole() }

  var is_hidden = List.filled(text.size, false)
  for secret in @texts {
    invariant every done in @texts { _rest.has(done) or covers(is_hidden, text, done) }

    mark(edit is_hidden, text, secret)
  }

  for found in labeled_in(text) {
    invariant if @is_clear(text) and labeled_in(text).is_empty() { not is_hidden.has(true) }

    mark(edit is_hidden, text, found.secret, after: found.label)
  }

  var parts = List<Text>(), from = 0
  for at in 0..text.size {
    // The part that's being read has no hidden byte, so no secret can lie within it.
    invariant from <= at and every i in from..at { not is_hidden[i] }
    invariant every part in parts { @is_clear(part) }

    if not is_hidden[at] { continue }
    proof shown_part_is_clear(self, is_hidden, text, from, at)
    if at == 0 or not is_hidden[at - 1] { parts.push(text[from..at]) }
    from = at + 1
  }

  proof shown_part_is_clear(self, is_hidden, text, from, text.size)
  parts.push(text[from..])
  Masked { parts }
}

// Says whether each place where `secret` is in `text` is hidden, down to the last byte.
spec fn covers(is_hidden: [Bool], text: [u8], secret: [u8]) -> Bool {
  is_hidden.size == text.size and every start in 0..text.size {
    if appears_at(text, secret, start) {
      every at in start..start + secret.size { is_hidden[at] }
    }
  }
}

proof fn shown_part_is_clear(secrets: Secrets, is_hidden: [Bool], text: [u8], from: Int, to: Int) {
  require 0 <= from <= to <= text.size, is_hidden.size == text.size
  require every at in from..to { not is_hidden[at] }
  require every secret in secrets.texts { covers(is_hidden, text, secret) }
  claim secrets.is_clear(text[from..to])
}

// Marks each place where `secret` follows `after`.
fn mark(edit is_hidden: [Bool], text: [u8], secret: Str, after: Str = "") {
  proved require is_hidden.size == text.size
  claim every at in 0..text.size {
    if old is_hidden[at] { is_hidden[at] }
  }

  claim if after == "" { covers(is_hidden, text, secret) }
  claim if after == "" and not text.contains(secret) { is_hidden == old is_hidden }

  sought = concat([after, secret])
  var from = 0
  while text[from..].find_bytes(sought) is some(offset) {
    invariant every start in 0..from {
      if appears_at(text, sought, start) {
        every at in start + after.size..start + sought.size { is_hidden[at] }
      }
    }

    invariant if not text.contains(sought) { is_hidden == old is_hidden }

    start = from + offset
    for at in start + after.size..start + sought.size { is_hidden[at] = true }
    from = start + 1
  }
}
