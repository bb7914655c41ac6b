// Keeps the secrets that are known, and hides them in whatever is shown. It's proved to hide those
// that are named. The others are guessed by secret_forms.stet, which is only tested.
import ./launch { Launch }
import ./secret_forms { Labeled, has_secret_name }

pub const placeholder = "<secret>"

// A shorter secret isn't looked for in other text, where a value such as 1 would match everywhere.
pub const min_search_bytes = 4

pub type Secrets {
  pub readonly names: Set<Text>,
  pub readonly texts: Set<Text>,
  short_headers: List<Labeled> = [],  // their values are only looked for after their labels
}
  claim every text in @texts { text.size >= min_search_bytes }

pub spec fn Secrets.is_clear(self, text: [u8]) -> Bool {
  every secret in @texts { not text.contains(secret) }
}

// What may be shown of a text: the parts before, between and after its secrets. Only this module
// can make one.
pub type Masked { pub readonly parts: List<Text> }

pub spec fn Secrets.are_hidden_in(self, masked: Masked) -> Bool {
  every part in masked.parts { @is_clear(part) }
}

// Says whether each part of `masked` is a stretch of `text` that no secret reaches into, so that it
// doesn't show even a piece of one.
pub spec fn Secrets.stay_out_of(self, masked: Masked, text: [u8]) -> Bool {
  every part in masked.parts { part == "" or @is_clear_stretch(part, text) }
}

spec fn Secrets.is_clear_stretch(self, part: [u8], text: [u8]) -> Bool {
  any from in 0..=text.size {
    appears_at(text, part, from) and @avoid(text, from, from + part.size)
  }
}

spec fn Secrets.avoid(self, text: [u8], from: Int, to: Int) -> Bool {
  every secret in @texts {
    every start in 0..text.size {
      if appears_at(text, secret, start) { start + secret.size <= from or to <= start }
    }
  }
}

pub fn Masked.text(self) -> Text {
  claim result == @parts.join("<secret>")

  @parts.join(placeholder)
}

// Says whether nothing had to be hidden.
pub fn Masked.is_whole(self) -> Bool { @parts.size == 1 }

// Says whether a secret is looked for in every text, and so is each of its lines.
pub spec fn Secrets.looks_for(self, secret: Text) -> Bool {
  @has_unless_short(secret.trim())
    and every line in secret.lines() { @has_unless_short(line.trim()) }
}

spec fn Secrets.has_unless_short(self, text: Text) -> Bool { text.size < 4 or @texts.has(text) }

// Says whether a variable's value is hidden under its own name, and looked for everywhere else.
pub spec fn Secrets.knows(self, name: Text, value: Text) -> Bool {
  @names.has(name) and @looks_for(value)
}

pub spec fn Secrets.knows_all(self, under: Launch, named: [Text]) -> Bool {
  every name, value in under.variables {
    if named.has(name) or has_secret_name(name) { @knows(name, value) }
  }
}

// `named` are variables that the user has declared secret, whatever they look like, and `told` are
// texts.
pub fn Secrets.new(
  launches: [Launch],
  named: [Text],
  command: [Text] = [],
  told: [Text] = [],
) -> Secrets {
  claim every each in launches { result.knows_all(each, named) }
  claim every text in told { result.looks_for(text) }

  var secrets = Secrets { names: Set(), texts: Set() }
  for at, text in told {
    // Adding a secret forgets none of those before it.
    invariant every done in told[..at] { secrets.looks_for(done) }

    secrets.add_secret(text)
  }

  for at, word in command {
    secrets.learn_from(word)
    if at > 0 and secret_forms.takes_secret(command[at - 1], word) { secrets.add_secret(word) }
  }

  for at, each in launches {
    invariant every done in launches[..at] { secrets.knows_all(done, named) }

    secrets.add_launch(each, named)
  }

  secrets
}

fn Secrets.add_launch(edit self, under: Launch, named: [Text]) {
  claim @has_all_of(old self) and @knows_all(under, named)

  for name, value in under.variables {
    invariant @has_all_of(old self)
    invariant every done, its_value in under.variables {
      if not _rest.has(done) and (named.has(done) or has_secret_name(done)) {
        @knows(done, its_value)
      }
    }

    if named.has(name) or has_secret_name(name) {
      @names.add(name)
      @add_secret(value)
    }

    @learn_from(value)
  }
}

// `given` is a variable's value or a word of the command.
fn Secrets.learn_from(edit self, given: Str) {
  claim @has_all_of(old self)

  found = secret_forms.in_given(given)
  for secret in found.secrets {
    spellings = secret_forms.spellings(secret)
    @look_for(spellings + spellings.flat_map(spelling => searched_parts(spelling)))
  }

  @short_headers += found.headers.filter(header => header.secret.size < min_search_bytes)
}

fn Secrets.add_secret(edit self, secret: Text) {
  claim @has_all_of(old self) and @looks_for(secret)

  @look_for(searched_parts(secret))
}

fn Secrets.look_for(edit self, texts: [Text]) {
  claim @has_all_of(old self) and every text in texts { text.size < 4 or @texts.has(text) }

  for text in texts {
    if text.size >= min_search_bytes { @texts.add(text) }
  }
}

spec fn Secrets.has_all_of(self, other: Secrets) -> Bool {
  (every name in other.names { @names.has(name) })
    and every text in other.texts { @texts.has(text) }
}

// Output is shown a line at a time, so each line of a long key has to be known as well.
fn searched_parts(value: Str) -> List<Text> {
  claim result.has(value.trim()) and every line in value.lines() { result.has(line.trim()) }

  var parts: List<Text> = [value.trim()]
  for line in value.lines() { parts.push(line.trim()) }
  parts
}

pub fn Secrets.mask_variable(self, name: Str, value: Str) -> Masked {
  claim @are_hidden_in(result)
  claim if @names.has(name) {
    every part in result.parts { part == "" }
  }

  claim if result.is_whole() { result.parts[0] == value }

  if @names.has(name) and not value.is_empty() { Masked { parts: ["", ""] } } else { @mask(value) }
}

// Marks the secrets before it replaces any, so that two which overlap are both hidden in full.
pub fn Secrets.mask(self, text: Str) -> Masked {
  claim @are_hidden_in(result)
  claim if result.is_whole() { result.parts[0] == text }

  // It doesn't get there by hiding everything.
  claim if @is_clear(text) and @guessed_in(text).is_empty() { result.is_whole() }

  @shown_between(text, @hidden_bytes(text), 0, text.size)
}

// Masks each entry of a list where it stands. Taken alone, an entry may be just a piece of a
// secret, or have lost the label in front of one.
pub fn Secrets.mask_entries(self, list: Str) -> List<Masked> {
  claim result.size == list.parts(':').size
  claim every entry in result { @are_hidden_in(entry) and @stay_out_of(entry, list) }
  claim every at, entry in result {
    if entry.is_whole() { entry.parts[0] == list.parts(':')[at] }
  }

  // It doesn't get there by hiding everything.
  claim if @is_clear(list) and @guessed_in(list).is_empty() {
    every entry in result { entry.is_whole() }
  }

  is_hidden = @hidden_bytes(list)
  var entries = List<Masked>(), start = 0
  for entry in list.split(':') {
    // The entries that are left begin at `start`.
    invariant _rest.remaining() == list.parts(':')[entries.size..]
    invariant _rest.remaining().is_empty()
      or (0 <= start <= list.size and _rest.remaining() == list.bytes[start..].parts(':'))

    end = start + entry.size

    // An empty entry has no byte to hide, so it goes by the colons beside it.
    if entry.is_empty() and is_hidden[max(start - 1, 0)..min(end + 1, list.size)].has(true) {
      entries.push(Masked { parts: ["", ""] })
    } else {
      entries.push(@shown_between(list, is_hidden, start, end))
    }

    start = end + 1
  }

  entries
}

fn Secrets.hidden_bytes(self, text: Str) -> List<Bool> {
  claim result.size == text.size and every secret in @texts { covers(result, text, secret) }
  claim if @is_clear(text) and @guessed_in(text).is_empty() { not result.has(true) }

  var is_hidden = List.filled(text.size, false)
  for secret in @texts {
    invariant every done in @texts { _rest.has(done) or covers(is_hidden, text, done) }

    mark(edit is_hidden, text, secret)
  }

  for found in @guessed_in(text) { mark(edit is_hidden, text, found.secret, after: found.label) }

  is_hidden
}

// What may be shown of `text[start..end]`.
fn Secrets.shown_between(self, text: Str, is_hidden: [Bool], start: Size, end: Size) -> Masked {
  proved require start <= end <= text.size, is_hidden.size == text.size
  proved require every secret in @texts { covers(is_hidden, text, secret) }
  claim @are_hidden_in(result) and @stay_out_of(result, text)
  claim if result.is_whole() { result.parts[0] == text.bytes[start..end] }
  claim if not is_hidden.has(true) { result.is_whole() }

  var parts = List<Text>(), from = start
  for at in start..end {
    // The part that's being read has no hidden byte, so no secret can lie within it.
    invariant start <= from <= at and every i in from..at { not is_hidden[i] }
    invariant every part in parts {
      @is_clear(part) and (part == "" or @is_clear_stretch(part, text))
    }

    if not is_hidden[at] { continue }
    if at == start or not is_hidden[at - 1] { parts.push(text[from..at]) }
    from = at + 1
  }

  proof shown_part_is_clear(self, is_hidden, text, from, end)
  parts.push(text[from..end])
  Masked { parts }
}

// The secrets that `text` gives away by a form, or by the label of a short header that's known.
fn Secrets.guessed_in(self, text: Str) -> List<Labeled> {
  secret_forms.in_any_text(text)
    + @short_headers.filter(header => text.contains(header.label + header.secret))
}

// Says whether each place where `secret` is in `text` is hidden, down to the last byte.
spec fn covers(is_hidden: [Bool], text: [u8], secret: [u8]) -> Bool {
  is_hidden.size == text.size and every start in 0..text.size {
    if appears_at(text, secret, start) {
      every at in start..start + secret.size { is_hidden[at] }
    }
  }
}

proof fn shown_part_is_clear(secrets: Secrets, is_hidden: [Bool], text: [u8], from: Int, to: Int) {
  require 0 <= from <= to <= text.size, is_hidden.size == text.size
  require every at in from..to { not is_hidden[at] }
  require every secret in secrets.texts { covers(is_hidden, text, secret) }
  claim secrets.is_clear(text[from..to])
  claim from == to or secrets.is_clear_stretch(text[from..to], text)
}

// Marks each place where `secret` follows `after`.
fn mark(edit is_hidden: [Bool], text: [u8], secret: Str, after: Str = "") {
  proved require is_hidden.size == text.size
  claim every at in 0..text.size {
    if old is_hidden[at] { is_hidden[at] }
  }

  claim if after == "" { covers(is_hidden, text, secret) }
  claim if after == "" and not text.contains(secret) { is_hidden == old is_hidden }

  sought = concat([after, secret])
  var from = 0
  while text[from..].find_bytes(sought) is some(offset) {
    invariant every start in 0..from {
      if appears_at(text, sought, start) {
        every at in start + after.size..start + sought.size { is_hidden[at] }
      }
    }

    invariant if not text.contains(sought) { is_hidden == old is_hidden }

    start = from + offset
    for at in start + after.size..start + sought.size { is_hidden[at] = true }
    from = start + 1
  }
}
