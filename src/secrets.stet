// Decides which values are secret, and hides them in whatever is shown.
import ./launch { Launch }

pub const placeholder = "<secret>"

// A shorter secret isn't looked for in other text, where a value such as 1 would match everywhere.
const min_search_bytes = 4

// These mark a name wherever they appear in it.
const secret_stems = ["TOKEN", "SECRET", "PASSW", "PASSPHRASE", "CREDENTIAL", "COOKIE", "APIKEY"]

// These only count as whole words, so that AUTHOR and KEYMAP aren't secret.
const secret_words = [
  "KEY", "KEYS", "PASS", "PWD", "AUTH", "AUTHORIZATION", "PAT", "DSN", "WEBHOOK",
]

pub type Secrets { names: Set<Text>, texts: Set<Text> }

// `named` are variables that the user has declared secret, whatever they look like.
pub fn Secrets.new(launches: [Launch], named: [Text], command: [Text] = []) -> Secrets {
  var names = Set.of(named), texts = Set<Text>()
  for each in launches {
    for name, value in each.variables {
      if has_secret_name(name) { names.add(name) }

      // Output is shown a line at a time, so each line of a long key has to be known.
      if names.has(name) {
        for line in value.lines() { texts.add(line.trim()) }
      }

      for found in labeled_in(value) { texts.add(found.secret) }
    }
  }

  for word in command {
    for found in labeled_in(word) { texts.add(found.secret) }
  }

  texts.retain(text => text.size >= min_search_bytes)
  Secrets { names, texts }
}

const word_breaks = ascii_set("_-.")

fn has_secret_name(name: Str) -> Bool {
  upper = name.upper_ascii()
  name != "PWD"
    and (secret_stems.any(stem => upper.contains(stem))
      or upper.split_in(word_breaks).any(word => secret_words.has(word)))
}

// A secret that gives itself away by what's in front of it.
data Labeled { label: Text, secret: Text }

const separators = ascii_set(" \t\r\n;&?,")

// Finds secrets such as those in postgres://ann:SECRET@db/orders and -Ddb.password=SECRET.
fn labeled_in(text: Str) -> List<Labeled> {
  var found = List<Labeled>()
  for word in text.words() {
    for address in word.split_text("://").list()[1..] {
      if address.cut_last('@') is (login, some(_)) and login.cut(':') is (user, some(secret)) {
        found.push(Labeled { label: "://{user}:", secret })
      }
    }
  }

  for part in text.split_in(separators) {
    if part.cut('=') is (name, some(secret)) and has_secret_name(name) {
      found.push(Labeled { label: "{name}=", secret })
    }
  }

  found
}

pub fn Secrets.mask_variable(self, name: Str, value: Str) -> Text {
  if @names.has(name) and not value.is_empty() { placeholder } else { @mask(value) }
}

// Marks the secrets before it replaces any, so that two which overlap are both hidden in full.
pub fn Secrets.mask(self, text: Str) -> Text {
  var is_hidden = List.filled(text.size, false)
  for secret in @texts { mark(edit is_hidden, text, secret) }
  for found in labeled_in(text) { mark(edit is_hidden, text, found.secret, after: found.label) }

  var masked = List<u8>()
  for at, byte in text.bytes {
    if not is_hidden[at] {
      masked.push(byte)
    } else if at == 0 or not is_hidden[at - 1] {
      masked.extend(placeholder)
    }
  }

  masked.into_text() else panic("a secret is made of whole characters")
}

// Marks each place where `secret` follows `after`.
fn mark(edit is_hidden: [Bool], text: [u8], secret: Str, after: Str = "") {
  sought = concat([after, secret])
  var from = 0
  while text[from..].find_bytes(sought) is some(offset) {
    start = from + offset
    for at in start + after.size..start + sought.size { is_hidden[at] = true }
    from = start + 1
  }
}
