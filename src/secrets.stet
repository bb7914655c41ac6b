// Decides which values are secret, and hides them in whatever is shown.
import ./launch { Launch }

pub const placeholder = "<secret>"

// A shorter secret isn't looked for in other text, where a value such as 1 would match everywhere.
const min_search_bytes = 4

// These mark a name wherever they appear in it.
const secret_stems = ["TOKEN", "SECRET", "PASSW", "PASSPHRASE", "CREDENTIAL", "COOKIE", "APIKEY"]

// These only count between underscores, so that AUTHOR and KEYMAP aren't secret.
const secret_words = [
  "KEY", "KEYS", "PASS", "PWD", "AUTH", "AUTHORIZATION", "PAT", "DSN", "WEBHOOK",
]

pub type Secrets { names: Set<Text>, texts: Set<Text> }

// `named` are variables that the user has declared secret, whatever they look like.
pub fn Secrets.new(launches: [Launch], named: [Text]) -> Secrets {
  var names = Set.of(named), texts = Set<Text>()
  for each in launches {
    for name, value in each.variables {
      if has_secret_name(name) { names.add(name) }

      // Output is shown a line at a time, so each line of a long key has to be known.
      if names.has(name) {
        for line in value.lines() { texts.add(line.trim()) }
      }

      texts.extend(passwords_in(value))
    }
  }

  texts.retain(text => text.size >= min_search_bytes)
  Secrets { names, texts }
}

fn has_secret_name(name: Str) -> Bool {
  upper = name.upper_ascii()
  upper != "PWD"
    and (secret_stems.any(stem => upper.contains(stem))
      or upper.split('_').any(word => secret_words.has(word)))
}

// Finds the password in each URL, as in postgres://ann:PASSWORD@db/orders.
fn passwords_in(text: Str) -> List<Text> {
  var passwords = List<Text>()
  for word in text.words() {
    for address in word.split_text("://").list()[1..] {
      if address.cut_last('@') is (user, some(_)) and user.cut(':').1 is some(password) {
        passwords.push(password)
      }
    }
  }

  passwords
}

pub fn Secrets.mask_variable(self, name: Str, value: Str) -> Text {
  if @names.has(name) and not value.is_empty() { placeholder } else { @mask(value) }
}

// Marks the secrets before it replaces any, so that two which overlap are both hidden in full.
pub fn Secrets.mask(self, text: Str) -> Text {
  var is_hidden = List.filled(text.size, false)
  for secret in @texts { mark(edit is_hidden, text, secret) }
  for password in passwords_in(text) { mark(edit is_hidden, text, ":{password}@", margin: 1) }

  var masked = List<u8>()
  for at, byte in text.bytes {
    if not is_hidden[at] {
      masked.push(byte)
    } else if at == 0 or not is_hidden[at - 1] {
      masked.extend(placeholder)
    }
  }

  masked.into_text() else panic("a secret is made of whole characters")
}

// Marks each place where `sought` appears, apart from `margin` bytes at both of its ends.
fn mark(edit is_hidden: [Bool], text: [u8], sought: [u8], margin: Size = 0) {
  var from = 0
  while text[from..].find_bytes(sought) is some(offset) {
    start = from + offset
    for at in start + margin..start + sought.size - margin { is_hidden[at] = true }
    from = start + 1
  }
}
