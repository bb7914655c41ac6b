// What narrow's script and fix's have in common. Either can be passed around, since any word that
// holds a secret goes in a second file, which the script reads.
import shlex
import ./secrets { Secrets }

// The second line of every script, which tells it from a file that mustn't be replaced.
pub const signature = "# Written by why-it-fails.\n"

pub data Script {
  text: Text,
  secrets: Text,  // the second file, which is empty if the script needs none
  advice: Text,   // what the user is told to do, up to the script's name
}

// A text that a script needs. If it holds a secret, it may only go in the second file.
pub data Word { text: Text, is_secret: Bool }

pub fn Word.new(text: Str, secrets: Secrets) -> Word {
  claim result.text == text and is_safe_copy(result.shown(), text, secrets)

  Word { text, is_secret: not secrets.mask(text).is_whole() }
}

// NAME=VALUE, which is secret if the variable is, or if any part of it would be hidden.
pub fn assignment(name: Str, value: Str, secrets: Secrets) -> Word {
  claim is_safe_assignment(result.shown(), name, value, secrets)

  text = "{name}={value}"
  if not secrets.mask_variable(name, value).is_whole() { return Word { text, is_secret: true } }
  Word(text, secrets)
}

// What the script itself may have of it.
pub fn Word.shown(self) -> Text? {
  if @is_secret { none } else { @text }
}

pub spec fn is_safe_copy(shown: Text?, word: [u8], secrets: Secrets) -> Bool {
  if shown is some(text) { text == word and secrets.is_clear(text) }
}

pub spec fn is_safe_assignment(shown: Text?, name: Text, value: Text, secrets: Secrets) -> Bool {
  is_safe_copy(shown, name + "=" + value, secrets)
    and (shown is none or value == "" or not secrets.names.has(name))
}

// The kinds of shell variable that the second file keeps secrets in.
pub table Holder | is_numbered: Bool | is_exported: Bool {
  sample         | false             | false
  scratch        | false             | false
  variable       | true              | true
  word           | true              | false
}

// What the names of all of this kind begin with.
pub fn Holder.prefix(self) -> Text { "secret_{@name}{if @is_numbered { "_" } else { "" }}" }

pub fn Holder.shell_name(self, number: Size = 0) -> Text {
  if @is_numbered { "{@prefix()}{number}" } else { @prefix() }
}

// A line of the second file.
pub fn Holder.line(self, secret: Str, number: Size = 0) -> Text {
  "{@line_start()}{if @is_numbered { "{number}=" } else { "" }}{shlex.quote(secret)}\n"
}

// What all the lines of this kind begin with.
pub fn Holder.line_start(self) -> Text {
  (if @is_exported { "export " } else { "" }) + @prefix() + if @is_numbered { "" } else { "=" }
}
