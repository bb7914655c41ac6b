// Picks out the pieces of a line that could change by chance: numbers, IDs and temporary names. If
// anything else changes, the command has said something else.
import ./characters { alphanumerics, digits, name_symbols }
import ./stretches { Stretch, fit, leave_out, mark, with_marks }

// A line and its pieces. Its shape has a mark for each of them.
pub type Split {
  pub readonly line: Text,
  pub readonly pieces: List<Stretch>,
  pub readonly shape: Text,
}
  claim fit(@pieces, @line.size) and @shape == with_marks(@line, @pieces)

// A random name may be all letters, or have a dash in it, so it can't be told by its look. It's
// known by its slot: the last label before it, how many spaces and such come between, the byte just
// before it, and its size.
data Slot { label: Text, breaks: Int, joint: u8?, size: Size }

pub type Splitter {
  recurring: Set<Text>,  // the outlines of the spans that more than one repeat printed
  labels: Set<Text>,     // the words that every repeat printed
  slots: Set<Slot>,
}

// A stretch of a line that could be a name.
data Span { at: Size, text: Str, is_in_temporary_path: Bool }

// What stood in a slot, in each repeat that had anything there.
type Filling { names: Map<Size, Set<Text>> = Map(), looks_random: Bool = false }

// Each slot has a copy of its label, so only the start of a long one is kept.
const max_label_bytes = 64

// A name with more symbols than this is only found if nothing is joined to it.
const max_name_symbols = 6

// Chance puts a symbol at a given place in about one name in 32.
const max_symbol_share = 0.125

const hex_digits = ascii_set("0123456789abcdefABCDEF")
const name_bytes = ascii_set_where(byte => alphanumerics.has(byte) or name_symbols.has(byte))
const path_bytes = ascii_set_where(byte => name_bytes.has(byte) or byte is '.' | '$')

// `repeats` has the lines of each of several runs under one launch.
pub fn Splitter.new(repeats: [Set<Text>]) -> Splitter {
  spans = repeats.map(span_texts)
  outlines = spans.map(texts => Set.of(texts.map(outline)))
  var labels = recurring(spans)
  labels.retain(text => is_word(text) and spans.all(texts => texts.has(text)))

  var splitter = Splitter { recurring: recurring(outlines), labels, slots: Set() }
  var fillings = Map<Slot, Filling>()
  for repeat, lines in repeats {
    for line in lines {
      if repeats.all(others => others.has(line)) { continue }
      for (slot, span) in splitter.slots_in(line) {
        edit filling = fillings.get_or_insert(slot, Filling {})
        filling.names.get_or_insert(repeat, Set()).add(span.text)
        if looks_random(span, repeats.size) and not splitter.recurring.has(outline(span.text)) {
          filling.looks_random = true
        }
      }
    }
  }

  for slot, filling in fillings {
    if filling.looks_random and filling.names.size == repeats.size {
      if are_random_names(filling.names.values(), slot.size) { splitter.slots.add(slot) }
    }
  }

  splitter
}

// An error comes up again, but a random name doesn't. And a symbol that keeps to one place stands
// between two things, as in 3fa9_denied.
fn are_random_names(repeats: [Set<Text>], size: Size) -> Bool {
  again = recurring(repeats)
  own = repeats.map(names => names.filter(name => not again.has(name)))
  if own.any(names => names.is_empty()) { return false }
  for at in 0..size {
    shares =
      own.map(names => F64(names.count(name => name_symbols.has(name[at]))) / F64(names.size))
    if shares.all(share => share > max_symbol_share) { return false }
  }

  true
}

// Two repeats may well give two errors such as NoSuchKey and Forbidden. So with only two, a capital
// inside a name counts only if no small letter follows it.
fn looks_random(span: Span, repeats: Size) -> Bool {
  name = span.text
  if span.is_in_temporary_path or name.bytes.find_in(digits) is not none { return true }
  for at in 1..name.size {
    if name[at] is 'A'..='Z' and (repeats > 2 or name.get(at + 1) is not some('a'..='z')) {
      return name != name.upper_ascii()
    }
  }

  false
}

// Returns the texts that are in more than one of the sets.
fn recurring(sets: [Set<Text>]) -> Set<Text> {
  var seen = Set<Text>(), again = Set<Text>()
  for set in sets {
    for text in set {
      if seen.has(text) { again.add(text) } else { seen.add(text) }
    }
  }

  again
}

fn span_texts(lines: Set<Text>) -> Set<Text> {
  var texts = Set<Text>()
  for line in lines {
    for span in spans_in(line) { texts.add(span.text) }
  }

  texts
}

// Returns `text` with a mark for each of its numbers.
fn outline(text: Str) -> Text {
  var numbers = List<Stretch>()
  add_numbers(edit numbers, text, 0, text.size)
  leave_out(text, numbers)
}

// Returns the spans that don't cut a word in two, by where they start and then by size.
fn spans_in(line: Str) -> List<Span> {
  claim every span in result { could_be_name(line, span.at, span.at + span.text.size) }

  var spans = List<Span>(), path_end = 0, is_in_temporary_path = false
  for at, byte in line.bytes {
    if not path_bytes.has(byte) or follows_word(line, at) { continue }
    if at >= path_end {
      path_end = line.bytes.skip(at, path_bytes)
      is_in_temporary_path = line[at..path_end].lower_ascii().contains("tmp")
    }

    for end in span_ends(line, at) {
      if end > at {
        spans.push(Span { at, text: line[at..end], is_in_temporary_path })
      }
    }
  }

  spans
}

fn span_ends(line: Str, at: Size) -> List<Size> {
  claim every end in result { end == at or could_be_name(line, at, end) }

  var end = line.bytes.skip(at, alphanumerics)
  var ends: List<Size> = [end]
  while has_at(line, end, name_symbols) and ends.size <= max_name_symbols {
    end = line.bytes.skip(end + 1, alphanumerics)
    ends.push(end)
  }

  if not has_at(line, at - 1, name_bytes) { ends.push_unique(line.bytes.skip(end, name_bytes)) }
  ends
}

fn Splitter.slots_in(self, line: Str) -> List<(Slot, Span)> {
  claim every (slot, span) in result { could_be_name(line, span.at, span.at + slot.size) }
  claim every (slot, _) in result { slot.label.size <= 64 }

  var found = List<(Slot, Span)>(), label: Str = "", breaks = 0, counted = 0
  for spans in spans_in(line).chunks_by(span => span.at) {
    first = spans[0]
    breaks += line.bytes[counted..first.at].count(byte => not name_bytes.has(byte))
    counted = first.at
    for span in spans {
      found.push((Slot { label, breaks, joint: line.get(span.at - 1), size: span.text.size }, span))
    }

    if @labels.has(first.text) {
      label = first.text.first_bytes(max_label_bytes)
      breaks = 0
    }
  }

  found
}

// Says whether a span is a word or a phrase of the command's own. A short ID may recur by chance.
fn Splitter.is_wording(self, text: Str) -> Bool {
  is_id = is_all(text, hex_digits)
    or (is_all(text, alphanumerics) and text.bytes.find_in(digits) is not none)
  @labels.has(text.trim_chars(name_symbols)) or (not is_id and @recurring.has(outline(text)))
}

spec fn could_be_name(line: [u8], start: Int, end: Int) -> Bool {
  0 <= start < end <= line.size and every at in start..end {
    line[at] is 'a'..='z' | 'A'..='Z' | '0'..='9' | '_' | '-' | '+' | '/'
  }
}

// Until the repeats have shown a random name, the only name is a UUID.
spec fn Splitter.takes_for_name(self, line: [u8], start: Int, end: Int) -> Bool {
  could_be_name(line, start, end)
    and (not @slots.is_empty() or (end - start == 36 and line[start + 8] == '-'))
}

pub spec fn Splitter.could_change(self, line: [u8], piece: Stretch) -> Bool {
  piece.has_digit(line)
    or @takes_for_name(line, piece.start, piece.end)
    or (piece.end == piece.start + 1 and line.get(piece.start) == '#')
}

pub fn Splitter.split(self, line: Str) -> Split {
  claim result.line == line and every piece in result.pieces { @could_change(line, piece) }

  name_ends = @name_ends(line)
  var pieces = List<Stretch>(), at = 0
  while at < line.size {
    end = name_ends.get(at) else token_end(line, at, name_ends)
    text = line[at..end]
    if name_ends.has(at) {
      pieces.push(Stretch { start: at, end })
    } else if @is_words_and_numbers(text) {
      add_numbers(edit pieces, line, at, end)
    } else if text.bytes.find_in(digits) is not none or text == mark {
      pieces.push(Stretch { start: at, end })
    }

    at = end
  }

  Split { line, shape: leave_out(line, pieces), pieces }
}

// Returns where the longest name that starts at each position ends.
fn Splitter.name_ends(self, line: Str) -> Map<Size, Size> {
  claim every start, end in result { @takes_for_name(line, start, end) }

  var ends = Map<Size, Size>()
  if not @slots.is_empty() {
    for (slot, span) in @slots_in(line) {
      if @slots.has(slot) and not @is_wording(span.text) { ends[span.at] = span.at + slot.size }
    }
  }

  for at in 0..line.size {
    if uuid_end(line, at) is some(end) { ends[at] = end }
  }

  ends
}

// A UUID is one piece, since in some kinds the first groups change too slowly to be seen doing so.
fn uuid_end(line: Str, start: Size) -> Size? {
  claim if result is some(end) {
    could_be_name(line, start, end) and end - start == 36 and line[start + 8] == '-'
  }

  if follows_word(line, start) { return none }
  var at = start
  for size in [8, 4, 4, 4] {
    if line.bytes.skip(at, hex_digits) != at + size or line.get(at + size) != '-' { return none }
    at += size + 1
  }

  if line.bytes.skip(at, hex_digits) == at + 12 { at + 12 } else { none }
}

// Returns the end of the word, the number with its sign and fraction, or the character at `start`.
fn token_end(line: Str, start: Size, name_ends: Map<Size, Size>) -> Size {
  var at = start
  if line[at] == '-' and not follows_word(line, at) and not line[..at].ends_with(mark) {
    if not name_ends.has(at + 1) and is_number(line[at + 1..word_end(line, at + 1)]) { at += 1 }
  }

  var end = word_end(line, at)
  while line.get(start - 1) != '.' and is_number(line[at..end]) and line.get(end) == '.' {
    if not has_at(line, end + 1, digits) or name_ends.has(end + 1) { break }
    at = end + 1
    end = word_end(line, at)
  }

  end
}

// Anything but a letter or a digit is a word by itself.
fn word_end(line: Str, at: Size) -> Size {
  max(line.bytes.skip(at, alphanumerics), at + line[at..].first_chars(1).size)
}

fn is_word(text: Str) -> Bool { is_all(text, alphanumerics) and not is_all(text, digits) }

fn is_number(word: Str) -> Bool { not word.is_empty() and is_all(word, digits) }

// Says whether only the numbers in a word can vary, as in pid4982errno24, but not in 3fa9 or 900KB.
fn Splitter.is_words_and_numbers(self, word: Str) -> Bool {
  if word.bytes.find_in(digits) is none or is_all(word.trim_prefix("0x"), hex_digits) {
    return false
  }

  around = outline(word)
  around.size > "{mark}KB".size and @recurring.has(around)
}

// Adds each run of digits between `from` and `to`.
fn add_numbers(edit pieces: List<Stretch>, line: [u8], from: Size, to: Size) {
  proved require from <= to <= line.size and fit(pieces, from)
  claim fit(pieces, to)
    and every piece in pieces { (old pieces).has(piece) or piece.has_digit(line) }

  var at = from
  while line[at..to].find_in(digits) is some(offset) {
    invariant at <= to and fit(pieces, at)

    start = at + offset
    at = line[..to].skip(start, digits)
    pieces.push(Stretch { start, end: at })
  }
}

pub fn Split.piece(self, at: Size) -> Text { @line[@pieces[at].start..@pieces[at].end] }

// Says whether `kept` is all of the line, but for marks in place of pieces at these positions.
pub spec fn Split.marks_only(self, positions: Set<Size>, kept: [u8]) -> Bool {
  any marked: List<Stretch> {
    fit(marked, @line.size) and kept == with_marks(@line, marked) and every piece in marked {
      any at in positions { @pieces.get(at) == piece }
    }
  }
}

// Returns the line again, with marks for the pieces at these positions.
pub fn Split.without(self, positions: Set<Size>) -> Text {
  claim @marks_only(positions, result)

  var marked = List<Stretch>()
  for at, piece in @pieces {
    invariant every done in marked {
      any position in positions { @pieces.get(position) == done }
    }

    if positions.has(at) { marked.push(piece) }
  }

  leave_out(@line, marked)
}

fn follows_word(line: Str, at: Size) -> Bool { has_at(line, at - 1, alphanumerics) }

fn has_at(line: Str, at: Int, set: AsciiSet) -> Bool {
  line.get(at) is some(byte) and set.has(byte)
}

fn is_all(text: Str, set: AsciiSet) -> Bool { text.bytes.skip(0, set) == text.size }
