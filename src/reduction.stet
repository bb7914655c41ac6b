// Reduces lines of output to what they say, so that two runs of one failure compare equal though
// their times, process IDs and temporary names differ. It leaves out as little as it can, since
// "error 13" isn't "error 24".
import ./quotations { Line, Quotation, DifferingVariable, lines_of, quotations_of }
import ./times { marks_times, without_bare_times }
import ./variation { Variation }

// Each doubt about a line's values doubles the readings that are tried.
const max_doubts = 5

pub type Reducer {
  quotations: List<Quotation>,  // longest value first
  failing: Variations,
  working: Variations,
  printed: Set<Text>,  // the lines of both launches' repeats, reduced
}

// What varies among the runs of one launch, with the values that they quote and without.
type Variations { as_printed: Variation, unquoted: Variation }

// `repeats` is the output of runs of the failing launch, so whatever differs among them is chance.
// `working` is the same for the working launch, and is used for lines that only it prints.
pub fn Reducer.new(
  variables: [DifferingVariable],
  repeats: [Text],
  working: [Text] = [],
) -> Reducer {
  quotations = quotations_of(variables, repeats)
  in_failing = Variations(repeats.map(text => lines_of(text, quotations)))
  in_working = Variations(working.map(text => lines_of(text, quotations)))
  steady = in_failing.unquoted.steady_lines.union(in_working.unquoted.steady_lines)
  printed = Set.of(steady.map(line => without_bare_times(line)))
  Reducer { quotations, failing: in_failing, working: in_working, printed }
}

// Under one launch, a quoted value is the same every time. So one that's in a piece which varies is
// there by chance, unless every repeat has it in that piece of that line, as in job4711_$RANDOM.
fn Variations.new(runs: [List<Line>]) -> Variations {
  as_printed = Variation(runs.map(lines => Set.of(lines.map(line => line.text))))
  if runs.all(lines => lines.all(line => line.places.is_empty())) {
    return Variations { unquoted: as_printed, as_printed }
  }

  aligned = runs.map(lines => by_spot(lines, as_printed))
  readings = aligned.map(run => Set.of(run.map((spot, seen) => {
    in_each = aligned.map(other => Set.of(other.get(spot)?.overlaps.values() else []))
    seen.line.reading(Set.of(seen.overlaps.filter_map((at, overlap) => {
      if in_each.all(overlaps => overlaps.has(overlap)) { none } else { at }
    })))
  })))

  Variations { as_printed, unquoted: Variation(readings) }
}

// A line is known in another repeat by its steady part, and by how many like it came before.
data Spot { steady_part: Text?, earlier: Int }
data Seen { line: Line, overlaps: Map<Size, Overlap> }

fn by_spot(lines: [Line], as_printed: Variation) -> Map<Spot, Seen> {
  var seen = Map<Spot, Seen>(), counts = Map<Text?, Int>()
  for line in lines {
    steady_part = as_printed.steady_part(line.text)
    spot = Spot { steady_part, earlier: counts.get(steady_part) else 0 }
    seen[spot] = Seen { line, overlaps: overlaps_in(line, as_printed) }
    counts.increment(steady_part)
  }

  seen
}

// A value, which of a line's varying pieces it reaches into, and how often it has already.
data Overlap { value: Text, piece: Size, earlier: Int }

// Returns them by their positions among the line's places.
fn overlaps_in(line: Line, as_printed: Variation) -> Map<Size, Overlap> {
  var overlaps = Map<Size, Overlap>()
  if line.places.is_empty() { return overlaps }
  varying = as_printed.varying_in(line.text)
  var counts = Map<(Text, Size), Int>()
  for at, place in line.places {
    piece = varying.partition_point(each => each.end <= place.stretch.start)
    if piece < varying.size and varying[piece].start < place.stretch.end {
      value = place.quotation.value
      overlaps[at] = Overlap { value, piece, earlier: counts.get((value, piece)) else 0 }
      counts.increment((value, piece))
    }
  }

  overlaps
}

spec fn Reducer.marks_only_chance(self, line: Text, kept: Text) -> Bool {
  any steady: Text {
    marks_times(steady, kept)
      and (steady == line
        or @failing.unquoted.marks_what_varies(line, steady)
        or @working.unquoted.marks_what_varies(line, steady))
  }
}

// Says whether `kept` is all of `line`, but for values, times and what varies.
spec fn Reducer.reduces(self, line: Line, kept: Text) -> Bool {
  any reading: Text {
    line.may_read_as(reading) and @marks_only_chance(reading, kept)
  }
}

// Returns one line for each of the lines of `text`.
//
// A variable's value in a line may be quoted, or may be a changing number or name that came upon it
// by chance. The rule is that it's quoted, unless that gives a line which the repeats didn't print
// or this run already has, and taking it for chance gives one that they did print.
pub fn Reducer.reduce(self, text: Str) -> List<Text> {
  claim result.size == text.lines().size and every at, printed in text.lines() {
    any line: Line {
      line.is_from(printed, @quotations) and @reduces(line, result[at])
    }
  }

  lines = lines_of(text, @quotations)
  var reduced = lines.map(line => @without_chance(line.reading()))
  duplicates = duplicates_among(lines, reduced)
  for at, line in lines {
    is_new = not line.places.is_empty() and not @printed.has(reduced[at])
    if not is_new and not duplicates.has(at) { continue }
    if @printed_reading(line, @ways_to_read(line, is_new)) is some(other) { reduced[at] = other }
  }

  reduced
}

// Which of a line's places are taken for chance, by their positions.
type ByChance = Set<Size>

// The likeliest to be chance are the values in pieces that vary. A new line may quote another value
// than the repeats did, and so have none of their shapes. Then any of its places may be chance.
fn Reducer.ways_to_read(self, line: Line, is_new: Bool) -> List<ByChance> {
  var ways: List<ByChance> = [Set.of(overlaps_in(line, @failing.as_printed).keys())]
  if is_new { ways += subsets_of_places(line) }
  ways
}

// Returns the positions of the lines with values that are reduced to nothing, or to the same as a
// line with no values or an earlier one. That's how a 500 that changes shows, if it has passed for
// a quoted one.
fn duplicates_among(lines: [Line], reduced: [Text]) -> Set<Size> {
  var seen = Set.of<Text>([""]), duplicates = Set<Size>()
  for at, line in lines {
    if line.places.is_empty() { seen.add(reduced[at]) }
  }

  for at, line in lines {
    if not line.places.is_empty() and not seen.add(reduced[at]) { duplicates.add(at) }
  }

  duplicates
}

// Reads the line in each of these ways, until it's one that the repeats printed.
fn Reducer.printed_reading(self, line: Line, ways: [ByChance]) -> Text? {
  claim if result is some(kept) { @reduces(line, kept) }

  for by_chance in ways {
    if by_chance.is_empty() { continue }
    reduced = @without_chance(line.reading(by_chance))
    if @printed.has(reduced) { return reduced }
  }

  none
}

// If there are too many places, those of one value go together, the shortest first.
fn subsets_of_places(line: Line) -> List<ByChance> {
  positions: List<Size> = List.filled_by(line.places.size, at => at)
  var doubts = positions.map(at => Set.of([at]))
  if doubts.size > max_doubts {
    by_value = positions.group_by(at => line.places[at].quotation.value)
    doubts =
      by_value.entry_list().sorted_by(entry => entry.key.size).map(entry => Set.of(entry.value))
  }

  var sets: List<ByChance> = [Set()]
  for doubt in doubts.first_items(max_doubts) { sets += sets.map(set => set.union(doubt)) }
  sets
}

fn Reducer.without_chance(self, line: Str) -> Text {
  claim @marks_only_chance(line, result)

  steady = @failing.unquoted.steady_part(line) else @working.unquoted.steady_part(line) else line
  without_bare_times(steady)
}
