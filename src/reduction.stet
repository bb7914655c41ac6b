// Reduces lines of output to what they say, so that two runs of one failure compare equal though
// their times, process IDs and temporary names differ. It leaves out as little as it can, since
// "error 13" isn't "error 24".
import ./quotations { Line, Quotation, DifferingVariable, lines_of, quotations_of }
import ./times { marks_times, without_bare_times }
import ./variation { Variation }

// Each doubt about a line's values doubles the readings that are tried.
const max_doubts = 5

pub type Reducer {
  quotations: List<Quotation>,  // longest value first
  failing: Variations,
  working: Variations,
  printed: Set<Text>,  // the lines of both launches' repeats, reduced
}

// What varies among the runs of one launch, with the values that they quote and without.
type Variations { as_printed: Variation, unquoted: Variation }

// `repeats` is the output of runs of the failing launch, so whatever differs among them is chance.
// `working` is the same for the working launch, and is used for lines that only it prints.
pub fn Reducer.new(
  variables: [DifferingVariable],
  repeats: [Text],
  working: [Text] = [],
) -> Reducer {
  quotations = quotations_of(variables, repeats)
  in_failing = Variations(repeats.map(text => lines_of(text, quotations)))
  in_working = Variations(working.map(text => lines_of(text, quotations)))
  steady = in_failing.unquoted.steady_lines.union(in_working.unquoted.steady_lines)
  printed = Set.of(steady.map(line => without_bare_times(line)))
  Reducer { quotations, failing: in_failing, working: in_working, printed }
}

// Under one launch, a quoted value is the same every time. So one that's in a piece which varies is
// there by chance, unless every repeat has it in that piece of that line, as in job4711_$RANDOM.
fn Variations.new(runs: [List<Line>]) -> Variations {
  as_printed = Variation(runs.map(lines => Set.of(lines.map(line => line.text))))
  if runs.all(lines => lines.all(line => line.places.is_empty())) {
    return Variations { unquoted: as_printed, as_printed }
  }

  aligned = runs.map(lines => by_spot(lines, as_printed))
  readings = aligned.map(run => Set.of(run.map((spot, seen) => {
    in_each = aligned.map(other => Set.of(other.get(spot)?.overlaps.values() else []))
    seen.line.reading(Set.of(seen.overlaps.filter_map((at, overlap) => {
      if in_each.all(overlaps => overlaps.has(overlap)) { none } else { at }
    })))
  })))

  Variations { as_printed, unquoted: Variation(readings) }
}

// A line is known in another repeat by its steady part, and by how many like it came before.
data Spot { steady_part: Text?, earlier: Int }
data Seen { line: Line, overlaps: Map<Size, Overlap> }

fn by_spot(lines: [Line], as_printed: Variation) -> Map<Spot, Seen> {
  var seen = Map<Spot, Seen>(), counts = Map<Text?, Int>()
  for line in lines {
    steady_part = as_printed.steady_part(line.text)
    spot = Spot { steady_part, earlier: counts.get(steady_part) else 0 }
    seen[spot] = Seen { line, overlaps: overlaps_in(line, as_printed) }
    counts.increment(steady_part)
  }

  seen
}

// A value, which of a line's varying pieces it reaches into, and how often it has already.
data Overlap { value: Text, piece: Size, earlier: Int }

// Returns them by their positions among the line's places.
fn overlaps_in(line: Line, as_printed: Variation) -> Map<Size, Overlap> {
  var overlaps = Map<Size, Overlap>()
  if line.places.is_empty() { return overlaps }
  varying = as_printed.varying_in(line.text)
  var counts = Map<(Text, Size), Int>()
  for at, place in line.places {
    piece = varying.partition_point(each => each.end <= place.stretch.start)
    if piece < varying.size and varying[piece].start < place.stretch.end {
      value = place.quotation.value
      overlaps[at] = Overlap { value, piece, earlier: counts.get((value, piece)) else 0 }
      counts.increment((value, piece))
    }
  }

  overlaps
}

spec fn Reducer.marks_only_chance(self, line: Text, kept: Text) -> Bool {
  any steady: Text {
    marks_times(steady, kept)
      and (steady == line
        or @failing.unquoted.marks_what_varies(line, steady)
        or @working.unquoted.marks_what_varies(line, steady))
  }
}

// Says whether `kept` is all of `line`, but for values, times and what varies.
spec fn Reducer.reduces(self, line: Line, kept: Text) -> Bool {
  any reading: Text {
    line.may_read_as(reading) and @marks_only_chance(reading, kept)
  }
}

// Returns one line for each of the lines of `text`.
pub fn Reducer.reduce(self, text: Str) -> List<Text> {
  claim result.size == text.lines().size and every at, printed in text.lines() {
    any line: Line {
      line.is_from(printed, @quotations) and @reduces(line, result[at])
    }
  }

  lines = lines_of(text, @quotations)
  var reduced = lines.map(line => @without_chance(line.reading()))
  var settled = Set.of<Text>([""])
  for at, line in lines {
    if line.places.is_empty() { settled.add(reduced[at]) }
  }

  for at, line in lines {
    if line.places.is_empty() { continue }

    // A 500 that changes can pass for a quoted one, or for a blank line. But the run then has that
    // line twice.
    is_known = @printed.has(reduced[at])
    if is_known and settled.add(reduced[at]) { continue }
    var guesses: List<Set<Size>> = [Set.of(overlaps_in(line, @failing.as_printed).keys())]
    if not is_known { guesses += subsets_of_places(line) }
    if @known_reading(line, guesses) is some(other) { reduced[at] = other }
  }

  reduced
}

// Each guess has the places that may be chance. It's right if it gives a line of the repeats.
fn Reducer.known_reading(self, line: Line, guesses: [Set<Size>]) -> Text? {
  claim if result is some(kept) { @reduces(line, kept) }

  for by_chance in guesses {
    if by_chance.is_empty() { continue }
    reduced = @without_chance(line.reading(by_chance))
    if @printed.has(reduced) { return reduced }
  }

  none
}

// A line that quotes another value than the repeats did has none of their shapes, so any of its
// places may be chance. If there are too many, those of one value go together, the shortest first.
fn subsets_of_places(line: Line) -> List<Set<Size>> {
  positions: List<Size> = List.filled_by(line.places.size, at => at)
  var doubts = positions.map(at => Set.of([at]))
  if doubts.size > max_doubts {
    by_value = positions.group_by(at => line.places[at].quotation.value)
    doubts =
      by_value.entry_list().sorted_by(entry => entry.key.size).map(entry => Set.of(entry.value))
  }

  var sets: List<Set<Size>> = [Set()]
  for doubt in doubts.first_items(max_doubts) { sets += sets.map(set => set.union(doubt)) }
  sets
}

fn Reducer.without_chance(self, line: Str) -> Text {
  claim @marks_only_chance(line, result)

  steady = @failing.unquoted.steady_part(line) else @working.unquoted.steady_part(line) else line
  without_bare_times(steady)
}
