// Learns which pieces of a command's lines change by chance, from repeats under one launch.
import ./pieces { Split, Splitter }
import ./stretches { Stretch }

pub type Variation {
  splitter: Splitter,
  varying: Map<Text, Set<Size>>,  // for each shape of line, the pieces that change from run to run
  pub readonly steady_lines: Set<Text>,  // the repeats' lines, without those pieces
}

spec fn differ_at(a: Split, b: Split, at: Int) -> Bool {
  a.pieces.get(at) is some(in_a)
    and b.pieces.get(at) is some(in_b)
    and a.line.bytes[in_a.start..in_a.end] != b.line.bytes[in_b.start..in_b.end]
}

spec fn was_printed(split: Split, shape: Text, repeats: [Set<Text>]) -> Bool {
  split.shape == shape and any lines in repeats { lines.has(split.line) }
}

spec fn was_seen_to_differ(shape: Text, at: Int, repeats: [Set<Text>]) -> Bool {
  any a: Split {
    was_printed(a, shape, repeats)
      and any b: Split { was_printed(b, shape, repeats) and differ_at(a, b, at) }
  }
}

pub fn Variation.new(repeats: [Set<Text>]) -> Variation {
  claim every shape, positions in result.varying {
    every at in positions { was_seen_to_differ(shape, at, repeats) }
  }

  splitter = Splitter(repeats)
  var varying = Map<Text, Set<Size>>(), steady_lines = Set<Text>()
  for shape, splits in group_by_shape(splitter, repeats) {
    invariant every done, positions in varying {
      every at in positions { was_seen_to_differ(done, at, repeats) }
    }

    changing = varying_pieces(splits.values())
    for _, each in splits {
      steady_lines.extend(each.map(split => split.without(changing)))
    }

    varying[shape] = changing
  }

  Variation { splitter, varying, steady_lines }
}

// The lines of each shape, by the repeat that printed them.
type Groups = Map<Text, Map<Size, List<Split>>>

spec fn were_printed(groups: Groups, repeats: [Set<Text>]) -> Bool {
  every shape, group in groups {
    every _, splits in group {
      not splits.is_empty() and every split in splits { was_printed(split, shape, repeats) }
    }
  }
}

fn group_by_shape(splitter: Splitter, repeats: [Set<Text>]) -> Groups {
  claim were_printed(result, repeats)

  var by_shape: Groups = Map()
  for repeat, lines in repeats {
    invariant were_printed(by_shape, repeats)

    for line in lines {
      invariant were_printed(by_shape, repeats)

      split = splitter.split(line)
      by_shape.get_or_insert(split.shape, Map()).get_or_insert(repeat, []).push(split)
    }
  }

  by_shape
}

spec fn have_two_values(repeats: [List<Split>], at: Int) -> Bool {
  any ones in repeats {
    any others in repeats {
      any a in ones {
        any b in others { differ_at(a, b, at) }
      }
    }
  }
}

// `repeats` has the lines of one shape, from each repeat that printed any. A piece that only
// differs between two lines of a run, as an error code may, doesn't vary.
fn varying_pieces(repeats: [List<Split>]) -> Set<Size> {
  proved require every splits in repeats { not splits.is_empty() }
  claim every at in result { have_two_values(repeats, at) }

  var changing = Set<Size>(), differing = Set<Size>()
  for at in 0..repeats[0][0].pieces.size {
    invariant every done in differing { have_two_values(repeats, done) }
    invariant every done in changing { differing.has(done) }

    values = repeats.map(splits => Set.of(splits.map(split => split.piece(at))))
    if values.any(each => each != values[0]) { changing.add(at) }
    if changing.has(at) or values[0].size > 1 { differing.add(at) }
  }

  // If that isn't all, the same values are paired in other ways, as workers and tasks may be.
  rest = repeats.map(splits => Set.of(splits.map(split => split.without(changing))))
  if rest.all(lines => lines == rest[0]) { changing } else { differing }
}

// Says whether `kept` is all of `line`, but for marks in place of pieces that vary in its shape.
pub spec fn Variation.marks_what_varies(self, line: [u8], kept: [u8]) -> Bool {
  any split: Split {
    split.line == line
      and (every piece in split.pieces { @splitter.could_change(line, piece) })
      and @varying.get(split.shape) is some(positions)
      and split.marks_only(positions, kept)
  }
}

// Returns the line without what varies, or none if no repeat printed a line of its shape.
pub fn Variation.steady_part(self, line: Str) -> Text? {
  claim if result is some(kept) { @marks_what_varies(line, kept) }

  split = @splitter.split(line)
  split.without(try @varying.get(split.shape))
}

// Returns the pieces that `steady_part` leaves out, in order.
pub fn Variation.varying_in(self, line: Str) -> List<Stretch> {
  split = @splitter.split(line)
  positions = @varying.get(split.shape) else return []
  positions.keys().sorted().map(at => split.pieces[at])
}
