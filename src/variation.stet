// Learns which pieces of a command's lines change by chance, from repeats under one launch.
import ./pieces { Split, Splitter }

pub type Variation {
  splitter: Splitter,
  varying: Map<Text, Set<Size>>,  // for each shape of line, the pieces that change from run to run
}

pub fn Variation.new(repeats: [Set<Text>]) -> Variation {
  splitter = Splitter(repeats)
  var by_shape = Map<Text, Map<Size, List<Split>>>()
  for repeat, lines in repeats {
    for line in lines {
      split = splitter.split(line)
      by_shape.get_or_insert(split.shape, Map()).get_or_insert(repeat, []).push(split)
    }
  }

  var varying = Map<Text, Set<Size>>()
  for shape, splits in by_shape { varying[shape] = varying_pieces(splits.values()) }
  Variation { splitter, varying }
}

// `repeats` has the lines of one shape, from each repeat that printed any. A piece that only
// differs between two lines of a run, as an error code may, doesn't vary.
fn varying_pieces(repeats: [List<Split>]) -> Set<Size> {
  var changing = Set<Size>(), differing = Set<Size>()
  for at in 0..repeats[0][0].pieces.size {
    values = repeats.map(splits => Set.of(splits.map(split => split.piece(at))))
    if values.any(each => each != values[0]) { changing.add(at) }
    if changing.has(at) or values[0].size > 1 { differing.add(at) }
  }

  // If that isn't all, the same values are paired in other ways, as workers and tasks may be.
  rest = repeats.map(splits => Set.of(splits.map(split => split.without(changing))))
  if rest.all(lines => lines == rest[0]) { changing } else { differing }
}

// Returns the line without what varies, or none if no repeat printed a line of its shape.
pub fn Variation.steady_part(self, line: Str) -> Text? {
  split = @splitter.split(line)
  split.without(try @varying.get(split.shape))
}
