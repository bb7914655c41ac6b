// Variables that hold a list of entries, and how two such lists differ.

pub fn is_list(name: Str) -> Bool { name.ends_with("PATH") }

pub fn entries(list: Str) -> List<Text> {
  claim result == list.parts(':')

  list.split(':').map(entry => "{entry}")
}

// Entries that are joined into a list are found again when it's split.
pub proof fn splits_back(joined: [[u8]], separator: u8) {
  require every entry in joined { not entry.has(separator) }
  claim joined.is_empty() or joined.join([separator]).parts(separator) == joined

  if joined.size > 1 { splits_back(joined[..joined.size - 1], separator) }
}

// An entry is given by its position, since it may have a secret in it.
pub data Comparison {
  lacks: List<Size>,  // in the working list
  adds: List<Size>,   // in the failing list
  is_reordered: Bool,
}

// Says whether `positions` has, in order, where each entry that only `own` has first appears.
pub spec fn are_only_in(positions: [Size], own: [[u8]], other: [[u8]]) -> Bool {
  (every at in positions { at < own.size })
    and (every i in 1..positions.size { positions[i - 1] < positions[i] })
    and every at, entry in own {
      positions.has(at) == (not other.has(entry) and not own[..at].has(entry))
    }
}

// An entry that's repeated counts where it first appears.
pub fn compare(working: [Text], failing: [Text]) -> Comparison {
  claim are_only_in(result.lacks, working, failing) and are_only_in(result.adds, failing, working)

  Comparison {
    lacks: only_in(working, failing),
    adds: only_in(failing, working),
    is_reordered: in_both(working, failing) != in_both(failing, working),
  }
}

fn only_in(own: [Text], other: [Text]) -> List<Size> {
  claim are_only_in(result, own, other)

  var seen = Set.of(other), positions = List<Size>()
  for at, entry in own {
    invariant every text: Text { seen.has(text) == (other.has(text) or own[..at].has(text)) }

    if seen.add(entry) { positions.push(at) }
  }

  positions
}

// The entries that both have, in the order of `own`.
fn in_both(own: [Text], other: [Text]) -> List<Text> {
  others = Set.of(other)
  Set.of(own).keys().filter(entry => others.has(entry))
}
