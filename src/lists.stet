// Variables that hold a list of entries, and how two such lists differ.

pub fn is_list(name: Str) -> Bool { name.ends_with("PATH") }

pub fn entries(list: Str) -> List<Text> { list.split(':').map(entry => "{entry}") }

// An entry is given by its position, since it may have a secret in it.
pub data Comparison {
  lacks: List<Size>,  // in the working list
  adds: List<Size>,   // in the failing list
  is_reordered: Bool,
}

// An entry that's repeated counts where it first appears.
pub fn compare(working: [Text], failing: [Text]) -> Comparison {
  Comparison {
    lacks: only_in(working, failing),
    adds: only_in(failing, working),
    is_reordered: in_both(working, failing) != in_both(failing, working),
  }
}

fn only_in(own: [Text], other: [Text]) -> List<Size> {
  var seen = Set.of(other), positions = List<Size>()
  for at, entry in own {
    if seen.add(entry) { positions.push(at) }
  }

  positions
}

// The entries that both have, in the order of `own`.
fn in_both(own: [Text], other: [Text]) -> List<Text> {
  others = Set.of(other)
  Set.of(own).keys().filter(entry => others.has(entry))
}
