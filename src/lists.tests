test is_list {
  "PATH"      => true
  "CLASSPATH" => true
  "PATHS"     => false
  "classpath" => false
}

test "an entry that's repeated counts once, where it first appears" {
  expect compare(["z", "a", "m", "z"], ["y", "a", "y"])
    == Comparison { lacks: [0, 2], adds: [0], is_reordered: false }
  expect not compare(["a", "b", "a"], ["a", "b", "b"]).is_reordered
  expect compare(["a", "b", "a"], ["b", "a", "b"]).is_reordered
}

// There are few of them, so that lists often share and repeat entries.
table Entry  | text: Str {
  empty      | ""
  short      | "/a"
  with_slash | "/a/"
  longer     | "/ab"
  capital    | "/A"
}

fn slow_only_in(own: [Text], other: [Text]) -> List<Size> {
  var positions = List<Size>()
  for at, entry in own {
    if not other.has(entry) and not own[..at].has(entry) { positions.push(at) }
  }

  positions
}

fn comes_before(entries: [Text], first: Text, second: Text) -> Bool {
  entries.find(first) is some(early) and entries.find(second) is some(late) and early < late
}

test "a comparison matches a slow model" (ours: List<Entry>, theirs: List<Entry>) {
  working = ours.map(entry => "{entry.text}")
  failing = theirs.map(entry => "{entry.text}")
  expect compare(working, failing) == Comparison {
    lacks: slow_only_in(working, failing),
    adds: slow_only_in(failing, working),
    is_reordered: working.any(a => {
      working.any(b => comes_before(working, a, b) and comes_before(failing, b, a))
    }),
  }
}
