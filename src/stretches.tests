fn without(line: Str, bounds: [(Size, Size)]) -> Text {
  var stretches = List<Stretch>()
  for (start, end) in bounds { stretches.push(Stretch { start, end }) }
  leave_out(line, stretches)
}

test without {
  "", []                      => ""
  "EIO", []                   => "EIO"
  "71EIO83", [(0, 2), (5, 7)] => "#EIO#"
  "é7183é", [(2, 4), (4, 6)]  => "é##é"
}

test "a stretch may have a stand-in of its own, or an empty one" {
  stretches = [Stretch { start: 0, end: 3 }, Stretch { start: 4, end: 8 }]
  expect leave_out("ann:4711:EIO", stretches, ["$USER", ""]) == "$USER::EIO"
}
