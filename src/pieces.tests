test "a long word isn't copied for each of the many that follow it" {
  blob = "x".repeat(3000)
  line = blob + " 1".repeat(1500)
  splitter = Splitter { recurring: Set(), labels: Set.of([copy blob]), slots: Set() }
  expect splitter.slots_in(line).sum(((slot, _)) => slot.label.size) < 100 * line.size
}
