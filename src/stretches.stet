// Leaves stretches out of a line, and keeps all the rest. The code that knows a time, an ID or a
// quoted value only says where they are.

// This takes the place of a stretch that has no stand-in of its own.
pub const mark = "#"

pub data Stretch { start: Size, end: Size }

pub spec fn Stretch.has_digit(self, line: [u8]) -> Bool {
  @end <= line.size and any at in @start..@end { line[at].is_digit() }
}

// Says whether the stretches are in order within the first `size` bytes, and none is empty.
pub spec fn fit(stretches: [Stretch], size: Int) -> Bool {
  (every stretch in stretches { stretch.start < stretch.end <= size })
    and every later in 0..stretches.size {
      every at in 0..later { stretches[at].end <= stretches[later].start }
    }
}

pub spec fn replaced(line: [u8], stretches: [Stretch], stand_ins: [Text]) -> [u8] {
  require fit(stretches, line.size)

  last = stretches.last() else return line
  at = stretches.size - 1
  stand_in: [u8] = if at < stand_ins.size { stand_ins[at] } else { "#" }
  replaced(line[..last.start], stretches[..at], stand_ins) + stand_in + line[last.end..]
}

pub spec fn with_marks(line: [u8], stretches: [Stretch]) -> [u8] {
  require fit(stretches, line.size)

  replaced(line, stretches, [])
}

// Puts the mark in place of each stretch, or else the one of `stand_ins` that has its position.
pub fn leave_out(line: Str, stretches: [Stretch], stand_ins: [Text] = []) -> Text {
  proved require fit(stretches, line.size)
  claim result == replaced(line, stretches, stand_ins)

  var kept = "", from = 0
  for at, stretch in stretches {
    // All that's before `from` has been dealt with.
    invariant from == if at == 0 { 0 } else { stretches[at - 1].end }

    // Wherever the next stretch starts, copying up to there gives the right answer so far.
    invariant every end in from..=line.size {
      kept + line.bytes[from..end] == replaced(line.bytes[..end], stretches[..at], stand_ins)
    }

    kept.add(line[from..stretch.start])
    kept.add(stand_ins.get(at) else mark)
    from = stretch.end
  }

  kept + line[from..]
}

// An error is still there in full, however close it stands to what's left out.
pub proof fn keeps_the_rest(line: [u8], stretches: [Stretch], stand_ins: [Text], error: Stretch) {
  require fit(stretches, line.size), error.start <= error.end <= line.size
  require every stretch in stretches { stretch.end <= error.start or error.end <= stretch.start }
  claim replaced(line, stretches, stand_ins).contains(line[error.start..error.end])

  kept = replaced(line, stretches, stand_ins)
  text = line[error.start..error.end]
  if stretches.last() is some(last) and error.end <= last.start {
    earlier = stretches[..stretches.size - 1]
    keeps_the_rest(line[..last.start], earlier, stand_ins, error)
  } else {
    prove appears_at(kept, text, kept.size - (line.size - error.start))
  }
}
