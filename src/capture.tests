const rows: [u8] = embed "../test/samples/status-and-limits.txt"

fn edited(from: Str, to: Str) -> List<u8> { rows.replace(from, to) }

test "a capture gives its variables, limits, umask and ignored signals" {
  parsed = parse(concat(["LANG=C\0NOTE=a=b\nUmask:\t0777\n\0EMPTY=\0", rows]))
  expect parsed.variables
    == Map.of_pairs([("LANG", "C"), ("NOTE", "a=b\nUmask:\t0777\n"), ("EMPTY", "")])
  expect parsed.limit(:nofile) == Limit { soft: 64, hard: 20000 }
  expect parsed.limit(:stack) == Limit { soft: 8388608, hard: unlimited }
  expect parsed.limit(:nice) == Limit { soft: 0, hard: 0 }
  expect parsed.umask == 0o027
  expect parsed.ignored == Set.of([1, 13, 64])
}

test "odd entries are read as getenv reads them" {
  expect parse(concat(["A=1\0A=2\0junk\0=3\0\0", rows])).variables == Map.of_pairs([("A", "1")])
  expect parse(rows).variables.is_empty()
}

test "a value that isn't UTF-8 keeps its bytes" {
  value = parse(concat(["A=", [0xff], "\0", rows])).variables["A"]
  expect system.raw_name_bytes(value) == [0xff]
}

test "signals that no program can ignore are left out" {
  expect parse(edited("8000000000001001", "0000000180040102")).ignored == Set.of([2])
}

test "a capture that was cut short anywhere is refused" {
  whole = concat(["A=1\0", rows])
  for size in 0..whole.size { expect parse(whole[..size]) fails Malformed { .. } }
}

test "a number that's out of range is refused" {
  expect parse(edited("0027", "1000")) fails Malformed { row: "Umask" }
  expect parse(edited("8000000000001001", "1001")) fails Malformed { row: "SigIgn" }
  expect parse(edited(" 64 ", " 20001 ")) fails Malformed { row: "Max open files" }
  expect parse(edited(" 20000 ", " 18446744073709551616 ")) fails Malformed {
    row: "Max open files",
  }
}

// Each is a setting's value, and whether glibc knew the one before it and so cut the variable
// there.
type Tunables = List<(u8, Bool)> where it.size <= 8

test "a capture gives the variables that were set, wherever glibc cut them" (more: Tunables) {
  var value = "glibc.malloc.check=3", left = copy value
  for (setting, is_cut) in more {
    value.add(":glibc.cpu.x{setting % 3}={setting}")
    left.add("{if is_cut { "\0" } else { ":" }}glibc.cpu.x{setting % 3}={setting}")
  }

  environ = "glibc.a=1\0GLIBC_TUNABLES={left}\0glibcx=2\0glibc.b=3\0GLIBC_TUNABLES=4\0glibc.c=5\0"
  expect parse(concat([environ, rows])).variables == Map.of_pairs([
    ("glibc.a", "1"),
    ("GLIBC_TUNABLES", value),
    ("glibcx", "2"),
    ("glibc.b", "3"),
  ])
}
