import ./helpers { launch_of, no_space, works }
import ./launch { Limit, Resource }

// Reads variables such as "A=1 B=2".
fn parse_launch(words: Str, nofile: Limit = Limit { soft: 32, hard: 64 }) -> Launch {
  var under = launch_of(words.words().map(word => {
    (name, value) = word.cut('=')
    ("{name}", "{value else ""}")
  }))

  under.limits[Int(Resource.nofile)] = nofile
  under
}

fn has_entry(under: Launch, name: Str, entry: Str) -> Bool {
  under.variables.get(name) is some(value) and value.split(':').has(entry)
}

fn finding_for(working: Launch, failing: Launch, command: fn(Launch) -> Run) -> FixFinding {
  find_fix(Launches { working, failing }, 3, Secrets([working, failing], []), command)
}

fn changes_for(working: Launch, failing: Launch, is_enough: fn(Launch) -> Bool) -> List<Change> {
  found = finding_for(working, failing, under => if is_enough(under) { works } else { no_space })
  :fixed(offered) = found else panic("there's no fix")
  offered.changes
}

fn in_front(name: Str, entries: [Text]) -> Change { :in_front(name, Set.of(entries)) }

test "four causes among eighty, each hiding the next, are found in one search" {
  causes: List<Text> = ["V17", "V3", "V40", "V79"]
  failing = parse_launch(List.filled_by(80, at => "V{at}=job").join(" "))
  found = finding_for(parse_launch(""), failing, under => {
    cause = causes.first_where(name => under.variables.has(name)) else return works
    Run { ending: :exited(1), errors: cause }
  })

  :fixed(offered) = found else panic("there's no fix")
  expect offered.changes == causes.map(name => Change.whole(:variable(name)))
  expect List.filled_by(4, at => offered.run_without(at).errors) == causes
  expect offered.trials.size <= 80
}

test "a list gets just the entries that it needs" {
  changes = changes_for(parse_launch("PATH=/a:/d::/c:/b:/d"), parse_launch("PATH=/job"), under => {
    has_entry(under, "PATH", "/b") and has_entry(under, "PATH", "/d")
  })

  expect changes == [in_front("PATH", ["/d", "/b"])]
}

test "an entry that the failing value has may be needed in front" {
  changes = changes_for(
    parse_launch("PATH=/bin:/usr/bin"),
    parse_launch("PATH=/usr/bin:/bin"),
    under => { under.variables["PATH"].starts_with("/bin:") },
  )

  expect changes == [in_front("PATH", ["/bin"])]
}

test "a list is changed whole if entries in front don't help" {
  working = parse_launch(each("PATH=/new", "PATH=:", "PATH=", ""))
  expect changes_for(
    working,
    parse_launch("PATH=/old"),
    under => not has_entry(under, "PATH", "/old"),
  ) == [:whole(:variable("PATH"))]
}

test "a variable is never split if it's no list, holds a secret or would get too long" {
  long = "x".repeat(70_000)
  cases: List<(Text, Text, Text)> = [
    ("PATHS", "/a:/b", "/job"),
    ("path", "/a:/b", "/job"),
    ("KEY_PATH", "/a:/b", "/job"),
    ("PATH", "https://ann:hunter22@repo:/b", "/job"),
    ("PATH", "/a:/b", "https://ann:hunter22@repo"),
    ("PATH", "/a{long}:/b", "/job{long}"),
  ]

  (name, good, bad) = cases[each(0..cases.size)]
  changes = changes_for(parse_launch("{name}={good}"), parse_launch("{name}={bad}"), under => {
    expect under.variables[name] == good or under.variables[name] == bad
    has_entry(under, name, "/b")
  })

  expect changes == [:whole(:variable(name))]
}

type Entry = good | other | empty
type Entries = List<Entry> where it.size <= 3

// With no entries, the variable is unset.
fn launch_with_entries(entries: [Entry]) -> Launch {
  value = entries.map(entry => if entry is :empty { "" } else { "/{entry.name}" }).join(":")
  parse_launch(if entries.is_empty() { "" } else { "OUT_PATH={value}" })
}

test "no trial is given a list, unless a capture has one" (working: Entries, failing: Entries) {
  if not working.has(:good) or failing.has(:good) { return }
  has_list = working.size > 1 or failing.size > 1
  changes = changes_for(launch_with_entries(working), launch_with_entries(failing), under => {
    expect has_list
      or under == launch_with_entries(working)
      or under == launch_with_entries(failing)
    has_entry(under, "OUT_PATH", "/good")
  })

  expect changes
    == [if has_list { in_front("OUT_PATH", ["/good"]) } else { :whole(:variable("OUT_PATH")) }]
}

test "a change is dropped if the job's own entries make it needless" {
  changes = changes_for(parse_launch("PATH=/a:/b"), parse_launch("BATCH=1 PATH=/job"), under => {
    has_entry(under, "PATH", "/b")
      and (has_entry(under, "PATH", "/job") or not under.variables.has("BATCH"))
  })

  expect changes == [in_front("PATH", ["/b"])]
}

test "a hard bound is changed only if the soft one isn't enough" {
  working = parse_launch("", Limit { soft: 256, hard: 1024 })
  hard: u64 = each(32, 64, 100, 1024, 4096)
  failing = parse_launch("", Limit { soft: 32, hard })
  expected: Change = if hard < 100 { :whole(:limit(:nofile)) } else { :soft_bound(:nofile) }
  expect changes_for(working, failing, under => under.limit(:nofile).soft >= 100) == [expected]
}

test "there's nothing to fix if the working launch fails or the failing one works" {
  expect finding_for(parse_launch(""), parse_launch("A=1"), _ => no_space)
    == :working_launch_fails(no_space)
  expect finding_for(parse_launch(""), parse_launch("A=1"), _ => works) == :failing_launch_works(3)
}

test "one run that goes the other way is flaky, even if other changes led to its launch" {
  // With /b:/c in front, the failing launch is the working one. So every run has others to differ
  // from.
  odd = each(0..20)
  var runs = 0
  found = finding_for(parse_launch("PATH=/b:/c"), parse_launch(""), under => {
    runs += 1
    has_both = has_entry(under, "PATH", "/b") and has_entry(under, "PATH", "/c")
    if has_both == (runs - 1 == odd) { no_space } else { works }
  })

  expect found is :flaky(_, _)
}

test "a command that fails in a new way each time isn't flaky" {
  var runs = 0
  found = finding_for(parse_launch(""), parse_launch("A=1"), under => {
    runs += 1
    Run { ending: :exited(if under.variables.has("A") { runs } else { 0 }) }
  })

  expect found is :fixed(offered) and offered.run_without(0).ending == :exited(4)
}

// These are the settings of the next test. Each launch that it may try is a number, with a bit for
// each of them that the launch has.
type Trait = a | b | c | job_entry | mode | soft | hard

fn traits_of(under: Launch) -> Int {
  path = under.variables["PATH"]
  fronts = ["", "/a:", "/b:", "/c:", "/a:/b:", "/a:/c:", "/b:/c:", "/a:/b:/c:"]
  expect path == "/a::/b:/c:/a" or fronts.any(front => path == "{front}/job")
  limit = under.limit(:nofile)
  expect ["32:64", "64:64", "256:1024"].has(limit.text())
  Trait.all.sum(each => {
    has_it = match each {
      :a | :b | :c => has_entry(under, "PATH", "/{each.name}")
      :job_entry => has_entry(under, "PATH", "/job")
      :mode => under.variables.has("MODE")
      :soft => limit.soft > 32
      :hard => limit.hard > 64
    }

    if has_it { 1 << Int(each) } else { 0 }
  })
}

test "whatever the command needs, its fix works and can't be made smaller" (
  is_enough: [Bool; 128],
) {
  working = parse_launch("MODE=1 PATH=/a::/b:/c:/a", Limit { soft: 256, hard: 1024 })
  failing = parse_launch("PATH=/job")
  var answers = is_enough
  answers[traits_of(working)] = true
  answers[traits_of(failing)] = false
  changes = changes_for(working, failing, under => answers[traits_of(under)])
  fixed = Launches { working, failing }.changed(changes)
  expect answers[traits_of(fixed)]

  changed = launch.differences(failing, fixed)
  expect changes.map(each => each.setting()) == changed
  var smaller = changed.map(setting => launch.mix(fixed, failing, [copy setting]))
  path = fixed.variables["PATH"]
  shorter: List<Text> = if path.ends_with("/job") {
    ["/a:", "/b:", "/c:"].map(entry => path.replace(entry, "")).filter(rest => rest != path)
  } else {
    ["/a:/b:/c:/job"]
  }

  smaller += shorter.map(rest => launch.mix(fixed, parse_launch("PATH={rest}"), [
    :variable("PATH"),
  ]))
  if fixed.limit(:nofile).hard > 64 {
    smaller.push(launch.mix(fixed, parse_launch("", Limit { soft: 64, hard: 64 }), [
      :limit(:nofile),
    ]))
  }

  expect smaller.all(under => not answers[traits_of(under)])
}
