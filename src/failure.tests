import random { Rng }

fn failed(errors: Str, output: Str = "") -> Run { Run { ending: :exited(1), errors, output } }

fn worked(errors: Str) -> Run { Run { ending: :exited(0), errors } }

fn matcher_for(failing: [Run], sought: Text? = none) -> Matcher {
  Matcher.for_runs([worked("starting\n")], failing, [], sought) else panic("the runs agree")
}

test "only the same ending with the same message is the same failure" {
  matcher = matcher_for([failed("starting\nno space\n")])
  expect matcher.judge(failed("no space")) == :same_failure
  expect matcher.judge(failed("no memory\n")) == :other_failure
  expect matcher.judge(failed("no space\nno memory\n")) == :other_failure
  expect matcher.judge(failed("")) == :other_failure
  expect matcher.judge(Run { ending: each(:exited(2), :killed(1), :timed_out), errors: "no space" })
    == :other_failure
  expect matcher.judge(worked("no space\n")) == :works
  expect matcher.telling_lines(failed("starting\n\n  no space\n")) == ["  no space"]
}

test "a silent failure isn't one with a message, on either stream" {
  matcher = matcher_for([failed("")])
  expect matcher.judge(failed("starting\n")) == :same_failure
  expect matcher.judge(failed("", output: "no space\n")) == :other_failure
}

test "a warning stops counting once a run has worked in spite of it" {
  var matcher = matcher_for([failed("odd locale\nno space\n")])
  matcher.learn_from(matcher.symptom(failed("odd locale\n")))
  expect matcher.judge(failed("no space\n")) == :other_failure
  matcher.learn_from(matcher.symptom(worked("odd locale\n")))
  expect matcher.judge(failed("no space\n")) == :same_failure
}

test "standard output is left out if it's never the same twice" {
  matcher = matcher_for([failed("no space", output: "heads"), failed("no space", output: "tails")])
  expect matcher.focus == :errors
  expect matcher.judge(failed("no space", output: "edge")) == :same_failure
  expect matcher.judge(failed("no memory", output: "heads")) == :other_failure
}

test "repeats that fail in different ways have no matcher" {
  other = each(failed("no memory"), Run { ending: :killed(9), errors: "no space" })
  expect Matcher.for_runs([], [failed("no space"), other], [], none) is none
  expect Matcher.for_runs([], [failed("", output: "a"), failed("", output: "b")], [], none) is none
}

test "the user's text decides, even if a run that worked has printed it" {
  matcher = matcher_for([failed("starting x"), failed("starting y")], sought: "starting")
  expect matcher.judge(failed("", output: "restarting")) == :same_failure
  expect matcher.judge(failed("x")) == :other_failure
}

test "the user's text is sought with its own quotation marks" {
  matcher = matcher_for([failed("no ‘out’")], sought: "‘out’")
  expect matcher.judge(failed("still no ‘out’")) == :same_failure
  expect matcher.judge(failed("no 'out'")) == :other_failure
}

test "a time doesn't hide the error in a line without spaces" {
  line = each(
    `{"time":"2027-01-06T01:46:40+00:00","error":"WHY"}`,
    "2027-01-06T01:46:40+00:00,ERROR,WHY",
  )

  full = failed(line.replace("WHY", "disk_full"))
  denied = failed(line.replace("WHY", "denied"))
  expect matcher_for([full, full]).judge(denied) == :other_failure
  expect Matcher.for_runs([], [full, denied], [], none) is none
}

// Each is one moment, as two runs might print it.
const times: List<(Text, Text)> = [
  ("2027-01-06T01:46:40+00:00", "2027-01-05T20:46:41-05:00"),
  ("2027-01-06T01:46:40.123456Z", "2027-01-06T07:31:41.5+0545"),
  ("2027-01-06T01:46:40,123456789+00:00", "2027-01-05T20:46:41,987654321-05:00"),
  ("2027-01-06T02:46:40+01:00[Europe/Paris]", "2027-01-06T01:46:41Z[UTC]"),
  ("2027-01-06 01:46:40", "2027-01-05 20:46:41"),
  ("2027/01/06 01:46:40.25", "2027/01/05 20:46:41.75"),
  ("2027-01-06_01-46-40", "2027-01-05_20-46-41"),
  ("2027-01-06T0146", "2027-01-05T2046"),
  ("2027-01-06T01:46Z", "2027-01-05T20:46-05:00"),
  ("20270106-01:46:40", "20261231-20:46:41"),
  ("01/06/2027:01:46:40", "12/31/2026:20:46:41"),
  ("06-Jan-2027_01:46:40", "31-Dec-2026_20:46:41"),
  ("01:46:40", "20:46:41"),
  ("1:46:40AM", "8:46:41PM"),
  ("1799200000", "1799200001"),
  ("1799200000.25", "1799200001.75"),
  ("0.25s", "12s"),
  ("9.5e-05s", "0.0001s"),
  ("0m0,003s", "1m2.5s"),
  ("950ms", "1h2m3s"),
]

const error_pairs: List<(Text, Text)> = [
  ("disk_full", "denied"),
  ("EIO", "EPERM"),
  ("NoSuchKey", "Forbidden"),
  ("dead", "bad"),
  ("errno(24)", "errno(13)"),
  ("E1205", "E1213"),
]

const joints: List<Text> = [" ", ",", ":", ";", "|", "/", "-", "_", ".", "=", "#", `","`, "]["]

// Returns every way to write a line with NOISE before or after its ERROR.
fn layouts() -> List<Text> {
  orders: List<Text> = ["NOISE ERROR", "ERROR NOISE", "job NOISE ERROR end", "job ERROR NOISE end"]
  orders.flat_map(order => joints.map(joint => order.replace(" ", joint)))
}

fn logged(layout: Str, noise: Str, error: Str) -> Run {
  failed(layout.replace("ERROR", error).replace("NOISE", noise))
}

fn has_number(error: Str) -> Bool { error.bytes.any(byte => byte.is_digit()) }

test "whatever time stands next to an error, the error decides" {
  (now, later) = each(times)
  layout = each(layouts())
  for (error, other) in error_pairs {
    original = logged(layout, now, error)
    another = logged(layout, now, other)
    matcher = matcher_for([original, original])
    expect matcher.judge(logged(layout, later, error)) == :same_failure
    expect matcher.judge(another) == :other_failure

    // A number that changes between repeats is put down to chance, whatever it means.
    if not has_number(error) {
      expect Matcher.for_runs([], [original, another], [], none) is none
    }
  }
}

test "a process ID doesn't hide the error in a line without spaces" {
  matcher = matcher_for([failed("job[4982]:errno=24"), failed("job[4990]:errno=24")])
  expect matcher.judge(failed("job[10011]:errno=24")) == :same_failure
  expect matcher.judge(failed("job[5011]:errno=13")) == :other_failure
}

test "a number that only differs between two lines of one run still counts" {
  run = "[PID] step 1 status 0\n[PID] step 2 status 24\n"
  matcher = matcher_for([failed(run.replace("PID", "71")), failed(run.replace("PID", "83"))])
  expect matcher.judge(failed(run.replace("PID", "95"))) == :same_failure
  expect matcher.judge(failed(run.replace("PID", "95").replace("24", "13"))) == :other_failure
}

test "a changing ID doesn't make a line that only the working launch prints count" {
  working = [worked("01:46:40,71,debug,status=0\n"), worked("01:46:40,83,debug,status=0\n")]
  matcher = Matcher.for_runs(working, [failed("no space")], [], none) else panic("there's one run")
  expect matcher.judge(failed("01:46:41,95,debug,status=0\nno space")) == :same_failure
  expect matcher.judge(failed("01:46:41,95,debug,status=5\nno space")) == :other_failure
}

test "a number that's steady in the failing launch counts, though the working launch's varies" {
  working = [worked("status=200"), worked("status=201")]
  matcher =
    Matcher.for_runs(working, [failed("status=500")], [], none) else panic("there's one run")
  expect matcher.judge(failed("status=403")) == :other_failure
}

type Noise =
  | process_id
  | signed_number
  | fraction
  | short_hex
  | long_hex
  | address
  | uuid
  | temporary_file
  | temporary_folder
  | python_file
  | local_file
  | token

const hex = "0123456789abcdef"
const lowercase = "abcdefghijklmnopqrstuvwxyz"
const alphanumerics = "0123456789{lowercase}{lowercase.upper_ascii()}"

// Returns `template` with each X replaced by one of `choices`.
fn filled(edit rng: Rng, template: Str, choices: Str) -> Text {
  var text = ""
  for char in template.chars {
    text.push_char(if char == 'X' { Char(choices[rng.below(choices.size)]) } else { char })
  }

  text
}

fn Noise.drawn(self, edit rng: Rng) -> Text {
  match self {
    :process_id => "{rng.between(2, 1 << rng.between(8, 22))}"
    :signed_number => "({rng.between(-(1 << 31), 1 << 31)})"
    :fraction => "({(rng.float() * 1.1).to_fixed(6)})"
    :short_hex => filled(edit rng, "XXXXXX", hex)
    :long_hex => filled(edit rng, "X".repeat(32), hex)
    :address => filled(edit rng, "0x7fXXXXXXXXXX", hex)
    :uuid => filled(edit rng, "XXXXXXXX-XXXX-4XXX-XXXX-XXXXXXXXXXXX", hex)
    :temporary_file => filled(edit rng, "/tmp/tmp.XXXXXXXXXX", alphanumerics)
    :temporary_folder => filled(edit rng, "/var/tmp/job-XXXXXX/out.txt", lowercase)
    :python_file => filled(edit rng, "/tmp/tmpXXXXXXXX", "{lowercase}0123456789_")
    :local_file => filled(edit rng, "part.XXXXXX", alphanumerics)
    :token => filled(edit rng, "X".repeat(22), "{alphanumerics}-_")
  }
}

test "whatever changing IDs stand next to an error, the error decides" (
  first: Noise,
  second: Noise,
  seed: u64,
) {
  var rng = random.new(seed)
  layout = rng.choice(layouts()) else panic("there are layouts")
  (error, other) = rng.choice(error_pairs) else panic("there are errors")
  noises = List.filled_by(30, _ => "{first.drawn(edit rng)},{second.drawn(edit rng)}")
  repeats = noises[..5].map(noise => logged(layout, noise, error))

  matcher = matcher_for(repeats)
  for noise in noises[5..] {
    expect matcher.judge(logged(layout, noise, error)) == :same_failure
    expect matcher.judge(logged(layout, noise, other)) == :other_failure
  }

  if not has_number(error) {
    mixed = repeats[1..] + [logged(layout, noises[0], other)]
    expect Matcher.for_runs([], mixed, [], none) is none
  }
}

// Returns three bytes of `noise`, or all of it, to be a variable's value.
fn part_of(edit rng: Rng, noise: Str) -> Text {
  if noise.size <= 3 or rng.below(4) == 0 { return noise }
  start = rng.below(noise.size - 2)
  noise[start..start + 3]
}

const quoted_values: List<(Text, Text)> = [
  ("ann", "batch"),
  ("4711", "4712"),
  ("4711", ""),
  ("", "4711"),
]

test "whatever values turn up in changing IDs, the error decides, and a quoted value doesn't" (
  kind: Noise,
  seed: u64,
) {
  var rng = random.new(seed)
  layout = rng.choice(layouts()) else panic("there are layouts")
  (error, other) = rng.choice(error_pairs) else panic("there are errors")
  (working, failing) = rng.choice(quoted_values) else panic("there are values")
  noises = List.filled_by(12, _ => kind.drawn(edit rng))

  // One value turns up in a repeat, and one in a later run.
  var variables: List<DifferingVariable> = [DifferingVariable { name: "OWNER", working, failing }]
  for (name, noise) in [("A", noises[rng.below(5)]), ("B", noises[5 + rng.below(7)])] {
    value = part_of(edit rng, noise)

    // A value that's in the rest of the line, or in each repeat, is there for more than chance.
    is_steady = noises[..5].all(each => each.contains(value))
    if is_steady or "{layout} {error} {other} 4711 4712".contains(value) { continue }
    variables.push(
      if rng.below(2) == 0 {
        DifferingVariable { name, working: value }
      } else {
        DifferingVariable { name, failing: value }
      }
    )
  }

  repeats = noises[..5].map(noise => logged("for {failing}: {layout}", noise, error))
  matcher = Matcher.for_runs([], repeats, variables, none) else panic("it was called flaky")
  for noise in noises {
    for owner in [working, failing] {
      expect matcher.judge(logged("for {owner}: {layout}", noise, error)) == :same_failure
      expect matcher.judge(logged("for {owner}: {layout}", noise, other)) == :other_failure
    }
  }
}

test "a value may be quoted in one place, and turn up by chance in another" {
  (working, failing) = each(("120", "500"), ("120", ""), ("", "120"))
  layout = each(
    "width VALUE: read NOISE rows",
    "read NOISE rows, VALUE wide, loss 0.NOISE",
    "VALUE\nNOISE",
    "for VALUE: read 7 rows\nfor VALUE: read NOISE rows\nfor VALUE: read NOISE0 rows",
    "worker VALUE died\nworker NOISE died",
    "lock VALUE.NOISE is held",
    "/tmp/jobVALUE_NOISE",
  )

  first = each(116, 120)
  repeats = List.filled_by(3, at => logged(layout.replace("VALUE", failing), "{first + at}", ""))
  variables = [DifferingVariable { name: "COLUMNS", working, failing }]
  matcher = Matcher.for_runs([], repeats, variables, none) else panic("it was called flaky")
  for value in [working, failing] {
    for noise in ["119", "120", "500"] {
      expect matcher.judge(logged(layout.replace("VALUE", value), noise, "")) == :same_failure
    }
  }
}

test "a long line may have many values, some steady and some by chance" {
  line = "ann: " + "step 120 loss 0.NOISE, ".repeat(9)
  repeats = ["119", "120", "121"].map(noise => logged(line, noise, ""))
  variables = [
    DifferingVariable { name: "COLUMNS", working: "120" },
    DifferingVariable { name: "HISTSIZE", working: "500" },
    DifferingVariable { name: "USER", working: "batch", failing: "ann" },
  ]

  matcher = Matcher.for_runs([], repeats, variables, none) else panic("it was called flaky")
  expect matcher.judge(logged(line.replace("ann", "batch"), "500", "")) == :same_failure
}

test "a changing name may begin with a quoted value" {
  repeats = ["QbZr", "xKfW", "pLmN"].map(name => failed("/tmp/batch{name}: full"))
  variables = [DifferingVariable { name: "USER", working: "ann", failing: "batch" }]
  matcher = Matcher.for_runs([], repeats, variables, none) else panic("it was called flaky")
  expect matcher.judge(failed("/tmp/{each("ann", "batch")}{each("wXyZ", "annQ")}: full"))
    == :same_failure
}
