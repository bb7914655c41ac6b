import ./failure { Run }
import ./fix_search
import ./helpers { works }
import ./launch { Launch, Limit, Resource, Setting }
import ./launches { Launches }
import ./narrow_search { Plan }
import ./secrets { Secrets }
import ./summary { Captures }

const token = Setting.variable("TOKEN")

fn captures_of(working: Launch, failing: Launch) -> Captures {
  Captures { launches: Launches { working, failing }, secrets: Secrets([working, failing], []) }
}

// Reports on a command, given what it does under each mixture of three differences.
fn report_on(command: fn([Setting]) -> Run, repeats: Int = 2) -> Text {
  working = Launch { variables: Map.of_pairs([("TOKEN", "hunter22")]) }
  failing = Launch {
    variables: Map.of_pairs([("TOKEN", "swordfish")]),
    umask: 0o077,
    ignored: Set.of([13]),
  }

  plan = Plan { differences: launch.differences(working, failing), repeats }
  both = captures_of(working, failing)
  finding(both.narrow_summary(plan, narrow_search.find_blame(plan, command)))
}

test "an explanation shows the failure, and what putting back each difference did" {
  text = report_on(mixture => {
    if not mixture.has(token) { return works }
    if not mixture.has(:umask) { return Run { ending: :killed(11) } }
    Run { ending: :exited(4), errors: "bad token swordfish\n" }
  })

  expect text == """
    Under the failing launch, the command fails like this:
      exit code 4
      | bad token <secret>

    Out of 3 differences, that failure needs these 2 together:

      variable TOKEN
        working:  '<secret>'
        failing:  '<secret>'
        put back: the command works

      umask
        working:  0022
        failing:  0077
        put back: this failure goes away, but the command fails another way:
          killed by SIGSEGV

    With only that changed, the working launch failed this way all 2 times,
    and each put-back gave its result all 2 times.
    With all of that put back, the failing launch works.

    """
}

test "a flaky command's runs are tallied" {
  var runs = 0
  text = report_on(_ => {
    runs += 1
    if runs == 2 { Run { ending: :timed_out, output: "using hunter22\n" } } else { works }
  })

  expect text == """
    The command is flaky, so nothing is blamed.
    These runs were all under the working launch.

    1 of 2:
      it worked

    1 of 2:
      still running at the deadline
      | using <secret>

    """
}

test "no part of a secret is left where a long line is cut" {
  line = "hunter22" + "x".repeat(each(285..305))
  text = report_on(_ => Run { ending: :exited(1), errors: line })
  expect text.starts_with("The command fails under the working launch too")
    and not text.contains("2x")
}

fn quoted(line: Str) -> Text { report_on(_ => Run { ending: :exited(1), errors: line }) }

test "a line of JSON keeps its opening brace" {
  expect quoted(`{"token":"hunter22","error":"disk_full"}`)
    .ends_with(`  | {"token":"<secret>","error":"disk_full"}` + "\n")
}

type Start = List<u8> where it.size <= 4

test "only what's unsafe to print is changed in a quoted line" (start: Start, rest: Text) {
  symbols = `{"[\' x`
  line = start.map(byte => "{Char(symbols[byte % 7])}").join("") + rest
  safe = line.char_list().filter(char => not char.is_unsafe_to_print()).map(char => "{char}")
  expect printable(safe.join("")) == safe.join("")
  expect printable(line).char_list().all(char => char == '\t' or not char.is_unsafe_to_print())
}

type Scene = explained | flaky_between | working_launch_fails | text_missing

fn launch_with_secret(secret: Str) -> Launch {
  Launch {
    variables: Map.of_pairs([("TOKEN", "{secret}"), ("dir_{secret}", "/srv/{secret}/out")]),
    umask: 0o077,
  }
}

// Puts `secret` in a variable of its own, in another's name and value, and in every line printed.
fn report_with(secret: Str, scene: Scene) -> Text {
  other = Setting.variable("dir_{secret}")
  working = Launch {}
  failing = launch_with_secret(secret)

  // No Tail has a tab, so no secret can supply this text, or lie across two copies of itself below.
  sought: Text? = if scene is :text_missing { "no\tspace" } else { none }
  plan = Plan { differences: launch.differences(working, failing), repeats: 2, sought }
  var runs = 0
  found = narrow_search.find_blame(plan, mixture => {
    runs += 1
    if mixture.is_empty() and scene is not :working_launch_fails { return works }
    if scene is :flaky_between and mixture == [token, other] and runs % 3 == 0 { return works }
    code = if mixture.has(token) and mixture.has(other) { 1 } else { 2 }
    Run { ending: :exited(code), output: "{secret}\n", errors: "no {secret},\t({secret})\n" }
  })

  finding(captures_of(working, failing).narrow_summary(plan, found))
}

type Tail = Text where not it.has_controls() and it == it.trim()

test "no kind of report depends on what a secret is" (tail: Tail) {
  // A tail such as TOKEN or _KEY= makes a secret of what's beside it, so both have to have it.
  found = Secrets([launch_with_secret("Zq7x{tail}")], [])
  other = if found.texts.size > 1 { "swordfish{tail}" } else { "swordfish" }
  for scene in Scene.all {
    text = report_with("Zq7x{tail}", scene)
    expect text == report_with(other, scene) and text.contains("<secret>")
  }
}

test "a value is hidden altogether if the hidden part of its name marks it as secret" {
  expect report_with("Zq7xTOKEN", :explained)
    .contains("variable dir_<secret>\n    working:  (unset)\n    failing:  '<secret>'\n")
}

test "a secret in a variable's name is hidden" {
  expect report_with("acme", :explained).contains("variable dir_<secret>\n")
  expect report_with("acme", :flaky_between).contains("the failing one's TOKEN, dir_<secret>.\n")
}

test "flaky runs that end alike are shown with their errors, on either stream" {
  is_on_output = each(true, false)
  footer = each("", "make: Error 1\n")
  var runs = 0
  text = report_on(mixture => {
    if mixture.is_empty() { return works }
    runs += 1
    line = if runs == 1 { "no space\n" } else { "no memory\n" }
    if is_on_output {
      Run { ending: :exited(2), output: line, errors: footer }
    } else {
      Run { ending: :exited(2), errors: line + footer }
    }
  }, repeats: 3)

  expect text.contains("1 of 3:\n  exit code 2\n  | no space\n")
  expect text.contains("2 of 3:\n  exit code 2\n  | no memory\n")
}

// Reports on the search for a fix, given what the command does under each launch.
fn fix_report_on(command: fn(Launch) -> Run, failing_hard: u64 = 64) -> Text {
  var working = Launch { variables: Map.of_pairs([("TOKEN", "hunter22"), ("PATH", "/a:/my b")]) }
  var failing = Launch { variables: Map.of_pairs([("PATH", "/job")]), umask: 0o077 }
  working.limits[Int(Resource.nofile)] = Limit { soft: 256, hard: 1024 }
  failing.limits[Int(Resource.nofile)] = Limit { soft: 32, hard: failing_hard }

  both = captures_of(working, failing)
  finding(both.fix_summary(fix_search.find_fix(both.launches, 2, both.secrets, command)))
}

test "a fix shows each change, and what the command did without it" {
  text = fix_report_on(under => {
    if not under.variables["PATH"].contains("/my b") {
      return Run { ending: :exited(127), output: "starting\n", errors: "no tool for hunter22\n" }
    }

    if not under.variables.has("TOKEN") { return Run { ending: :exited(1), output: "who?\n" } }
    if under.limit(:nofile).soft < 100 { Run { ending: :timed_out } } else { works }
  })

  expect text == """
    Out of 4 differences, the failing launch needs 3 changes:

      variable PATH
        failing:  /job
        in front: '/my b'
        without it:
          exit code 127
          | no tool for <secret>

      variable TOKEN
        failing:  (unset)
        needs:    '<secret>'
        without it:
          exit code 1
          | who?

      limit nofile (max open files)
        failing:  soft 32, hard 64
        needs:    soft 256, hard 1024
        note:     the scheduler has to raise the hard bound
        without it:
          still running at the deadline

    With only that changed, the command worked all 2 times.

    """
}

test "a hard bound that's kept or lowered needs no note" {
  most: u64 = each(1024, 4096)
  text = fix_report_on(under => {
    limit = under.limit(:nofile)
    if limit.soft >= 100 and limit.hard <= most { works } else { Run { ending: :exited(1) } }
  }, failing_hard: 4096)

  expect text.contains("    needs:    soft 256, hard {most}\n    without it:\n")
}

test "a command that's flaky with some changes made is reported with their names" {
  var runs = 0
  text = fix_report_on(under => {
    has_token = under.variables.has("TOKEN")
    is_just_token = has_token and under.umask == 0o077 and under.variables["PATH"] == "/job"
    if is_just_token { runs += 1 }
    if not has_token or (is_just_token and runs == 2) { Run { ending: :exited(1) } } else { works }
  })

  expect text == """
    The command is flaky, so nothing is blamed.
    These runs were all under the failing launch with changes to TOKEN.

    2 of 3:
      it worked

    1 of 3:
      exit code 1

    """
}
