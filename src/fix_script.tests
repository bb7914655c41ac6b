// These read the script. test/apply.sh runs it.
import ./helpers { launch_of }
import ./launch { Launch, Limit }
import ./saving { is_own }

// Returns the script that changes every difference whole.
fn wrapper_for(working: Launch, failing: Launch = Launch {}) -> Script {
  changes = launch.differences(working, failing).map(setting => Change.whole(setting))
  Wrapper { launches: Launches { working, failing }, changes }.script(
    Secrets([working, failing], [])
  )
}

fn change_lines(written: Script) -> List<Text> {
  rest = written.text.cut_text("# The changes.\n").1 else panic("it has that heading")
  rest.cut_text("\n\n").0.lines().map(line => "{line}")
}

test "each change is one line, and a script with no secrets stands alone" {
  var working = launch_of([("NOTE", "a $HOME"), ("PWD", ".")])
  working.limits[Int(Resource.nofile)] = Limit { soft: 256, hard: 1024 }
  working.ignored.add(1)
  failing = Launch { ..launch_of([("DB_TOKEN", "hunter22")]), umask: 0o077, ignored: Set.of([13]) }
  written = wrapper_for(working, failing)
  expect written.secrets == "" and not written.text.contains("secret")
  expect change_lines(written) == [
    "drop DB_TOKEN",
    "give 'NOTE=a $HOME'",
    `give "PWD=$PWD"`,
    "limits+=(--nofile=256:1024)",
    "umask 0022",
    "signals+=(--ignore-signal=1)  # SIGHUP",
    "signals+=(--default-signal=13)  # SIGPIPE",
  ]
}

test "the script has just a list's added entries, and just a capped soft bound" {
  var failing = launch_of([("PATH", "/job")])
  failing.limits[Int(Resource.cpu)] = Limit { soft: 5, hard: 600 }
  written = Wrapper {
    launches: Launches { working: launch_of([("PATH", "/a:/b:/c")]), failing },
    changes: [:in_front("PATH", Set.of<Text>(["/c", "/a"])), :soft_bound(:cpu)],
  }.script(Secrets([], []))

  expect change_lines(written) == ["put_in_front 'PATH=/a:/c'", "limits+=(--cpu=600:)"]
}

test "the script doesn't depend on a secret, even in a name or another value" (tail: Text) {
  texts = ["Zq7x{tail.trim()}", "swordfish"].map(secret => {
    working = launch_of([("TOKEN", copy secret), ("FLAGS", "-t {secret}"), ("a_{secret}", "1")])
    written = wrapper_for(working, launch_of([("b_{secret}", "1")]))
    words: List<Text> = ["FLAGS=-t {secret}", "TOKEN={secret}", "a_{secret}=1", "b_{secret}"]
    expect written.secrets
      == List.filled_by(4, at => "secret_word_{at}={shlex.quote(words[at])}\n").join("")
    written.text
  })

  expect texts[0] == texts[1]
}

test "entries that only spell a secret once they're joined are kept out of the script" {
  written = Wrapper {
    launches: Launches { working: launch_of([("PATH", "/ann:/b:/pw")]), failing: Launch {} },
    changes: [:in_front("PATH", Set.of<Text>(["/ann", "/pw"]))],
  }.script(Secrets([], [], told: ["ann:/pw"]))

  expect not written.text.contains("/pw") and written.secrets == "secret_word_0='PATH=/ann:/pw'\n"
}

test "both files are known as this program's own" {
  written = wrapper_for(launch_of([("TOKEN", "x")]))
  expect is_own(written.text) and is_own(written.secrets)
  expect not is_own("#!/bin/bash -p\nmake\n")
}
