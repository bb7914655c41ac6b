import exec { FakeExec, FakeStreams, Script, Scripts }
import system { Disks, FakeDisk }
import unix { FakeProcess }

with Disks = FakeDisk.new(),
  ProcessControl = FakeProcess.new(),
  Exec, Scripts = FakeExec.new(),
  Net = FakeStreams.new()

test "a run has the command's ending and both of its streams" {
  Exec.register(launcher.prlimit, Script { code: 3, steps: [:stdout("a\n"), :stderr("b\n")] })
  expect Runner(["job"], 1m).run(Launch { umask: 0o027 }, "/tmp")
    == Run { ending: :exited(3), output: "a\n", errors: "b\n" }
  expect ProcessControl.umask.calls[0].args.mask == 0o027
}

test "a command that hangs is stopped at its deadline" {
  Exec.register(launcher.prlimit, Script { steps: [:stderr("waiting\n"), :sleep(1h)] })
  began = Clock.monotonic()
  expect Runner(["job"], 1m).run(Launch {}, "/tmp")
    == Run { ending: :timed_out, errors: "waiting\n" }
  expect 60s <= Clock.monotonic() - began < 61s
}

test "a line that the deadline cut in two is left out" {
  Exec.register(launcher.prlimit, Script {
    steps: [:sleep(59s), :stdout("spinning\nspi"), :stderr("Login: "), :sleep(1h)],
  })

  expect Runner(["job"], 1m).run(Launch {}, "/tmp")
    == Run { ending: :timed_out, output: "spinning\n", errors: "Login: " }
}

test "a long stream keeps its last whole lines, however it arrives" {
  stream = "0123456789\n".repeat(50_000) + "no memory\n"
  var tail = Tail {}
  for chunk in stream.bytes.chunks(each(1000, 65_536, 1_000_000)) { tail.add(chunk) }
  expect tail.text(was_cut_off: false) == "0123456789\n".repeat(5956) + "no memory\n"
}

test "what a command said before it hung is kept, though the line is unfinished" {
  Exec.register(launcher.prlimit, Script { steps: [:stdout("starting\nlogging in"), :sleep(1h)] })
  expect Runner(["job"], 1m).run(Launch {}, "/tmp").output == "starting\nlogging in"
}

type Short = Text where it.size <= 200

test "all that a command printed well before its end is kept" (first: Short, last: Short) {
  printed = system.decode_file_name("{first}\n{last}")
  Exec.register(launcher.prlimit, Script {
    steps: [:stdout("{first}\n{last}"), :stderr("{first}\n{last}"), :sleep(1h)],
  })

  expect Runner(["job"], 1m).run(Launch {}, "/tmp")
    == Run { ending: :timed_out, output: printed, errors: printed }
}

test "a line whose end was still in the command's buffer is left out" {
  lines = "spinning\n".repeat(455)
  Exec.register(launcher.prlimit, Script { steps: [:stdout("{lines}s"), :sleep(1h)] })
  expect Runner(["job"], 1m).run(Launch {}, "/tmp").output == lines
}
