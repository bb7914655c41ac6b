// These run the real main on a simulated machine. The scripts in test/ start real processes.
import server/scenarios { CommandResult, run_command }

const rows: Str = embed "../test/samples/status-and-limits.txt"

fn with_captures(scene: fn()) {
  job_rows = rows.replace(" 64 ", " 16 ").replace("0027", "0077").replace("1001", "0001")
  shell = "API_TOKEN=hunter22\0PIN=2468\0HOME=/home/ann\0{rows}"
  job = "API_TOKEN=swordfish\0PS1=\u{1b}[2J\n>\0HOME=/home/ann\0{job_rows}"
  files: [(Str, [u8])] = [("shell", shell), ("job", job), ("notes", "not a capture\n")]
  scenarios.run(main, autostart: false, files: files, scene)
}

test "diff lists each difference, with secrets hidden" with scenarios {
  expected = """
    The launches have 6 differences.

      variable API_TOKEN
        working:  '<secret>'
        failing:  '<secret>'

      variable PIN
        working:  '<secret>'
        failing:  (unset)

      variable PS1
        working:  (unset)
        failing:  '\\x1b[2J\\x0a>'

      limit nofile (max open files)
        working:  soft 64, hard 20000
        failing:  soft 16, hard 20000

      umask
        working:  0027
        failing:  0077

      signal SIGPIPE
        working:  ignored
        failing:  not ignored

    """

  with_captures(() => {
    expect run_command("diff shell job --secret PIN") == CommandResult { stdout: expected }
  })
}

test "diff lists every kind of setting in order, and hides a named secret in another value"
    with scenarios {
  usual = rows.replace("20000", "1024")
  shell =
    "PIN=2468\0" + usual.replace(" 64 ", " 1024 ").replace("0027", "0022").replace("1001", "1000")
  job = "FLAGS=--pin=2468\0"
    + usual
      .replace("cpu time              unlimited            unlimited", "cpu time  600  900")
      .replace("0027", "0077")
      .replace("1001", "0001")

  expected = """
    The launches have 7 differences.

      variable FLAGS
        working:  (unset)
        failing:  '--pin=<secret>'

      variable PIN
        working:  '<secret>'
        failing:  (unset)

      limit cpu (max cpu time)
        working:  soft unlimited, hard unlimited
        failing:  soft 600, hard 900

      limit nofile (max open files)
        working:  soft 1024, hard 1024
        failing:  soft 64, hard 1024

      umask
        working:  0022
        failing:  0077

      signal SIGHUP
        working:  not ignored
        failing:  ignored

      signal SIGPIPE
        working:  ignored
        failing:  not ignored

    """

  files: [(Str, [u8])] = [("shell", shell), ("job", job)]
  scenarios.run(main, autostart: false, files: files, () => {
    expect run_command("diff shell job --secret PIN") == CommandResult { stdout: expected }
  })
}

test "a file that's missing or isn't a capture is named" with scenarios {
  with_captures(() => {
    expect run_command("diff shell x")
      == CommandResult { exit_code: 2, stderr: "why-it-fails: \"x\": no such file or folder\n" }
    expect run_command("diff notes job") == CommandResult {
      exit_code: 2,
      stderr: "why-it-fails: \"notes\": it isn't a whole capture: Umask is missing or damaged\n",
    }
  })
}

test "narrow runs nothing if it has nothing to try, or is asked for the impossible" with scenarios {
  with_captures(() => {
    expect run_command("narrow job job --sample . -- make")
      == CommandResult { exit_code: 1, stdout: "The launches have no differences to try.\n" }
    expect run_command("narrow shell job --sample . --hold HOME -- make") == CommandResult {
      exit_code: 2,
      stderr: "why-it-fails: --hold: the launches have no difference named HOME\n",
    }

    for (option, complaint) in [("--repeats 1", "--repeats"), ("--deadline 0s", "above zero")] {
      result = run_command("narrow shell job --sample . {option} -- make")
      expect result.exit_code == 2 and result.stderr.contains(complaint)
    }
  })
}

test "fix runs nothing if it has nothing to try, or is given a wrong option" with scenarios {
  with_captures(() => {
    expect run_command("fix job job --sample . -- make")
      == CommandResult { exit_code: 1, stdout: "The launches have no differences to try.\n" }

    for option in [
      "--match x", "--hold PIN", "--repeats 1", "--deadline 0s", "--secret pin", "--secret-text Zq",
    ] {
      result = run_command("fix shell job --sample . {option} -- make")
      expect result.exit_code == 2 and result.stderr.contains(option.cut(' ').0)
    }
  })
}

fn diff_between(working: [Text], failing: [Text], options: Str = "") -> CommandResult {
  shell = working.map(variable => "{variable}\0").join("") + rows
  job = failing.map(variable => "{variable}\0").join("") + rows
  files: [(Str, [u8])] = [("shell", shell), ("job", job)]
  var result = CommandResult {}
  scenarios.run(main, autostart: false, files: files, () => {
    result = run_command("diff shell job {options}")
  })

  result
}

// Returns what diff says of a launch that has these variables, against one that has none.
fn diff_of(variables: [Text], options: Str = "") -> CommandResult {
  diff_between([], variables, options)
}

fn failing_values(result: CommandResult) -> List<Text> {
  result.stdout.lines().filter_map(line => "{try line.strip_prefix("    failing:  ")}")
}

test "a GLIBC_TUNABLES that glibc has cut at its colons is no difference" with scenarios {
  tunables: List<Text> = [
    "GLIBC_TUNABLES=glibc.malloc.arena_max=2", "glibc.malloc.tcache_count=0",
    "glibc.malloc.check=3",
  ]
  expected = """
    The launches have 1 difference.

      variable TZ
        working:  UTC0
        failing:  EST5

    """

  expect diff_between([tunables.join(":"), "TZ=UTC0"], tunables + ["TZ=EST5"])
    == CommandResult { stdout: expected }
}

test "diff hides a secret in JSON, a header, a URL's user name or an option" with scenarios {
  result = diff_of([
    `DB={"user":"ann","password":"hunter22"}`,
    `FETCH=-H "Authorization: Bearer [REDACTED]" -s`,
    "HEADER=X-Api-Key: k-7781-zz",
    "KUBE=--from-literal=password=swordfish",
    "OPTS=--password=ab,cd;ef&gh?ij --fast",
    "REPO=https://ghp_w4x5y6z7@git.example/x.git",
  ])

  expect failing_values(result) == [
    `'{"user":"ann","password":"<secret>"}'`,
    `'-H "Authorization: Bearer <secret>" -s'`,
    "'X-Api-Key: <secret>'",
    "'--from-literal=password=<secret>'",
    "'--password=<secret> --fast'",
    "'https://<secret>@git.example/x.git'",
  ]
}

test "diff hides a secret wherever its form stands, and leaves its marks" with scenarios {
  result = diff_of([
    "CONN=conn=password=swordfish",
    `DATA=-d "key=hunter22&page=2"`,
    "LIBS=/opt/a:pwd=letmein9",
    "ORACLE=(USER=ann)(PASSWORD=opensesame)",
    "OTHER=--user ann --password  tr0ub4dor --fast",
    `PLAIN=-d "author=anne" conn=keymap=dvorak`,
    `RUN1=run token="Z,;&7Z" now`,
    "RUN2=run my.pass='Y77Y' now",
    "URL=https://h/#key=k-7781-zz",
  ])

  expect failing_values(result) == [
    "'conn=password=<secret>'",
    `'-d "key=<secret>&page=2"'`,
    "'/opt/a:pwd=<secret>'",
    "'(USER=ann)(PASSWORD=<secret>'",
    "'--user ann --password  <secret> --fast'",
    `'-d "author=anne" conn=keymap=dvorak'`,
    `'run token="<secret>" now'`,
    `'run my.pass='\''<secret>'\'' now'`,
    "'https://h/#key=<secret>'",
  ]
}

test "diff shows what only looks like one of those" with scenarios {
  result = diff_of([
    `DB={"author":"anne","keymap":"dvorak"}`,
    "HEADER=Accept: text/plain",
    "NPM=https://registry.example/@scope/pkg",
    "REPO=ssh://deploy@git.example/x.git",
    "URL=https://db.example/q?token=[REDACTED]&page=2",
  ])

  expect failing_values(result) == [
    `'{"author":"anne","keymap":"dvorak"}'`,
    "'Accept: text/plain'",
    "https://registry.example/@scope/pkg",
    "ssh://deploy@git.example/x.git",
    "'https://db.example/q?token=<secret>&page=2'",
  ]
}

test "each text of --secret-text is hidden, trimmed and a line at a time" with scenarios {
  result = diff_of(
    ["A=-u ann:hunter22", "B=-x9-y", "C=second"],
    "--secret-text ' hunter22 ' --secret-text -x9- --secret-text='first\nsecond'",
  )

  expect failing_values(result) == ["'-u ann:<secret>'", "'<secret>y'", "'<secret>'"]
}

test "a --secret-text that's too short to look for is refused, and isn't shown" with scenarios {
  option = "--secret-text hunter22 --secret-text " + each("Zq7", "'  Zq7 '", "-Zq", "''")
  command = each("diff shell job {option}", "narrow shell job --sample . {option} -- make")
  with_captures(() => {
    result = run_command(command)
    expect result.exit_code == 2 and result.stdout == ""
    expect result.stderr.contains("--secret-text") and not result.stderr.contains("Zq")
  })
}

test "a --secret that neither capture has is refused" with scenarios {
  option = "--secret PIN --secret " + each("LICENSE", "pin")
  command = each("diff shell job {option}", "narrow shell job --sample . {option} -- make")
  with_captures(() => {
    name = option.cut_last(' ').1 else ""
    expect run_command(command) == CommandResult {
      exit_code: 2,
      stderr: "why-it-fails: --secret: neither capture has a variable named {name}\n",
    }
  })
}

test "--secret may name a variable that only the failing launch has" with scenarios {
  expect failing_values(diff_of(["LICENCE=ZZ-9911-XX"], "--secret LICENCE")) == ["'<secret>'"]
}

test "diff says what a list lacks and adds, and that its order differs" with scenarios {
  result = diff_between(["PATH=/opt/tools:/usr/bin:/bin"], ["PATH=/bin:/usr/bin:/sched/bin"])

  expected = """
    The launches have 1 difference.

      variable PATH
        working:  /opt/tools:/usr/bin:/bin
        failing:  /bin:/usr/bin:/sched/bin
        lacks:    /opt/tools
        adds:     /sched/bin
        order:    differs

    """

  expect result == CommandResult { stdout: expected }
}

test "a list's entries are listed once each, in their own value's order" with scenarios {
  result = diff_between(
    ["CLASSPATH=/lib/z.jar:/lib/a.jar:/lib/m.jar:/lib/z.jar:/lib/b.jar:/lib/c.jar"],
    ["CLASSPATH=/lib/y.jar:/lib/a.jar:/lib/d.jar:/lib/c.jar:/lib/y.jar"],
  )

  expected = """
    The launches have 1 difference.

      variable CLASSPATH
        working:  /lib/z.jar:/lib/a.jar:/lib/m.jar:/lib/z.jar:/lib/b.jar:/lib/c.jar
        failing:  /lib/y.jar:/lib/a.jar:/lib/d.jar:/lib/c.jar:/lib/y.jar
        lacks:    /lib/z.jar
        lacks:    /lib/m.jar
        lacks:    /lib/b.jar
        adds:     /lib/y.jar
        adds:     /lib/d.jar

    """

  expect result == CommandResult { stdout: expected }
}

test "the order of a list goes by where each entry first appears" with scenarios {
  result =
    diff_between(["LIBPATH=/a:/b:/a", "MANPATH=/a:/b:/a"], ["LIBPATH=/a:/b:/b", "MANPATH=/b:/a:/b"])

  expected = """
    The launches have 2 differences.

      variable LIBPATH
        working:  /a:/b:/a
        failing:  /a:/b:/b

      variable MANPATH
        working:  /a:/b:/a
        failing:  /b:/a:/b
        order:    differs

    """

  expect result == CommandResult { stdout: expected }
}

test "entries are compared exactly and quoted as values, and an empty one counts" with scenarios {
  result = diff_between(
    ["LIBPATH=/opt/my libs:/opt/a:/opt/ab", "MANPATH=/usr/man:", "PYTHONPATH=:/app"],
    ["LIBPATH=/opt/a/:/opt/ab", "MANPATH=/usr/man", "PYTHONPATH=/app::"],
  )

  expected = """
    The launches have 3 differences.

      variable LIBPATH
        working:  '/opt/my libs:/opt/a:/opt/ab'
        failing:  /opt/a/:/opt/ab
        lacks:    '/opt/my libs'
        lacks:    /opt/a
        adds:     /opt/a/

      variable MANPATH
        working:  /usr/man:
        failing:  /usr/man
        lacks:    ''

      variable PYTHONPATH
        working:  :/app
        failing:  /app::
        order:    differs

    """

  expect result == CommandResult { stdout: expected }
}

test "entries are only listed for a name that ends in PATH, with two values that aren't empty"
    with scenarios {
  result = diff_between(
    ["CLASSPATH=/a:/b", "GOPATH=/home/ann/go", "LIBPATH=", "PATHS=/a:/b"],
    ["GOPATH=/srv/go", "LIBPATH=/a:/b", "PATHS=/b:/c"],
  )

  expected = """
    The launches have 4 differences.

      variable CLASSPATH
        working:  /a:/b
        failing:  (unset)

      variable GOPATH
        working:  /home/ann/go
        failing:  /srv/go
        lacks:    /home/ann/go
        adds:     /srv/go

      variable LIBPATH
        working:  ''
        failing:  /a:/b

      variable PATHS
        working:  /a:/b
        failing:  /b:/c

    """

  expect result == CommandResult { stdout: expected }
}

test "a list's entries give away no part of a secret, and the others are still listed"
    with scenarios {
  result = diff_between(
    ["CLASSPATH=/a.jar:https://ann:pw1@repo/b.jar:/c.jar", "LIBPATH=/l:/ann:hunter22/lib"],
    ["CLASSPATH=/a.jar:https://ann:pw2@repo/b.jar", "LIBPATH=/l:/job"],
    "--secret-text ann:hunter22",
  )

  expected = """
    The launches have 2 differences.

      variable CLASSPATH
        working:  '/a.jar:https://ann:<secret>@repo/b.jar:/c.jar'
        failing:  '/a.jar:https://ann:<secret>@repo/b.jar'
        lacks:    '<secret>@repo/b.jar'
        lacks:    /c.jar
        adds:     '<secret>@repo/b.jar'

      variable LIBPATH
        working:  '/l:/<secret>/lib'
        failing:  /l:/job
        lacks:    '/<secret>'
        lacks:    '<secret>/lib'
        adds:     /job

    """

  expect result == CommandResult { stdout: expected }
}

test "nothing is said of the entries of a secret variable" with scenarios {
  result = diff_between(
    ["KEY_PATH=/a:/b:", "LIBPATH=/c:/d"],
    ["KEY_PATH=/b:/a:/e", "LIBPATH=/d:/f"],
    "--secret LIBPATH",
  )

  expected = """
    The launches have 2 differences.

      variable KEY_PATH
        working:  '<secret>'
        failing:  '<secret>'

      variable LIBPATH
        working:  '<secret>'
        failing:  '<secret>'

    """

  expect result == CommandResult { stdout: expected }
}

test "an entry stays on one line, and can't steer the terminal" with scenarios {
  expect diff_between(["PATH=/a"], ["PATH=/a:/b\n\u{1b}[2J"]).stdout
    .ends_with(`    adds:     '/b\x0a\x1b[2J'` + "\n")
}
