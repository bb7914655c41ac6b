fn same_words(a: Str, b: Str) -> Bool { Reducer([], []).reduce(a) == Reducer([], []).reduce(b) }

test same_words {
  "2027-01-06 09:15:02 no space", "2027-01-07 10:00:59 no space" => true
  "[1799226902] no space", "[1799226999] no space"               => true
  "gave up after 0.25s.", "gave up after 12s."                   => true
  "gave up after 9 ms", "gave up after 10 ms"                    => true
  "error 13", "error 24"                                         => false
  "ORA-12541", "ORA-01017"                                       => false
  "can't reach 127.0.0.1:5432", "can't reach 127.0.0.1:6379"     => false
}

test "a piece that varies between repeats is left out, and the rest of its line still counts" {
  reducer = Reducer([], ["[71] /tmp/a.QxT: error 24\n", "[83] /tmp/a.bZr: error 24\n"])
  expect reducer.reduce("[102] /tmp/a.Mmm: error 24") == ["[#] /tmp/a.#: error 24"]
  expect reducer.reduce("[102] /tmp/a.Mmm: error 13") == ["[#] /tmp/a.#: error 13"]
}

test "a counter that gets further in one repeat is left out" {
  reducer = Reducer([], ["try 1: busy\ntry 2: busy\n", "try 1: busy\ntry 2: busy\ntry 3: busy\n"])
  expect reducer.reduce("try 1: busy\ntry 4: busy") == ["try #: busy", "try #: busy"]
}

test "an ordinary word is never put down to chance" {
  reducer = Reducer([], ["disk full\n", "disk gone\n"])
  expect reducer.reduce("disk full") != reducer.reduce("disk gone")
}

test "a quoted value stands for its variable, and not for another" {
  variables = [
    DifferingVariable { name: "USER", working: "ann", failing: "batch" },
    DifferingVariable { name: "OUT", working: "/home/ann", failing: "/srv/batch" },
  ]

  reducer = Reducer(variables, [])
  expect reducer.reduce("ann: no space\nbatch: no space\n/srv/batch: no space")
    == ["$USER: no space", "$USER: no space", "$OUT: no space"]
}

test "a message reads alike with and without a variable that only one launch has" {
  variables = [
    DifferingVariable { name: "JOB", failing: "4711" },
    DifferingVariable { name: "SPOOL", failing: "/var/spool" },
    DifferingVariable { name: "TTY", working: "/dev/pts/3" },
  ]

  reducer = Reducer(variables, ["job 4711 on : no space"])
  expect reducer.reduce("job {each("4711", "")} on {each("/dev/pts/3", "")}: no space")
    == ["job on : no space"]
  expect reducer.reduce("job /var/spool on : no space") == ["job $SPOOL on : no space"]
}

test "a temporary file reads alike whether or not TMPDIR is set" {
  folder = each("/scratch/j7", "/scratch/j7/")
  name = each("tmp.XXXXXX", "job.XXXXXX")
  repeats = ["Ab3dEf", "x7QbZr"].map(drawn => "/scratch/j7/{name.replace("XXXXXX", drawn)}: full")
  reducer = Reducer([DifferingVariable { name: "TMPDIR", failing: folder }], repeats)
  expect reducer.reduce("/tmp/{name}: full") == reducer.reduce(repeats[0])
}

test "a value that turns up inside a changing ID leaves it whole" {
  variables = [
    DifferingVariable { name: "COLUMNS", working: "120", failing: "80" },
    DifferingVariable { name: "COLOR", working: "yes", failing: "no" },
  ]

  reducer = Reducer(variables, ["4982,3fa9c1,Ab3dEfGh1jKl,EIO", "5011,77abd2,x7QbZrAb3dEf,EIO"])
  expect reducer.reduce("41205,a120fc,Ab3yesGh1jKl,EIO") == ["#,#,#,EIO"]
  expect reducer.reduce("width120 yes1") == ["width$COLUMNS $COLOR1"]
}

test "each line gives one line" (
  variables: List<DifferingVariable>,
  repeats: List<Text>,
  text: Text,
) {
  set_time_limit(120s)
  expect Reducer(variables, repeats + [text]).reduce(text).size == text.lines().size
}
