import codec
import random

// Says whether `later` reads like the first repeat. A ; ends a repeat, and a | ends a line.
fn reads_alike(repeats: Str, later: Str) -> Bool {
  runs = repeats.split(';').map(run => Set.of(run.split('|').map(line => "{line}")))
  variation = Variation(runs)
  steady = later.split('|').map(line => variation.steady_part(line))
  Set.of(steady) == Set.of(runs[0].map(line => variation.steady_part(line)))
}

test reads_alike {
  "pid71errno24;pid83errno24", "pid102errno24"                     => true
  "pid71errno24;pid83errno24", "pid102errno13"                     => false
  "/tmp/job_71_errno24;/tmp/job_83_errno24", "/tmp/job_95_errno13" => false
  "/tmp/tmp.Ab3_denied;/tmp/tmp.x7Q_denied", "/tmp/tmp.abc_denied" => true
  "/tmp/tmp.Ab3_denied;/tmp/tmp.x7Q_denied", "/tmp/tmp.abc_failed" => false
  "id=3fa9;id=77ab", "id=face"                                     => true
  "part.VbTadw;part.xAkrye;part.eaZeis", "part.qwerty"             => true
  "NoSuchKey;NotPermit", "NotPermit"                               => false
  "job 4982;job 5011", "job died"                                  => false
  "load 0.95;load 0.97", "load 1.02"                               => true
  "used 900KB;used 950KB", "used 1.2MB"                            => true
  "a 1 b 2|a 2 b 1;a 1 b 1|a 2 b 2", "a 1 b 1|a 2 b 2"             => true
  "job-E1205-x /job-3fa9c1;job-E1205-y /job-77abd2", "job-E1213-x /job-77abd2" => false
}

test "the slow groups of a UUID are left out with the rest" {
  repeats = "01934f2a-7c11-7abc-8def-3fa9c1d277ab;01934f2a-7d52-7c01-9a2b-77abd23fa9c1"
  expect reads_alike(repeats, "01934f2b-0a03-7fed-bcba-abcdefabcdef")
}

test "where nothing varies, a line is kept as it is" (line: Text) {
  expect Variation([Set.of([copy line]), Set.of([copy line])]).steady_part(line) == line
}

test "many long names in each run, with symbols in all sorts of places, are left out" (seed: u64) {
  var rng = random.new(seed)
  runs = List.filled_by(6, _ => List.filled_by(40, _ => "nonce {codec.base64(rng.bytes(90))} used"))
  variation = Variation(runs[..5].map(lines => Set.of(lines)))
  expect runs[5].all(line => variation.steady_part(line) == "nonce # used")
}
