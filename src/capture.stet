// A capture is a process's environ, status and limits files from /proc, one after the other. So
// where this program isn't installed, `cat` can make one.
import io
import system
import ./launch { Launch, Limit, Resource, Signal, Umask, unlimited }

pub type Malformed { pub row: Text }

pub Malformed is Shown {
  fn text(self) -> LogLine { "it isn't a whole capture: {@row} is missing or damaged" }
}

pub fn parse(capture: [u8]) -> Launch {
  // Each variable ends in a NUL, and the other two files have none.
  environ_size = (capture.find_last(0) else -1) + 1
  rows = capture[environ_size..].utf8_lossy()
  var parsed = Launch {
    variables: parse_variables(capture[..environ_size]),
    umask: parse_umask(rows) else fail Malformed { row: "Umask" },
    ignored: parse_ignored(rows) else fail Malformed { row: "SigIgn" },
  }

  for resource in Resource.all {
    limit = parse_limit(rows, resource) else fail Malformed { row: resource.label }
    parsed.limits[Int(resource)] = limit
  }

  parsed
}

// This process's limits, umask and ignored signals, as they are now.
pub fn of_this_process() -> Launch {
  parse(concat([io.read("/proc/self/status"), io.read("/proc/self/limits")]))
}

// Reads them as getenv does: the first of two with one name wins, and an entry needs a name.
fn parse_variables(environ: [u8]) -> Map<Text, Text> {
  var variables = Map<Text, Text>()
  for entry in entries(environ) {
    if entry.cut('=') is (name, some(value)) and not name.is_empty() {
      _ = variables.get_or_insert(system.decode_file_name(name), system.decode_file_name(value))
    }
  }

  variables
}

// As a program starts, glibc may write a NUL over each colon of GLIBC_TUNABLES. This puts them
// back.
pub fn entries(environ: [u8]) -> List<List<u8>> {
  var whole = List<List<u8>>()
  for entry in environ.split(0) {
    if entry.starts_with("glibc.")
        and whole.last() is some(last)
        and last.starts_with("GLIBC_TUNABLES=") {
      whole[whole.size - 1].extend(concat([":", entry]))
    } else {
      whole.push(entry)
    }
  }

  whole
}

// Returns the rest of the row that begins with `label`.
pub fn row(rows: Str, label: Str) -> Str? {
  rest = try rows.cut_text("\n{label}").1
  (cells, some(_)) = rest.cut('\n') else return none
  cells.trim()
}

fn parse_umask(rows: Str) -> Umask? { Umask.of(try (try row(rows, "Umask:")).parse_digits(8)) }

fn parse_ignored(rows: Str) -> Set<Signal>? {
  mask = try row(rows, "SigIgn:")
  if mask.size != 16 { return none }

  var ignored = Set<Signal>()
  for signal in 1..=64 {
    digit = try mask[15 - (signal - 1) / 4].to_digit(16)
    if ((digit >> ((signal - 1) % 4)) & 1) == 1 and can_be_ignored(signal) { ignored.add(signal) }
  }

  ignored
}

// The kernel keeps SIGKILL and SIGSTOP for itself, and the C library keeps 32 and 33.
fn can_be_ignored(signal: Signal) -> Bool { signal is not 9 | 19 | 32 | 33 }

fn parse_limit(rows: Str, resource: Resource) -> Limit? {
  cells = (try row(rows, resource.label)).words().list()
  soft = try parse_bound(try cells.get(0))
  hard = try parse_bound(try cells.get(1))
  if soft <= hard { Limit { soft, hard } } else { none }
}

fn parse_bound(cell: Str) -> u64? {
  if cell == "unlimited" { unlimited } else { cell.to_u64() }
}
