// The recorder, which makes captures from /proc. They hold secrets, so only their owner may read
// them. It has to stay a program of its own that starts no children, because the runtime of one
// that does forgets whether SIGCHLD was ignored.
import cli
import error
import exec
import file_details
import io
import unix { Machine, Process }
import /src/capture

type Pid = Int where it >= 1

// Captures the variables, limits, umask and ignored signals that it's started with.
data Options {
  file: cli.File,
  pid: Pid?,  // capture this process of yours instead
}

Options is cli.Cli { file as "FILE", pid as "--pid PID" }

fn main() -> u8 {
  options = cli.read<Options>("record") catch e { return cli.report(e) }
  record(options) catch e { return io.report(2, "record: {e}") }
  0
}

fn record(options: Options) {
  match options.pid {
    some(pid) => record_process(pid, options.file.path())
    none => record_self(options.file.path())
  }
}

// Records a process of this user's. Anyone else's is refused even for root, since a trial would
// then run with root's rights under variables, such as LD_PRELOAD, that the other user chose.
fn record_process(pid: Pid, file: Path) {
  started = start_time(pid)
  contents = read_process(pid)

  // Had the ID passed to a new process between two reads, the capture would mix the two.
  if start_time(pid) != started { fail error.other("process {pid} has ended") }
  save(file, contents)
}

fn save(file: Path, contents: [u8]) {
  // Secrets mustn't land in a job's log by way of /dev/stdout.
  if io.stat_no_follow(file) is some(stat) and stat.kind is not :file {
    fail io.error(file, :not_file)
  }

  io.save_private(file, contents)
  file_details.chmod(file, 0o600)  // The umask that's being recorded may have taken these away.
}

fn start_time(pid: Pid) -> Int? {
  match Machine.process(pid) {
    :ok(process) => process.start_time
    :failed(:missing) => fail error.other("process {pid} isn't running")
    :failed(reason) => fail io.error("/proc/{pid}", reason)
  }
}

fn read_process(pid: Pid) -> List<u8> {
  status = io.read("/proc/{pid}/status")
  if not is_owned_by(status.utf8_lossy(), Process.user()) {
    fail error.other("process {pid} belongs to another user")
  }

  environ = io.read("/proc/{pid}/environ")
  if not is_intact(environ) {
    fail error.other("process {pid} has overwritten its variables, so run `record` inside it")
  }

  contents = concat([environ, status, io.read("/proc/{pid}/limits")])
  _ = capture.parse(contents) catch e { fail error.other("process {pid}: {e}") }
  contents
}

fn is_owned_by(status: Str, user: Int) -> Bool {
  ids = capture.row(status, "Uid:") else return false
  ids.words().all(id => id.to_int() == user)
}

// A daemon that sets its title in ps writes it over the variables that it started with.
fn is_intact(environ: [u8]) -> Bool {
  if environ.is_empty() { return true }
  entries = environ.strip_suffix("\0") else return false
  capture.entries(entries).all(entry => entry.has('='))
}

// Records what this program was started with. It only returns by failing.
//
// The runtime has by now raised the open-file limit and stopped ignoring SIGCHLD, and it only
// undoes that for a program that takes this one's place. So cat reads the status and the limits.
// The runtime also clears an ignored SIGXFSZ on the way there, which env puts back.
fn record_self(file: Path) {
  signals = capture.of_this_process().ignored.keys().map(signal => "{signal}").join(",")
  save(file, io.read("/proc/self/environ"))
  reader = exec.any_program("/usr/bin/env", [
    "--ignore-signal={signals}",
    "/bin/cat",
    "/proc/self/status",
    "/proc/self/limits",
  ])

  options = exec.Start { output: :file(file, :append), settings: [exec.unset("*")] }
  fail error.other("can't run /usr/bin/env: {exec.replace(reader, options)}")
}
