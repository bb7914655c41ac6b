// Runs the command once, under a launch, and leaves none of its processes behind.
import children { Children }
import error
import exec { Exec }
import system
import tasks
import unix { ProcessControl }
import ./capture
import ./failure { Ending, Run }
import ./launch { Launch, Resource }
import ./launcher

// How much of the end of each stream is kept.
const kept_bytes = 64 << 10

// A program that buffers its output writes multiples of this, wherever its lines end.
const block_bytes = 4096

// How long to go on reading once the command has exited, if a straggler holds its streams open.
const last_words = 250ms

// How long a killed process gets to disappear.
const kill_patience = 10s

pub type Runner {
  command: List<Text>,
  deadline: Duration,
  sought: Text,           // a text that stays in a run's output, however much follows it
  bystanders: List<Int>,  // children that this process began with, as after `> >(tee log)`
}

pub fn Runner.new(command: [Text], deadline: Duration, sought: Str = "") -> Runner {
  claim if succeeds { result.command == command and result.deadline == deadline }

  // From now on, a process that a trial orphans becomes this one's child, wherever it has hidden.
  if Exec.adopt_orphans() is :failed(reason) {
    fail error.other("can't keep track of stragglers: {reason}")
  }

  Runner { command, deadline, sought, bystanders: adopted() }
}

// Returns the limits whose hard bound is above this session's, and can't be raised from here.
pub fn unreachable_limits(under: Launch) -> List<Resource> {
  own = capture.of_this_process()
  var unreachable = List<Resource>()
  for resource in Resource.all {
    hard = under.limit(resource).hard
    if hard <= own.limit(resource).hard { continue }

    // Only the kernel knows whether this user has the privilege.
    probe = exec.any_program(launcher.prlimit, ["--{resource.name}=:{launch.bound_text(hard)}"])
    result = exec.run(probe, exec.Start { settings: [exec.unset("*")] })
    if result.status is not :exited(0) { unreachable.push(resource) }
  }

  unreachable
}

pub fn Runner.run(self, under: Launch, folder: Path) -> Run {
  // It starts one process: prlimit, with the launcher's arguments and variables and none of this
  // session's, under the launch's umask.
  claim exec.start.calls.size <= 1
  claim if succeeds { exec.start called }
  claim before exec.start(command, options) {
    invocation = launcher.invocation(under, @command)
    identical(command, exec.any_program(launcher.prlimit, invocation.arguments))
      and options.settings == [exec.unset("*"), exec.unset("PATH")]
      and options.env.size == invocation.carriers.size
      and every at, carrier in invocation.carriers {
        options.env[at].name == carrier.name and options.env[at].value == carrier.value
      }
  }

  claim before exec.start(_, _) {
    last ProcessControl.umask(mask) returned _ and mask == under.umask
  }

  claim if succeeds {
    after exec.start(_, _) returned _ { Runner.kill_stragglers returned _ }
  }

  began = Clock.monotonic()
  var running = Children<Int>.new(max_queued_bytes: 0)
  stop = exec.StopOptions { signal: :kill, read_after: last_words, error_bytes: 0 }
  _ = running.add(0, @start(under, folder), timeout: @deadline, stop: stop)

  sought = system.raw_name_bytes(@sought)
  var output = Tail { sought }, errors = Tail { sought }, status = exec.ExitStatus.canceled
  while not running.is_empty() and not tasks.is_canceled() {
    running.wait()
    while running.next() is some(event) {
      match event {
        :output(_, bytes) => output.add(bytes, Clock.monotonic() - began)
        :error(_, bytes) => errors.add(bytes, Clock.monotonic() - began)
        :exited(_, result) => status = result.status
        :writable(_) => {}
      }
    }
  }

  lasted = Clock.monotonic() - began
  running.stop_all()
  as_cleanup(() => @kill_stragglers())
  ending = ending_of(status)
  Run {
    ending,
    output: output.text(output.was_cut_off(ending, lasted)),
    errors: errors.text(errors.was_cut_off(ending, lasted)),
    earlier: output.earlier() + errors.earlier(),
  }
}

fn Runner.start(self, under: Launch, folder: Path) -> exec.StartResult {
  invocation = launcher.invocation(under, @command)
  options = exec.Start {
    input: :discard,
    output: :pipe,
    error: :pipe,
    folder: folder.any_links(),
    // This is a new session, so the user's terminal is out of reach. It dies with this program.
    group: :tree_until_exit,
    settings: [exec.unset("*"), exec.unset("PATH")],
    env: invocation.carriers.map(each => {
      exec.Variable { name: system.any_setting(each.name), value: each.value }
    }),
  }

  // A child can only get its umask by inheriting it.
  own_umask = ProcessControl.umask(under.umask)
  started = exec.start(exec.any_program(launcher.prlimit, invocation.arguments), options)
  _ = ProcessControl.umask(own_umask)
  started
}

fn ending_of(status: exec.ExitStatus) -> Ending {
  match status {
    :exited(code) => :exited(code)
    :killed(signal) => :killed(signal)
    :timed_out => :timed_out
    :canceled => fail error.other("interrupted")
    :failed(reason) => fail error.other("can't start {launcher.prlimit}: {reason}")
    :not_runnable | :needs_terminal | :too_large => {
      fail error.other("can't run {launcher.prlimit}: {status}")
    }
  }
}

// Killing a straggler orphans its own children, so this goes on until there are none.
fn Runner.kill_stragglers(self) {
  began = Clock.monotonic()
  loop {
    stragglers = adopted().filter(pid => not @bystanders.has(pid))
    for pid in stragglers { _ = Exec.signal_adopted(pid, :kill) }

    // Until they're reaped, they count against the next trial's limit on processes.
    var has_reaped = false
    while Exec.reap() is :exited(_, _) | :killed(_, _) { has_reaped = true }
    if stragglers.is_empty() and not has_reaped { return }
    if Clock.monotonic() - began > kill_patience or tasks.sleep(1ms) is not :woke {
      fail error.other("a trial left processes that can't be killed: {stragglers}")
    }
  }
}

fn adopted() -> List<Int> {
  match Exec.adopted() {
    :ok(pids) => pids
    :failed(reason) => fail error.other("can't list stragglers: {reason}")
  }
}

// The end of a stream that may be endless.
type Tail {
  bytes: List<u8> = [],
  sought: List<u8> = [],
  has_had_sought: Bool = false,
  total_bytes: Int = 0,
  last_written: Duration = 0s,  // since the trial began
}

fn Tail.add(edit self, chunk: [u8], written: Duration = 0s) {
  @total_bytes += chunk.size
  if not chunk.is_empty() { @last_written = written }
  @bytes.extend(chunk)
  if @bytes.last_items(chunk.size + @sought.size).contains(@sought) { @has_had_sought = true }
  if @bytes.size > 4 * kept_bytes { @bytes.remove_range(0, @bytes.size - 3 * kept_bytes) }
}

// Says whether it's chance where the stream ends: the rest was lost in a buffer, or the command was
// still writing when it was stopped from outside, by the deadline, SIGKILL or SIGXCPU.
fn Tail.was_cut_off(self, ending: Ending, lasted: Duration) -> Bool {
  if ending is :exited(_) { return false }
  was_stopped = ending is :timed_out | :killed(9) | :killed(24)
  @total_bytes % block_bytes == 0 or (was_stopped and @last_written > lasted / 2)
}

// Leaves out a line whose start was lost, or whose end a kill may have cut off, unless it's the
// only one. Such a line would read differently in each run. If the sought text was lost, it comes
// first, as a line of its own.
fn Tail.text(self, was_cut_off: Bool) -> Text {
  var kept = @last_lines(kept_bytes)
  if was_cut_off and kept.find_last('\n') is some(at) { kept = kept[..at + 1] }
  if @has_had_sought and not kept.contains(@sought) {
    return system.decode_file_name(concat([@sought, "\n", kept]))
  }

  system.decode_file_name(kept)
}

// The whole lines that come just before those of `text`.
fn Tail.earlier(self) -> Text {
  both = @last_lines(2 * kept_bytes)
  before = both[..both.size - @last_lines(kept_bytes).size]
  end = before.find_last('\n') else return ""
  system.decode_file_name(before[..end + 1])
}

fn Tail.last_lines(self, max_bytes: Size) -> [u8] {
  kept = @bytes.last_items(max_bytes)
  if kept.size < @bytes.size and kept.cut('\n').1 is some(rest) and not rest.is_empty() {
    return rest
  }

  kept
}
