// The settings that a process is started with, how two sets of them differ, and their mixtures.
import unix

// Each is named as prlimit names it. `label` is its row in /proc/PID/limits.
pub table Resource | label: Str {
  cpu              | "Max cpu time"
  fsize            | "Max file size"
  data             | "Max data size"
  stack            | "Max stack size"
  core             | "Max core file size"
  rss              | "Max resident set"
  nproc            | "Max processes"
  nofile           | "Max open files"
  memlock          | "Max locked memory"
  as               | "Max address space"
  locks            | "Max file locks"
  sigpending       | "Max pending signals"
  msgqueue         | "Max msgqueue size"
  nice             | "Max nice priority"
  rtprio           | "Max realtime priority"
  rttime           | "Max realtime timeout"
}

pub const unlimited: u64 = u64.max_value()  // The kernel's RLIM_INFINITY.

// The two bounds move together, since one launch's soft bound may be above the other's hard one.
pub data Limit { soft: u64, hard: u64 } where soft <= hard

pub type Umask = Int where 0 <= it <= 0o777
pub type Signal = Int where 1 <= it <= 64

// Names and values are in the form that `system.decode_file_name` gives, so any bytes survive.
pub data Launch {
  variables: Map<Text, Text> = Map(),
  limits: [Limit; 16] = [Limit { soft: unlimited, hard: unlimited }; 16],
  umask: Umask = 0o022,
  ignored: Set<Signal> = Set(),
}

// One thing in which two launches can differ.
pub type Setting = variable(Text) | limit(Resource) | umask | signal(Signal)

pub fn Launch.limit(self, resource: Resource) -> Limit { @limits[Int(resource)] }

// The names of the variables, in order.
pub fn Launch.names(self) -> List<Text> {
  claim result.size == @variables.size
  claim every name: Text { result.has(name) == @variables.has(name) }

  @variables.keys().sorted()
}

pub fn Launch.agrees_with(self, other: Launch, setting: Setting) -> Bool {
  match setting {
    :variable(name) => @variables.get(name) == other.variables.get(name)
    :limit(resource) => @limit(resource) == other.limit(resource)
    :umask => @umask == other.umask
    :signal(signal) => @ignored.has(signal) == other.ignored.has(signal)
  }
}

// Lists the variables by name, and then the limits, the umask and the signals.
pub fn differences(working: Launch, failing: Launch) -> List<Setting> {
  claim every setting: Setting {
    result.has(setting) == not working.agrees_with(failing, setting)
  }

  names = Set.of(working.variables.keys() + failing.variables.keys()).keys().sorted()
  signals = working.ignored.union(failing.ignored).keys().sorted()
  variables = names.map(name => Setting.variable(name))
  limits = Resource.all.map(resource => Setting.limit(resource))
  ignored = signals.map(signal => Setting.signal(signal))
  prove every name: Text {
    if working.variables.has(name) or failing.variables.has(name) { names.has(name) }
  }

  prove every signal in signals { ignored.has(:signal(signal)) }
  settings = variables + limits + [Setting.umask] + ignored
  prove every setting: Setting {
    working.agrees_with(failing, setting) or settings.has(setting)
  }

  settings.filter(setting => not working.agrees_with(failing, setting))
}

// Returns `base`, with the settings in `taken` as `other` has them.
pub fn mix(base: Launch, other: Launch, taken: [Setting]) -> Launch {
  claim every setting: Setting {
    result.agrees_with(if taken.has(setting) { other } else { base }, setting)
  }

  var mixed = copy base
  for setting in taken { mixed.take_setting(other, setting) }
  mixed
}

pub fn Launch.take_setting(edit self, other: Launch, setting: Setting) {
  match setting {
    :variable(name) => if other.variables.get(name) is some(value) {
      @variables[name] = value
    } else {
      _ = @variables.swap_remove(name)
    }
    :limit(resource) => @limits[Int(resource)] = other.limit(resource)
    :umask => @umask = other.umask
    :signal(signal) => if other.ignored.has(signal) {
      @ignored.add(signal)
    } else {
      _ = @ignored.swap_remove(signal)
    }
  }
}

// Points PWD at `folder`, if the launch has a PWD. Programs such as make believe it, and would
// otherwise work on the folder that the capture was made in.
pub fn Launch.in_folder(take self, folder: Str) -> Launch {
  claim every setting: Setting {
    setting == :variable("PWD") or result.agrees_with(old self, setting)
  }

  claim result.variables.has("PWD") == (old self).variables.has("PWD")
  claim if result.variables.get("PWD") is some(value) { value == folder }

  if @variables.has("PWD") { @variables["PWD"] = folder }
  self
}

// What the user calls it, as in LANG, nofile, umask or SIGPIPE.
pub fn Setting.name(self) -> Text {
  match self {
    :variable(name) => name
    :limit(resource) => resource.name
    :umask => "umask"
    :signal(number) => signal_name(number)
  }
}

pub fn signal_name(number: Int) -> Text {
  kind = unix.SignalKind.of_number(number) else return "SIG{number}"
  "SIG{kind.name.upper_ascii()}"
}

// SOFT:HARD, as prlimit reads it.
pub fn Limit.text(self) -> Text { "{bound_text(@soft)}:{bound_text(@hard)}" }

pub fn bound_text(bound: u64) -> Text {
  if bound == unlimited { "unlimited" } else { "{bound}" }
}
