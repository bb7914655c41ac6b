// Writes the shell script that applies a fix. It changes the launch that it's started in, and then
// becomes the command. Any word that holds a secret goes in a second file, which the script reads.
import shlex
import ./launches as change { Change, Launches }
import ./launch { Launch, Resource, Signal, Umask, bound_text }
import ./launcher
import ./script { Script, is_safe_copy, unless_secret }
import ./secrets { Secrets }

pub data Wrapper { launches: Launches, changes: List<Change> }

// Each is a function of the script's.
type Action = give | drop | put_in_front

// What the script does for one change. It's written from these alone.
type Step =
  | variable(Action, word: Text?)  // none if the word holds a secret
  | folder                         // PWD is to name the folder that the script is started in
  | limit(Resource, soft: u64, hard: u64?)
  | umask(Umask)
  | signal(Signal, is_ignored: Bool)

pub fn Wrapper.script(self, secrets: Secrets) -> Script {
  claim result.text == text_of(@steps(secrets))

  steps = @steps(secrets)
  advice = "To apply it, start the command through the script"
  Script { text: text_of(steps), secrets: @left_out_of(steps), advice }
}

// Says whether this step makes `change` and no other, and shows no secret.
spec fn Step.makes(self, change: Change, launches: Launches, secrets: Secrets) -> Bool {
  working = launches.working
  match change {
    :whole(:variable(name)) => {
      value = working.variables.get(name)
        else return self is :variable(:drop, word) and is_safe_copy(word, name, secrets)
      if name == "PWD" { return self == :folder }
      self is :variable(:give, word)
        and is_safe_copy(word, name + "=" + value, secrets)
        and (word is none or value == "" or not secrets.names.has(name))
    }
    :in_front(name, chosen) => {
      if not (launches.front(name, chosen) returns _) { return false }
      front = launches.front(name, chosen)
      self is :variable(:put_in_front, word)
        and is_safe_copy(word, name + "=" + front, secrets)
        and (word is none or front == "" or not secrets.names.has(name))
    }
    :whole(:limit(resource)) =>
      self == :limit(resource, working.limit(resource).soft, working.limit(resource).hard)
    :soft_bound(resource) => {
      soft = min(working.limit(resource).soft, launches.failing.limit(resource).hard)
      self == :limit(resource, soft, none)
    }
    :whole(:umask) => self == :umask(working.umask)
    :whole(:signal(signal)) => self == :signal(signal, working.ignored.has(signal))
  }
}

fn Wrapper.steps(self, secrets: Secrets) -> List<Step> {
  // There's a step for each change, and no other.
  claim result.size == @changes.size
    and every at, step in result { step.makes(@changes[at], @launches, secrets) }

  @changes.map(change => @step(change, secrets))
}

fn Wrapper.step(self, change: Change, secrets: Secrets) -> Step {
  claim result.makes(change, @launches, secrets)

  working = @launches.working
  match change {
    :whole(:variable(name)) => {
      value = working.variables.get(name) else return :variable(:drop, unless_secret(name, secrets))
      if name == "PWD" { :folder } else { :variable(:give, assignment(name, value, secrets)) }
    }
    :in_front(name, chosen) =>
      :variable(:put_in_front, assignment(name, @launches.front(name, chosen), secrets))
    :whole(:limit(resource)) =>
      :limit(resource, working.limit(resource).soft, working.limit(resource).hard)
    :soft_bound(resource) => :limit(resource, @launches.capped_soft_bound(resource), none)
    :whole(:umask) => :umask(working.umask)
    :whole(:signal(signal)) => :signal(signal, working.ignored.has(signal))
  }
}

fn assignment(name: Str, value: Str, secrets: Secrets) -> Text? {
  if not secrets.mask_variable(name, value).is_whole() { return none }
  unless_secret("{name}={value}", secrets)
}

// Returns the contents of the second file, which puts what was left out in shell variables.
fn Wrapper.left_out_of(self, steps: [Step]) -> Text {
  var text = ""
  for at, change in @changes {
    if steps[at] is not :variable(_, none) { continue }
    name = change.setting().name()
    word = if change is :in_front(_, chosen) {
      "{name}={@launches.front(name, chosen)}"
    } else if @launches.working.variables.get(name) is some(value) {
      "{name}={value}"
    } else {
      name
    }

    text.add("secret_word_{at}={shlex.quote(word)}\n")
  }

  text
}

fn text_of(steps: [Step]) -> Text {
  has_secrets = steps.any(step => step is :variable(_, none))
  var lines = ""
  for at, step in steps { lines.add("{step.line(at)}\n") }
  script.wrapper_header
    + opening
    + (if has_secrets { load_secrets } else { "" })
    + "\n# The changes.\n{lines}"
    + closing()
}

fn Step.line(self, at: Size) -> Text {
  match self {
    :variable(action, some(word)) => "{action.name} {shlex.quote(word)}"
    :variable(action, none) =>
      "{action.name} \"$\{secret_word_{at}:?is missing from the file of secrets}\""
    :folder => `give "PWD=$PWD"`
    // prlimit leaves a bound alone if it isn't given.
    :limit(resource, soft, hard) =>
      "limits+=(--{resource.name}={bound_text(soft)}:{hard.map(bound_text) else ""})"
    :umask(umask) => "umask {umask.to_radix(8, 4)}"
    :signal(signal, is_ignored) => {
      option = if is_ignored { "--ignore-signal" } else { "--default-signal" }
      "signals+=({option}={signal})  # {launch.signal_name(signal)}"
    }
  }
}

const opening = """
  #
  # Put this in front of a command. It makes the changes below to the launch that it's started in,
  # and then becomes that command. Every other setting passes through.
  set -eu
  LC_ALL=C
  PATH=/usr/bin:/bin
  unset FUNCNEST
  stop() \{ printf '%s: %s\\n' "$0" "$1" >&2; exit 2; }
  [ $# -gt 0 ] || stop "there's no command to run"

  # bash alters some of the variables that it's started with, so they're read from the kernel.
  mapfile -d '' launch < /proc/self/environ || stop "can't read the job's variables"

  # There, glibc may have cut GLIBC_TUNABLES at its colons, and it's bash that has it whole. If the
  # job has two, bash has only the last, so the pieces of the first are known by their look.
  tunables=GLIBC_TUNABLES=$\{GLIBC_TUNABLES-}:
  for at in "$\{!launch[@]}"; do
    [[ $\{launch[at]} == GLIBC_TUNABLES=* ]] || continue
    for ((next = at + 1; next < $\{#launch[@]}; next++)); do
      joined=$\{launch[at]}:$\{launch[next]}
      [[ $tunables == "$joined:"* ]] ||
        [[ $tunables != "$\{launch[at]}:"* && $\{launch[next]} == glibc.* ]] || break
      launch[at]=$joined launch[next]=
    done
  done

  for entry in "$\{launch[@]}"; do
    if [[ $entry =~ ^([A-Za-z_][A-Za-z0-9_]*)= ]]; then export -n "$\{BASH_REMATCH[1]}"; fi
  done

  # Any user can read a process's arguments, so each variable travels in a carrier, which env's -S
  # unpacks. The first that's said of a name is final.
  declare -A is_settled=()
  carriers=() limits=() signals=()
  drop() \{ is_settled[$1=]=yes; }
  give() \{
    local name=$\{1%%=*}
    [[ -z $\{is_settled[$name=]-} ]] || return 0
    is_settled[$name=]=yes
    export "v$\{#carriers[@]}=$1"
    carriers+=("\\$\{v$\{#carriers[@]}}")
  }
  put_in_front() \{
    local entry own=
    for entry in "$\{launch[@]}"; do
      if [[ $entry == "$\{1%%=*}="* ]]; then own=$\{entry#*=}; break; fi
    done
    give "$1$\{own:+:$own}"
  }

  """

const load_secrets = """

  secrets=$0.secrets
  [[ -e $secrets ]] || secrets=$(readlink -f -- "$0").secrets
  [[ $secrets == /* ]] || secrets=./$secrets
  unset "$\{!secret_word_@}"
  . "$secrets" || stop "can't read $secrets"

  """

fn closing() -> Text {
  """

    for entry in "$\{launch[@]}"; do
      case $entry in
        PWD=*) give "PWD=$PWD" ;;
        [!=]*=*) give "$entry" ;;
      esac
    done

    # env would take a program whose name has an = for a variable, and a lone - for an option.
    case $1 in *=* | -) set -- /usr/bin/nice -n 0 -- "$@" ;; esac
    set -- {launcher.env} --ignore-environment "$\{signals[@]}" -S "-- $\{carriers[*]}" "$@"
    [[ $\{#limits[@]} == 0 ]] || set -- {launcher.prlimit} "$\{limits[@]}" -- "$@"
    exec "$@"

    """
}
