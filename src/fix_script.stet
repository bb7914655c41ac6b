// Writes fix's script, which changes the launch that it's started in and then becomes the command.
import shlex
import ./launch { Launch, Resource, Signal, Umask, bound_text }
import ./launcher
import ./launches { Change, Launches }
import ./script { Holder, Script, Word, is_safe_assignment, is_safe_copy }
import ./secrets { Secrets }

// With -p, bash takes no options, functions or file to run from the job's variables.
pub const header = "#!/bin/bash -p\n{script.signature}"

pub data Wrapper { launches: Launches, changes: List<Change> }

// Each is a function of the script's.
type Action = give | drop | put_in_front

// What the script does for one change. It's written from these alone.
type Step =
  | variable(Action, word: Text?)  // none if the word holds a secret
  | folder                         // PWD is to name the folder that the script is started in
  | limit(Resource, soft: u64, hard: u64?)
  | umask(Umask)
  | signal(Signal, is_ignored: Bool)

// A step, and the word that had to be left out of it for the second file.
data Planned { step: Step, left_out: Text? = none }

pub fn Wrapper.script(self, secrets: Secrets) -> Script {
  claim result.text == text_of(steps_of(@plan(secrets)))

  plan = @plan(secrets)
  var left_out = ""
  for at, planned in plan {
    if planned.left_out is some(word) { left_out.add(Holder.word.line(word, at)) }
  }

  advice = "To apply it, start the command through the script"
  Script { text: text_of(steps_of(plan)), secrets: left_out, advice }
}

fn steps_of(plan: [Planned]) -> List<Step> {
  claim result.size == plan.size and every at, step in result { step == plan[at].step }

  plan.map(planned => planned.step)
}

// Says whether this step makes `change` and no other, and shows no secret.
spec fn Step.makes(self, change: Change, launches: Launches, secrets: Secrets) -> Bool {
  working = launches.working
  match change {
    :whole(:variable(name)) => {
      value = working.variables.get(name)
        else return self is :variable(:drop, word) and is_safe_copy(word, name, secrets)
      if name == "PWD" { return self == :folder }
      self is :variable(:give, word) and is_safe_assignment(word, name, value, secrets)
    }
    :in_front(name, chosen) => {
      if not (launches.front(name, chosen) returns _) { return false }
      front = launches.front(name, chosen)
      self is :variable(:put_in_front, word) and is_safe_assignment(word, name, front, secrets)
    }
    :whole(:limit(resource)) =>
      self == :limit(resource, working.limit(resource).soft, working.limit(resource).hard)
    :soft_bound(resource) => {
      soft = min(working.limit(resource).soft, launches.failing.limit(resource).hard)
      self == :limit(resource, soft, none)
    }
    :whole(:umask) => self == :umask(working.umask)
    :whole(:signal(signal)) => self == :signal(signal, working.ignored.has(signal))
  }
}

fn Wrapper.plan(self, secrets: Secrets) -> List<Planned> {
  // There's a step for each change, and no other.
  claim result.size == @changes.size
    and every at, planned in result { planned.step.makes(@changes[at], @launches, secrets) }

  @changes.map(change => @plan_change(change, secrets))
}

fn Wrapper.plan_change(self, change: Change, secrets: Secrets) -> Planned {
  claim result.step.makes(change, @launches, secrets)

  working = @launches.working
  step: Step = match change {
    :whole(:variable(name)) => {
      value = working.variables.get(name) else return plan_variable(:drop, Word(name, secrets))
      if name != "PWD" {
        return plan_variable(:give, script.assignment(name, value, secrets))
      }

      :folder
    }
    :in_front(name, chosen) => {
      front = @launches.front(name, chosen)
      return plan_variable(:put_in_front, script.assignment(name, front, secrets))
    }
    :whole(:limit(resource)) =>
      :limit(resource, working.limit(resource).soft, working.limit(resource).hard)
    :soft_bound(resource) => :limit(resource, @launches.capped_soft_bound(resource), none)
    :whole(:umask) => :umask(working.umask)
    :whole(:signal(signal)) => :signal(signal, working.ignored.has(signal))
  }

  Planned { step }
}

fn plan_variable(action: Action, word: Word) -> Planned {
  left_out: Text? = if word.is_secret { word.text } else { none }
  Planned { step: :variable(action, word.shown()), left_out }
}

fn text_of(steps: [Step]) -> Text {
  has_secrets = steps.any(step => step is :variable(_, none))
  var lines = ""
  for at, step in steps { lines.add("{step.line(at)}\n") }
  header
    + opening
    + (if has_secrets { load_secrets } else { "" })
    + "\n# The changes.\n{lines}"
    + closing()
}

fn Step.line(self, at: Size) -> Text {
  match self {
    :variable(action, some(word)) => "{action.name} {shlex.quote(word)}"
    :variable(action, none) =>
      "{action.name} \"$\{{Holder.word.shell_name(at)}:?is missing from the file of secrets}\""
    :folder => `give "PWD=$PWD"`
    // prlimit leaves a bound alone if it isn't given.
    :limit(resource, soft, hard) =>
      "limits+=(--{resource.name}={bound_text(soft)}:{hard.map(bound_text) else ""})"
    :umask(umask) => "umask {umask.to_radix(8, 4)}"
    :signal(signal, is_ignored) => {
      option = if is_ignored { "--ignore-signal" } else { "--default-signal" }
      "signals+=({option}={signal})  # {launch.signal_name(signal)}"
    }
  }
}

const opening = """
  #
  # Put this in front of a command. It makes the changes below to the launch that it's started in,
  # and then becomes that command. Every other setting passes through.
  set -eu
  LC_ALL=C
  PATH=/usr/bin:/bin
  unset FUNCNEST
  stop() \{ printf '%s: %s\\n' "$0" "$1" >&2; exit 2; }
  [ $# -gt 0 ] || stop "there's no command to run"

  # bash alters some of the variables that it's started with, so they're read from the kernel.
  mapfile -d '' launch < /proc/self/environ || stop "can't read the job's variables"

  # There, glibc may have cut GLIBC_TUNABLES at its colons, and it's bash that has it whole. If the
  # job has two, bash has only the last, so the pieces of the first are known by their look.
  tunables=GLIBC_TUNABLES=$\{GLIBC_TUNABLES-}:
  for at in "$\{!launch[@]}"; do
    [[ $\{launch[at]} == GLIBC_TUNABLES=* ]] || continue
    for ((next = at + 1; next < $\{#launch[@]}; next++)); do
      joined=$\{launch[at]}:$\{launch[next]}
      [[ $tunables == "$joined:"* ]] ||
        [[ $tunables != "$\{launch[at]}:"* && $\{launch[next]} == glibc.* ]] || break
      launch[at]=$joined launch[next]=
    done
  done

  for entry in "$\{launch[@]}"; do
    if [[ $entry =~ ^([A-Za-z_][A-Za-z0-9_]*)= ]]; then export -n "$\{BASH_REMATCH[1]}"; fi
  done

  # Any user can read a process's arguments, so each variable travels in a carrier, which env's -S
  # unpacks. The first that's said of a name is final.
  declare -A is_settled=()
  carriers=() limits=() signals=()
  drop() \{ is_settled[$1=]=yes; }
  give() \{
    local name=$\{1%%=*}
    [[ -z $\{is_settled[$name=]-} ]] || return 0
    is_settled[$name=]=yes
    export "v$\{#carriers[@]}=$1"
    carriers+=("\\$\{v$\{#carriers[@]}}")
  }
  put_in_front() \{
    local entry own=
    for entry in "$\{launch[@]}"; do
      if [[ $entry == "$\{1%%=*}="* ]]; then own=$\{entry#*=}; break; fi
    done
    give "$1$\{own:+:$own}"
  }

  """

const load_secrets = """

  secrets=$0.secrets
  [[ -e $secrets ]] || secrets=$(readlink -f -- "$0").secrets
  [[ $secrets == /* ]] || secrets=./$secrets
  unset "$\{!{Holder.word.prefix()}@}"
  . "$secrets" || stop "can't read $secrets"

  """

fn closing() -> Text {
  """

    for entry in "$\{launch[@]}"; do
      case $entry in
        PWD=*) give "PWD=$PWD" ;;
        [!=]*=*) give "$entry" ;;
      esac
    done

    # env would take a program whose name has an = for a variable, and a lone - for an option.
    case $1 in *=* | -) set -- /usr/bin/nice -n 0 -- "$@" ;; esac
    set -- {launcher.env} --ignore-environment "$\{signals[@]}" -S "-- $\{carriers[*]}" "$@"
    [[ $\{#limits[@]} == 0 ]] || set -- {launcher.prlimit} "$\{limits[@]}" -- "$@"
    exec "$@"

    """
}
