# Shared by the scripts here, each of which starts in an empty folder.
here=$(pwd -P)

# Runs a command, saves what it prints in the files out and err, and checks its exit code.
expect_exit() {
  expected_code=$1
  shift
  code=0
  "$@" > out 2> err || code=$?
  [ "$code" = "$expected_code" ] || fail "$*: expected $expected_code, got $code: $(cat out err)"
}

expect_text() { grep -qF -- "$2" "$1" || fail "expected '$2' in $1, but got: $(cat "$1")"; }

expect_no_text() { ! grep -qF -- "$2" "$1" || fail "didn't expect '$2' in $1: $(cat "$1")"; }

# Checks that out has exactly the report that's given as input.
expect_report() { diff - out || fail "that isn't the report that was expected"; }

fail() {
  echo "$1" >&2
  exit 1
}

# Waits up to 20 seconds for a command to succeed.
eventually() {
  for _ in $(seq 200); do
    if "$@"; then return; fi
    sleep 0.1
  done
  fail "never happened: $*"
}

# record FILE [NAME=VALUE]... records this shell's limits and umask, with those variables and a PATH.
record() {
  file=$1
  shift
  env -i --default-signal PATH=/usr/bin:/bin "$@" "$BIN/record" "$file"
}

# Checks that the report in out blames exactly these, as in "variable LANG,umask".
expect_blamed() {
  blamed=$(sed -nE 's/^  (variable .*|limit [a-z]+|umask|signal .*)( \(.*)?$/\1/p' out | paste -sd,)
  [ "$blamed" = "$1" ] || fail "expected it to blame '$1', but got: $(cat out)"
}

# A script may change these, for all of its searches from then on.
sample=sample   # the folder that's copied
usual_options=  # these come before a search's own
notes=notes     # the file here that the command `run` is given, to write what it has seen in

# narrow [OPTION]... [-- COMMAND...] searches the captures named shell and job, and so does fix.
# With no command, it's the sample's file `run`.
narrow() { search narrow "$@"; }
fix() { search fix "$@"; }

search() {
  kind=$1
  shift
  case " $* " in *' -- '*) ;; *) set -- "$@" -- sh run "$here/$notes" ;; esac
  "$PROGRAM" "$kind" shell job --sample "$sample" $usual_options "$@"
}

# Makes its input the text of `run`, which can call `no MESSAGE [CODE]` and `has LIST ENTRY`.
command_is() {
  cat > "$sample/run" <<'END'
no() { echo "$1" >&2; exit "${2:-1}"; }
has() { case ":$1:" in *":$2:"*) return 0;; esac; return 1; }
END
  cat >> "$sample/run"
}
