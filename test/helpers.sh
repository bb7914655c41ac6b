# Shared by the scripts here, each of which starts in an empty folder.

# Runs a command, saves what it prints in the files out and err, and checks its exit code.
expect_exit() {
  expected_code=$1
  shift
  code=0
  "$@" > out 2> err || code=$?
  [ "$code" = "$expected_code" ] || fail "$*: expected $expected_code, got $code: $(cat out err)"
}

expect_text() { grep -qF -- "$2" "$1" || fail "expected '$2' in $1, but got: $(cat "$1")"; }

expect_no_text() { ! grep -qF -- "$2" "$1" || fail "didn't expect '$2' in $1: $(cat "$1")"; }

fail() {
  echo "$1" >&2
  exit 1
}

# Waits up to 20 seconds for a command to succeed.
eventually() {
  for _ in $(seq 200); do
    if "$@"; then return; fi
    sleep 0.1
  done
  fail "never happened: $*"
}

# record FILE [NAME=VALUE]... records this shell's limits and umask, with those variables and a PATH.
record() {
  file=$1
  shift
  env -i --default-signal PATH=/usr/bin:/bin "$@" "$BIN/record" "$file"
}

# Checks that the report in out blames exactly these, as in "variable LANG,umask".
expect_blamed() {
  blamed=$(sed -nE 's/^  (variable .*|limit [a-z]+|umask|signal .*)( \(.*)?$/\1/p' out | paste -sd,)
  [ "$blamed" = "$1" ] || fail "expected it to blame '$1', but got: $(cat out)"
}
