#!/bin/sh
set -e
# A search that finds the differences leaves a script, or else doesn't start.
. "$(dirname "$0")/helpers.sh"
usual_options='--scratch scratch --repeats 2' notes=trials
mkdir sample scratch
record shell
record job QUOTA=0 TOKEN=[REDACTED]
echo 'echo >> "$1"; [ -z "$QUOTA" ] || { echo "no quota" >&2; exit 4; }' > sample/run

expect_refused_at_once() {
  named=$1
  shift
  touch out err
  before=$(ls -AR)
  expect_exit 2 "$@"
  expect_text err "$named"
  [ ! -e trials ] || fail "$*: it ran trials first"
  [ ! -s out ] || fail "$*: it printed a report"
  [ "$(ls -AR)" = "$before" ] || fail "$*: it left something behind: $(ls -AR)"
}

expect_refused_at_once nodir narrow --script nodir/x

# Not even root can write in /proc.
in_proc() (
  cd /proc
  "$PROGRAM" narrow "$here/shell" "$here/job" --sample "$here/sample" -- sh run "$here/trials"
)
expect_refused_at_once reproduce.sh in_proc

expect_script() {
  expect_exit 4 "$1"
  expect_text err 'no quota'
}

# Descriptor 4 is a pipe whose reader has gone.
mkfifo pipe
exec 3<> pipe 4> pipe 3<&-
for redirection in '>&4' '>&4 2>&4' '> /dev/full'; do
  expect_exit 2 eval "narrow --secret QUOTA $redirection"
  expect_script ./reproduce.sh
  rm reproduce.sh reproduce.sh.secrets
done

# The sample is moved away in the middle of the search.
cp sample/run plain-run
{ echo "mv '$here/sample' '$here/moved' 2> /dev/null"; cat plain-run; } > sample/run
expect_exit 0 narrow
mv moved sample
mv plain-run sample/run
expect_script ./reproduce.sh

mkdir elsewhere
ln -s elsewhere/script link
expect_exit 0 narrow --secret QUOTA --script link
expect_script ./link

# The same goes for fix.
rm trials
expect_refused_at_once nodir fix --script nodir/x
for file in fix.sh fix.sh.secrets; do
  echo mine > $file
  expect_refused_at_once "isn't a script of this program's" fix
  rm $file
done

for redirection in '>&4' '> /dev/full'; do
  expect_exit 2 eval "fix $redirection"
  expect_exit 0 env QUOTA=0 ./fix.sh sh sample/run trials
  rm fix.sh
done

# Each command may replace the other's script, and secrets that are no longer needed are removed.
expect_exit 0 fix --script link
[ ! -e link.secrets ] || fail "the old secrets were left"
expect_exit 0 env QUOTA=0 ./link sh sample/run trials
expect_exit 0 narrow --script link
expect_script ./link
