#!/bin/sh
set -e
# What a trial is given, and what it leaves behind.
. "$(dirname "$0")/helpers.sh"
usual_options='--scratch scratch --repeats 2'
mkdir -p sample/locked scratch
echo original > sample/input
ln -s input sample/link
chmod 640 sample/input
chmod 555 sample/locked
touch -d 2020-02-02 sample/input

is_gone() { ! kill -0 "$1" 2> /dev/null; }
expect_all_gone() {
  for pid in $(cat "$1"); do is_gone "$pid" || fail "process $pid was left behind"; done
}

# Nothing of the session that runs the search reaches a trial. cp copies out what it was started
# with, so each launch should come back exactly as it was captured.
odd="RAW=$(printf 'a\377\n${b} "c')"
(ulimit -Sn 200; umask 002; record shell "$odd" 'odd name=1' -dash= STET_NOTE=kept)
(ulimit -Sn 200; umask 002; env -i --default-signal --ignore-signal=CHLD,XFSZ "$BIN/record" job)
in_odd_session() {
  (
    ulimit -Sn 90
    ulimit -St 500
    umask 777
    echo typed | env --ignore-signal --block-signal=USR1 LEAK=1 PATH=/nowhere TMPDIR=/nowhere "$PROGRAM" "$@"
  )
}
expect_exit 1 in_odd_session narrow shell job --sample sample --repeats 2 -- \
  cp --backup=numbered --no-preserve=mode /proc/self/environ /proc/self/status /proc/self/limits "$here/scratch"
(cd scratch; cat environ.~1~ status.~1~ limits.~1~) > seen-shell
(cd scratch; cat environ status limits) > seen-job
for launch in shell job; do
  expect_exit 0 "$PROGRAM" diff $launch seen-$launch
  expect_text out 'have 0 differences'
done
grep -aq '^SigBlk:.0*$' seen-job || fail "a blocked signal leaked"
rm scratch/*

# A trial reads none of the session's input, and is in a session of its own, with no terminal.
expect_exit 1 in_odd_session narrow shell job --sample sample --repeats 2 -- \
  sh -c '[ -z "$(cat)" ] && [ "$(cut -d" " -f6,7 /proc/$$/stat)" = "$$ 0" ]'
expect_text out 'worked all 2 times'

# A hard limit that this session can't reach is refused, and not replaced by the session's own.
(ulimit -n 100; record shell)
(ulimit -n 300; record job BROKEN=1)
(
  ulimit -n 200
  if prlimit --nofile=:300 2> /dev/null; then
    expect_exit 0 narrow -- sh -c '[ "$(ulimit -Hn)" != 300 ]'
    expect_blamed 'limit nofile'
  else
    expect_exit 2 narrow -- true
    expect_text err 'leave it out with --hold nofile'
    expect_exit 2 "$PROGRAM" narrow job shell --sample sample -- true
    expect_text err "the working launch's hard nofile limit"
  fi

  expect_exit 0 narrow --hold nofile -- sh -c '[ -z "$BROKEN" ] && [ "$(ulimit -Hn)" = 100 ]'
  expect_blamed 'variable BROKEN'
)

# Every trial starts from the sample as it was, whatever the last one did to its copy.
record shell PWD=/home/ann
record job PWD=/var/spool BROKEN=1
expect_exit 0 narrow -- sh -ec '
  [ "$(cat link) $(stat -c "%a %y" input | cut -c1-14)" = "original 640 2020-02-02" ]
  [ ! -e made -a ! -e ../beside -a -L link ]
  grep -qxz "PWD=$(pwd -P)" /proc/$$/environ
  echo changed > link; mkdir -p made/deep; touch ../beside; chmod 0 made/deep made
  [ -z "$BROKEN" ]'
expect_blamed 'variable BROKEN'
expect_text out 'Out of 1 difference,'
[ "$(cat sample/input)" = original ] && [ ! -e sample/made ] || fail "the sample was changed"
[ -z "$(ls -A scratch)" ] || fail "copies were left behind"

# Stragglers are gone before the next trial, even those that hide in a new session and ignore
# SIGTERM. A hang is a failure like any other.
cat > sample/straggle <<'END'
for pid in $(cat "$1"); do ! kill -0 $pid 2> /dev/null || exit 9; done
trap '' TERM
sleep 300 & echo $! >> "$1"
(setsid sh -c 'sleep 300 & echo $! >> "$0"; touch hidden; wait' "$1" & echo $! >> "$1")
until [ -e hidden ]; do sleep 0.01; done
[ -z "$BROKEN" ] || { touch "$1.hung"; sleep 300; }
END
: > pids
expect_exit 0 narrow --deadline 2s -- sh straggle "$here/pids"
expect_blamed 'variable BROKEN'
expect_text out 'still running at the deadline'
expect_all_gone pids

# So they are if the search is stopped, or killed outright.
for signal in TERM KILL; do
  rm pids.hung
  : > pids
  "$PROGRAM" narrow shell job --sample sample --scratch scratch --repeats 2 -- sh straggle "$here/pids" &
  search=$!
  eventually test -e pids.hung
  kill -$signal $search
  if wait $search; then fail "SIG$signal didn't end the search"; fi
  if [ $signal = TERM ]; then
    expect_all_gone pids
    [ -z "$(ls -A scratch)" ] || fail "copies were left behind after SIGTERM"
  fi
  for pid in $(cat pids); do eventually is_gone $pid; done
done

# A process that the search was started with, such as a tee for its report, isn't a straggler.
bash -c '"$PROGRAM" narrow shell job --sample sample -- true > >(cat > teed)' || [ $? = 1 ]
eventually grep -q 'worked all 5 times' teed
