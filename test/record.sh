#!/bin/sh
set -e
# The recorder has to give the launch as it was, and not as the program's runtime left it.
. "$(dirname "$0")/helpers.sh"

# Runs a command with every signal ignored, and with odd limits, umask and variables.
odd_launch() {
  umask 277
  exec prlimit --nofile=50:500 --rttime=7:9 --core=0:0 \
    env -i --ignore-signal STET_NOTE=kept 'odd name=a=b' EMPTY= "RAW=$(printf 'a\377\nb')" \
    GLIBC_TUNABLES=glibc.malloc.arena_max=2:glibc.malloc.tcache_count=0 "$@"
}

(odd_launch cat /proc/self/environ /proc/self/status /proc/self/limits) > by-cat

(odd_launch "$BIN/record" by-recorder)
expect_exit 0 "$PROGRAM" diff by-cat by-recorder
expect_text out 'have 0 differences'

(odd_launch sleep 60) &
pid=$!
trap 'kill -KILL $pid' EXIT
eventually grep -qx sleep /proc/$pid/comm
expect_exit 0 "$BIN/record" by-pid --pid $pid
expect_exit 0 "$PROGRAM" diff by-cat by-pid
expect_text out 'have 0 differences'
[ "$(stat -c %a by-recorder by-pid | sort -u)" = 600 ] || fail "a capture isn't private"

# With nothing ignored, the recorder adds nothing.
env -i --default-signal cat /proc/self/environ /proc/self/status /proc/self/limits > plain-by-cat
env -i --default-signal "$BIN/record" plain
expect_exit 0 "$PROGRAM" diff plain-by-cat plain
expect_text out 'have 0 differences'

expect_exit 0 "$PROGRAM" diff plain by-recorder
for text in 'variable STET_NOTE' 'soft 50, hard 500' 'soft 7, hard 9' SIGCHLD SIGXFSZ SIGPIPE; do
  expect_text out "$text"
done

expect_exit 2 "$BIN/record" gone --pid 99999999
expect_text err "isn't running"
[ ! -e gone ]

expect_exit 2 "$BIN/record" /dev/stdout
[ ! -s out ] || fail "variables were printed"
