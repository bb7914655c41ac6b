#!/bin/sh
set -e
# Real commands that fail for each kind of reason.
. "$(dirname "$0")/helpers.sh"
mkdir sample

# The spec's story: of eighty differences, a low open-file limit and a locale only fail together.
cat > sample/job <<'END'
#!/bin/bash
echo "$(date +%T) job $$ is starting"
parts=10
if [ "$(locale charmap)" = UTF-8 ]; then parts=100; fi
seq $parts | split -l 1 - part-
paste part-* > /dev/null
END
chmod +x sample/job
record shell LC_ALL=C $(seq -f 'DESK_%g=yes' 38)
(
  ulimit -Sn 40
  umask 077
  env -i --default-signal --ignore-signal=HUP PATH=/usr/bin:/bin LC_ALL=C.UTF-8 \
    $(seq -f 'QUEUE_%g=batch' 38) "$BIN/record" job
)
expect_exit 0 narrow -- ./job
expect_text out 'Out of 80 differences'
expect_text out 'Too many open files'
expect_text out 'the failing launch works'
expect_blamed 'variable LC_ALL,limit nofile'

expect_exit 0 narrow -- sh -c 'touch made && [ "$(stat -c %a made)" = 644 ]'
expect_blamed umask

expect_exit 0 narrow -- sh -c 'sh -c "kill -HUP \$\$"; [ $? = 129 ]'
expect_blamed 'signal SIGHUP'

expect_exit 0 narrow -- sh -c '[ -n "$DESK_7" ] || kill -SEGV $$'
expect_blamed 'variable DESK_7'
expect_text out 'killed by SIGSEGV'

# A decoy has the same exit code, and only shows once the real cause is put back.
expect_exit 0 narrow -- sh -c '
  if [ -n "$QUEUE_9" ]; then echo "error 24" >&2; exit 1; fi
  if [ -n "$QUEUE_1" ]; then echo "error 13" >&2; exit 1; fi'
expect_blamed 'variable QUEUE_9'
expect_text out 'error 13'

# Two crashes differ only in last words that have no newline.
expect_exit 0 narrow -- sh -c 'echo starting
  if [ -n "$QUEUE_1" ]; then printf "disk full"; kill -ABRT $$; fi
  if [ -n "$QUEUE_9" ]; then printf denied; kill -ABRT $$; fi'
expect_blamed 'variable QUEUE_1'
expect_text out '| disk full'

# A message that only mentions a variable doesn't get it blamed.
expect_exit 0 narrow -- sh -c '[ -z "$QUEUE_5" ] || { echo "$$ [$QUEUE_1 $DESK_1] no quota" >&2; exit 1; }'
expect_blamed 'variable QUEUE_5'

# Either of two differences is enough, and holding the one that's found reveals the other.
expect_exit 0 narrow -- sh -c '[ -z "$QUEUE_2$QUEUE_8" ]'
expect_blamed 'variable QUEUE_8'
expect_text out 'it has a second cause'
expect_exit 0 narrow --hold QUEUE_8 -- sh -c '[ -z "$QUEUE_2$QUEUE_8" ]'
expect_blamed 'variable QUEUE_2'
expect_text out 'the failing launch works'

# This one fails in new words every time, and is known by --match.
babble='[ -z "$QUEUE_3" ] || { echo "no quota $(base32 /dev/urandom | tr -d 0-9 | head -c 20)"; exit 1; }'
expect_exit 3 narrow -- sh -c "$babble"
expect_text out 'name its text with --match'
expect_exit 0 narrow --match 'no quota' -- sh -c "$babble"
expect_blamed 'variable QUEUE_3'
expect_exit 1 narrow --match 'no space' -- sh -c "$babble"

# This one fails on every third run under the scheduler.
expect_exit 3 narrow -- sh -c 'echo >> "$0"; [ -z "$QUEUE_1" ] || [ $(($(wc -l < "$0") % 3)) != 0 ]' "$PWD/count"
expect_text out 'The command is flaky'
expect_blamed ''

expect_exit 1 narrow -- true
expect_text out 'worked all 5 times'
expect_exit 1 narrow -- no-such-command
expect_text out 'fails under the working launch too'
