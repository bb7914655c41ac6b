#!/bin/sh
set -e
# About as many variables as a trial can be given, a large sample, and output without end.
. "$(dirname "$0")/helpers.sh"
sample=empty
mkdir empty full

record shell $(seq -f 'V%g=shell' 12000)
record job $(seq -f 'V%g=job' 12000)
expect_exit 0 narrow --repeats 2 -- sh -c '[ $V77$V9000 != jobjob ]'
expect_text out 'Out of 12,000 differences'
expect_blamed 'variable V77,variable V9000'
expect_exit 1 ./reproduce.sh

# Beyond that it stops, and doesn't take its own trouble for the command's failure.
record job $(seq -f 'V%g=job' 20000)
expect_exit 2 narrow --repeats 2 -- true
expect_text err "it's too large"

(cd full; seq 2000 | xargs touch)
record shell
record job BROKEN=1
sample=full
expect_exit 0 narrow --repeats 2 --deadline 2s -- \
  sh -c '[ -e 2000 ] && { [ -z "$BROKEN" ] || yes spinning; }'
expect_text out '| spinning'
expect_blamed 'variable BROKEN'

# Both streams are full of lines without spaces, each with a time and IDs that change.
cat > log <<'END'
[ -n "$BROKEN" ] || exit 0
lines() {
  od -An -v -tx8 -w8 -N8000 /dev/urandom |
    sed "s/ \(.*\)/{\"time\":\"$(date -Ins)\",\"pid\":$$,\"id\":\"\1\",\"error\":\"busy\"}/"
}
lines
lines >&2
exit 1
END
sample=empty
expect_exit 0 narrow -- sh "$PWD/log"
expect_text out '| {"time":'
expect_blamed 'variable BROKEN'
