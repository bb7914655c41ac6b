#!/bin/sh
set -e
# Failures that print more than the 64 KB that's compared.
. "$(dirname "$0")/helpers.sh"
usual_options='--repeats 2'
mkdir sample
record shell LANG=C.UTF-8
record job BROKEN=1

expect_exit 0 narrow -- sh -c '[ -z "$BROKEN" ] || mkdir $(seq -f no/%g 3000)'
expect_blamed 'variable BROKEN'

# Whatever moves the start of those 64 KB, only another error makes another failure.
for lines in 4000 20000; do
  seq $lines | tr 0-9 g-p | sed 's/.*/"&" took 9ms/' > sample/log
  for change in 's/9ms/1200ms/' 's/"/“/' 's/ /   /' '$a a warning that a run which works has too'; do
    for stream in 1 2; do
      expect_exit 0 narrow -- sh -c 'exec >&$1
        [ -n "$BROKEN" ] || { echo | sed "$0"; exit; }
        sed "${LANG:+$0}" log; exit 1' "$change" $stream
      expect_blamed 'variable BROKEN'
    done
  done

  expect_exit 0 narrow -- sh -c '[ -z "$BROKEN" ] || { cat log; echo "${LANG:+not }found"; exit 1; }'
  expect_blamed 'variable BROKEN,variable LANG'
done

expect_exit 0 narrow --match 'no space' -- sh -c '[ -z "$BROKEN" ] || { echo no space; seq 90000; exit 1; }'
expect_blamed 'variable BROKEN'
expect_text out '| no space'

# The text is found on either stream, however it arrives and however much is around it.
for before in 0 90000; do
  for after in 0 20000 90000; do
    for stream in 1 2; do
      job='[ -z "$BROKEN" ] || { seq $0; printf "no sp"; sleep 0.02; echo ace; seq $1; exit 1; } >&$2'
      expect_exit 0 narrow --match 'no space' -- sh -c "$job" $before $after $stream
      expect_exit 1 narrow --match 'no spice' -- sh -c "$job" $before $after $stream
    done
  done
done
