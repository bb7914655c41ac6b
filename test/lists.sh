#!/bin/sh
set -e
# narrow says how a list that it blames differs, and still takes it for one difference.
. "$(dirname "$0")/helpers.sh"
notes=given
mkdir sample

record shell LIBPATH=/opt/a:/opt/b:/opt/c MANPATH=/usr/man
record job LIBPATH=/opt/job:/opt/c MANPATH=/opt/man
cat > sample/run <<'END'
echo "$LIBPATH" >> "$1"
case :$LIBPATH: in *:/opt/b:*) ;; *) echo "no libb" >&2; exit 1;; esac
END
expect_exit 0 narrow
expect_report <<'END'
Under the failing launch, the command fails like this:
  exit code 1
  | no libb

Out of 2 differences, that failure needs this one:

  variable LIBPATH
    working:  /opt/a:/opt/b:/opt/c
    failing:  /opt/job:/opt/c
    lacks:    /opt/a
    lacks:    /opt/b
    adds:     /opt/job
    put back: the command works

With only that changed, the working launch failed this way all 5 times,
and each put-back gave its result all 5 times.
With all of that put back, the failing launch works.

To reproduce it, run the script reproduce.sh
END

# The trials and the script only have whole values.
expect_exit 1 ./reproduce.sh
expect_no_text reproduce.sh lacks:
[ "$(sort -u given | paste -sd' ')" = '/opt/a:/opt/b:/opt/c /opt/job:/opt/c' ] || fail "$(cat given)"

# About the longest lists that a process can be given.
record shell "LIBPATH=$(seq -s: -f '/o/%g' 14000)"
record job "LIBPATH=$(seq -s: -f '/o/%g' 20000 -1 7001)"
{
  seq -f '    lacks:    /o/%g' 7000
  seq -f '    adds:     /o/%g' 20000 -1 14001
  echo '    order:    differs'
} > expected
expect_entries() { grep -E '^    (lacks|adds|order):' out | cmp - expected; }
expect_exit 0 "$PROGRAM" diff shell job
expect_entries
expect_exit 0 narrow --repeats 2 -- sh -c 'case $LIBPATH in /o/1:*) ;; *) exit 1 ;; esac'
expect_entries
