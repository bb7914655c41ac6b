#!/bin/sh
set -e
# Which changes from run to run make a real command flaky, and which don't.
. "$(dirname "$0")/helpers.sh"
notes=count
mkdir sample

narrow_afresh() {
  echo 0 > count
  rm -f reproduce.sh
  narrow "$@"
}

# counting_command_is START: the command runs START, counts the runs that get past it in n, and goes
# on with the input.
counting_command_is() {
  { printf '%s\n' "$1" 'read n < "$1"; echo $((n + 1)) > "$1"'; cat; } | command_is
}

# The original failure needs both variables. The input is what happens once B is put back.
put_back_is() {
  counting_command_is '[ $A = 1 ] && exit 0; [ $B = 2 ] && { echo "no quota" >&2; exit 1; }'
}

record shell A=1 B=1
record job A=2 B=2

put_back_is <<'END'
[ $((n % 2)) = 1 ] && kill -KILL $$
echo "disk full" >&2
exit 7
END
expect_exit 3 narrow_afresh
expect_report <<'END'
The command is flaky, so nothing is blamed.
These runs were all under the working launch with the failing one's A.

3 of 6:
  exit code 7
  | disk full

3 of 6:
  killed by SIGKILL
END
[ ! -e reproduce.sh ] || fail "it wrote a script for a flaky command"
expect_exit 3 narrow_afresh --match 'no quota'

# Its errors differ, which doesn't count with --match.
put_back_is <<'END'
[ $((n % 2)) = 1 ] && echo "east is full" >&2 || echo "west is busy" >&2
exit 7
END
expect_exit 3 narrow_afresh
expect_text out '| east is full'
expect_text out '| west is busy'
expect_exit 0 narrow_afresh --match 'no quota'
expect_blamed 'variable A,variable B'

# Only a number and a name change, in a line that the failing launch never prints.
put_back_is <<'END'
echo "worker $((4100 + n)): $(mktemp -u): disk full" >&2
exit 7
END
expect_exit 0 narrow_afresh
expect_blamed 'variable A,variable B'
expect_text out 'each put-back gave its result all 5 times'

# Numbers and names that change come upon the values of variables that the command never reads.
record shell COLUMNS=120 HISTSIZE=500 EDITOR=vim USER=ann
record job QUOTA=0 USER=batch
counting_command_is '[ -n "$QUOTA" ] || exit 0' <<'END'
echo "loss 0.$((118 + n))" >&2
echo "read $((497 + n)) rows" >&2
[ $((n % 4)) = 2 ] && echo /tmp/tmp2byvimo_ >&2 || mktemp -u /tmp/tmpXXXXXXXX >&2
exit 7
END
expect_exit 0 narrow_afresh
expect_blamed 'variable QUOTA'

# Each of many such lines quotes a variable too.
counting_command_is '[ -n "$QUOTA" ] || exit 0' <<'END'
for step in $(seq 600); do echo "$USER: step $step: loss 0.$((100 + (step * 7 + n * 131) % 900))"; done >&2
echo "no quota" >&2
exit 1
END
expect_exit 0 narrow_afresh
expect_blamed 'variable QUOTA'
