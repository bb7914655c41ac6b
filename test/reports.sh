#!/bin/sh
set -e
# The whole of what's printed for each way that a search can end.
. "$(dirname "$0")/helpers.sh"
mkdir sample
umask 022
ulimit -n 1024

# Two of five differences only fail together.
record shell PARTS=few EDITOR=vim
(ulimit -Sn 64; umask 077; record job env --ignore-signal=HUP PARTS=many)
command_is <<'END'
echo starting
[ $PARTS = many ] && [ $(ulimit -n) -lt 100 ] || exit 0
no "too many open files" 5
END
expect_exit 0 narrow
expect_report <<'END'
Under the failing launch, the command fails like this:
  exit code 5
  | too many open files

Out of 5 differences, that failure needs these 2 together:

  variable PARTS
    working:  few
    failing:  many
    put back: the command works

  limit nofile (max open files)
    working:  soft 1024, hard 1024
    failing:  soft 64, hard 1024
    put back: the command works

With only that changed, the working launch failed this way all 5 times,
and each put-back gave its result all 5 times.
With all of that put back, the failing launch works.

To reproduce it, run the script reproduce.sh
END

# Either of two is enough, and holding the first reveals the second.
record shell
(umask 077; record job QUOTA=0)
echo '[ -z "$QUOTA" ] && [ $(umask) = 0022 ] || no "no quota"' | command_is
expect_exit 0 narrow
expect_report <<'END'
Under the failing launch, the command fails like this:
  exit code 1
  | no quota

Out of 2 differences, that failure needs this one:

  umask
    working:  0022
    failing:  0077
    put back: the command works

With only that changed, the working launch failed this way all 5 times,
and each put-back gave its result all 5 times.
With all of that put back, the failing launch still fails this way,
so it has a second cause. To find that, run this again with --hold for each one above.

To reproduce it, run the script reproduce.sh
END
expect_exit 0 narrow --hold umask
expect_report <<'END'
Under the failing launch, the command fails like this:
  exit code 1
  | no quota

Out of 1 difference, that failure needs this one:

  variable QUOTA
    working:  (unset)
    failing:  0
    put back: the command works

With only that changed, the working launch failed this way all 5 times,
and each put-back gave its result all 5 times.
With all of that put back, the failing launch works.

To reproduce it, run the script reproduce.sh
END

# A hang is a failure like any other.
record job LOCK=held
command_is <<'END'
[ -z "$LOCK" ] && exit 0
echo "waiting for the lock" >&2
sleep 30
END
expect_exit 0 narrow --deadline 1s --repeats 2
expect_report <<'END'
Under the failing launch, the command fails like this:
  still running at the deadline
  | waiting for the lock

Out of 1 difference, that failure needs this one:

  variable LOCK
    working:  (unset)
    failing:  held
    put back: the command works

With only that changed, the working launch failed this way all 2 times,
and each put-back gave its result all 2 times.
With all of that put back, the failing launch works.

To reproduce it, run the script reproduce.sh
END

# The working launch fails too, and only the last six lines are quoted.
record shell API_TOKEN=[REDACTED]
record job
echo 'seq 7 >&2; no "refused $API_TOKEN" 6' | command_is
expect_exit 1 narrow
expect_report <<'END'
The command fails under the working launch too:
  exit code 6
  | ...
  | 3
  | 4
  | 5
  | 6
  | 7
  | refused <secret>
END

# The failing launch works.
record shell A=1
record job A=2
echo 'exit 0' | command_is
expect_exit 1 fix --repeats 3
expect_report <<'END'
The command worked all 3 times under the failing launch. Either the failure
is rare, or its cause isn't among these variables, limits, umask and signals.
END

# A file of the user's has the name that the secrets would get.
echo '[ $A = 1 ]' | command_is
echo 'export DB_PASSWORD=mine' > fix.sh.secrets
expect_exit 2 fix
expect_report < /dev/null
expect_text err fix.sh.secrets
[ "$(cat fix.sh.secrets)" = 'export DB_PASSWORD=mine' ] || fail "the user's file was changed"
[ ! -e fix.sh ] || fail "it wrote a script"
