#!/bin/sh
set -e
# What fix reports of real commands.
. "$(dirname "$0")/helpers.sh"
mkdir sample
umask 022

# limit OPTION SOFT HARD
limit() { ulimit "-S$1" "$2"; ulimit "-H$1" "$3"; }

# Three causes, each hiding the next.
record shell LOGIN=ann EDITOR=vi
(umask 077; record job QUOTA=0 JOB_ID=7)
command_is <<'END'
[ -n "$LOGIN" ] || no "who are you?" 2
[ -z "$QUOTA" ] || no "no quota"
[ "$(umask)" = 0022 ] || { echo "others cannot read it"; exit 3; }
END
expect_exit 0 fix
expect_report <<'END'
Out of 5 differences, the failing launch needs 3 changes:

  variable LOGIN
    failing:  (unset)
    needs:    ann
    without it:
      exit code 2
      | who are you?

  variable QUOTA
    failing:  0
    needs:    (unset)
    without it:
      exit code 1
      | no quota

  umask
    failing:  0077
    needs:    0022
    without it:
      exit code 3
      | others cannot read it

With only that changed, the command worked all 5 times.

To apply it, start the command through the script fix.sh
END

# A list gets just the entries that it needs.
record shell LIBPATH=/opt/a:/opt/d::/opt/c:/opt/b:/opt/d EDITOR=vi
record job LIBPATH=/opt/job
command_is <<'END'
has "$LIBPATH" /opt/b || no "no libb"
has "$LIBPATH" /opt/d || no "no libd"
END
expect_exit 0 fix
expect_report <<'END'
Out of 2 differences, the failing launch needs 1 change:

  variable LIBPATH
    failing:  /opt/job
    in front: /opt/d:/opt/b
    without it:
      exit code 1
      | no libb

With only that changed, the command worked all 5 times.

To apply it, start the command through the script fix.sh
END

# One list has to be changed whole, one is unset, and one has its entries in the wrong order.
record shell PATH=/bin:/usr/bin CLASSPATH=/opt/new:/opt/more LIBPATH=/opt/a:/opt/b
record job CLASSPATH=/opt/old
command_is <<'END'
has "$CLASSPATH" /opt/old && no "old classes"
has "$LIBPATH" /opt/b || no "no libb"
has "$LIBPATH" "" && no "empty entry"
[ "${PATH%%:*}" = /bin ] || no "wrong tool"
END
expect_exit 0 fix --repeats 2
expect_report <<'END'
Out of 3 differences, the failing launch needs 3 changes:

  variable CLASSPATH
    failing:  /opt/old
    needs:    /opt/new:/opt/more
    without it:
      exit code 1
      | old classes

  variable LIBPATH
    failing:  (unset)
    in front: /opt/b
    without it:
      exit code 1
      | no libb

  variable PATH
    failing:  /usr/bin:/bin
    in front: /bin
    without it:
      exit code 1
      | wrong tool

With only that changed, the command worked all 2 times.

To apply it, start the command through the script fix.sh
END

# A name may end in PATH and hold just one folder, which has to be replaced.
record shell OUT_PATH=good MODEL_PATH=/opt/model LIBPATH=/opt/b
record job OUT_PATH=blocked/out LIBPATH=/opt/job:/opt/more
touch sample/blocked
command_is <<'END'
has "$LIBPATH" /opt/b || no "no libb"
[ -n "$MODEL_PATH" ] || no "no model"
mkdir -p "$OUT_PATH" 2> /dev/null || no "nowhere to write"
echo hi > "$OUT_PATH/result"
END
expect_exit 0 fix
expect_report <<'END'
Out of 3 differences, the failing launch needs 3 changes:

  variable LIBPATH
    failing:  /opt/job:/opt/more
    in front: /opt/b
    without it:
      exit code 1
      | no libb

  variable MODEL_PATH
    failing:  (unset)
    needs:    /opt/model
    without it:
      exit code 1
      | no model

  variable OUT_PATH
    failing:  blocked/out
    needs:    good
    without it:
      exit code 1
      | nowhere to write

With only that changed, the command worked all 5 times.

To apply it, start the command through the script fix.sh
END
OUT_PATH=blocked/out ./fix.sh sh sample/run
expect_text good/result hi

# The soft bounds are enough, and one of them is capped.
(limit n 256 1024; record shell)
(limit n 32 512; limit t 5 600; record job)
command_is <<'END'
[ "$(ulimit -t)" != 5 ] || no "too little time"
[ "$(ulimit -n)" -ge 100 ] || no "too many open files"
END
expect_exit 0 fix
expect_report <<'END'
Out of 2 differences, the failing launch needs 2 changes:

  limit cpu (max cpu time)
    failing:  soft 5, hard 600
    needs:    soft 600, hard 600
    without it:
      exit code 1
      | too little time

  limit nofile (max open files)
    failing:  soft 32, hard 512
    needs:    soft 256, hard 512
    without it:
      exit code 1
      | too many open files

With only that changed, the command worked all 5 times.

To apply it, start the command through the script fix.sh
END

# A hard bound has to be raised, and one of two signals matters.
(limit n 32 64; record job env --ignore-signal=HUP,PIPE)
command_is <<'END'
[ "$(ulimit -n)" -ge 100 ] || no "too many open files"
if sh -c 'kill -PIPE $$'; then no "the writer never stops"; fi
END
expect_exit 0 fix
expect_report <<'END'
Out of 3 differences, the failing launch needs 2 changes:

  limit nofile (max open files)
    failing:  soft 32, hard 64
    needs:    soft 256, hard 1024
    note:     the scheduler has to raise the hard bound
    without it:
      exit code 1
      | too many open files

  signal SIGPIPE
    failing:  ignored
    needs:    not ignored
    without it:
      exit code 1
      | the writer never stops

With only that changed, the command worked all 5 times.

To apply it, start the command through the script fix.sh
END

# A list that holds a secret is changed whole.
record shell DB_TOKEN=tk90125xyz LIBPATH=/opt/b:https://ann:[REDACTED]@repo.example/x
record job LIBPATH=/opt/job
command_is <<'END'
[ -n "$DB_TOKEN" ] || no "cannot sign in"
has "$LIBPATH" /opt/b || no "no libb for $DB_TOKEN"
END
expect_exit 0 fix --script mend
expect_report <<'END'
Out of 2 differences, the failing launch needs 2 changes:

  variable DB_TOKEN
    failing:  (unset)
    needs:    '<secret>'
    without it:
      exit code 1
      | cannot sign in

  variable LIBPATH
    failing:  /opt/job
    needs:    '/opt/b:https://ann:<secret>@repo.example/x'
    without it:
      exit code 1
      | no libb for <secret>

With only that changed, the command worked all 5 times.

To apply it, start the command through the script mend
It reads secret values from mend.secrets, so keep that private.
END

# Failures aren't compared.
record shell
record job QUOTA=0
command_is <<'END'
[ -n "$QUOTA" ] || exit 0
case $(cat /proc/sys/kernel/random/uuid) in [0-7]*) echo east is full;; *) echo west is busy;; esac
no "no quota"
END
expect_exit 0 fix
expect_report <<'END'
Out of 1 difference, the failing launch needs 1 change:

  variable QUOTA
    failing:  0
    needs:    (unset)
    without it:
      exit code 1
      | no quota

With only that changed, the command worked all 5 times.

To apply it, start the command through the script fix.sh
END

# This one fails on every other run in the job.
rm fix.sh
mkdir work
echo 0 > work/count
command_is <<'END'
[ -n "$QUOTA" ] || exit 0
d=$(pwd)
while [ -n "$d" ] && [ ! -f "$d/count" ]; do d=${d%/*}; done
read n < "$d/count" || exit 9
echo $((n + 1)) > "$d/count"
[ $((n % 2)) = 1 ] || no "no quota"
END
expect_exit 3 fix --scratch work
expect_report <<'END'
The command is flaky, so nothing is blamed.
These runs were all under the failing launch.

3 of 5:
  exit code 1
  | no quota

2 of 5:
  it worked
END

# If there's nothing to fix, the answer is narrow's.
for ending in 'exit 0' 'no "it never works"'; do
  echo "$ending" | command_is
  expect_exit 1 narrow
  mv out narrowed
  expect_exit 1 fix
  expect_report < narrowed
done
[ ! -e fix.sh ] || fail "it wrote a script without a fix"

# Each trial has a deadline, a fresh folder that PWD names, and nothing from this session.
record shell PWD=/home/ann
record job PWD=/ QUOTA=0
command_is <<'END'
[ -z "$LEAK" ] && [ ! -e ran ] && grep -qzxF "PWD=$(pwd -P)" /proc/$$/environ || no "not isolated"
touch ran
[ -z "$QUOTA" ] || sleep 300
END
(export LEAK=1; expect_exit 0 fix --deadline 1s --repeats 2)
expect_text out 'Out of 1 difference,'
expect_text out 'still running at the deadline'
