#!/bin/sh
set -e
# Which differences in a real command's output make another failure, and which don't.
. "$(dirname "$0")/helpers.sh"
mkdir sample

# narrow_job CODE JOB searches with JOB as the command's text, and expects that exit code.
narrow_job() {
  printf '%s\n' "$2" | command_is
  expect_exit "$1" narrow
}

# Checks that the script fails with this error, and that the report in out shows it first.
expect_error() {
  sed -n 3p out > shown
  expect_text shown "$1"
  expect_exit 1 ./reproduce.sh
  expect_text err "$1"
}

# quota_or_role LINE FIRST SECOND: both variables break the job, which prints LINE with its $error.
quota_or_role() {
  narrow_job 0 "[ -z \"\$ROLE\" ] || error='$3'
    [ -z \"\$QUOTA\" ] || error='$2'
    [ -z \"\$error\" ] || { echo $1 >&2; exit 1; }"
  expect_blamed 'variable QUOTA'
  expect_text out 'the failing launch fails another way'
  expect_error "$2"
}

# in_turns LINE FIRST SECOND: the failing job prints LINE with each $error in turn.
in_turns() {
  narrow_job 3 "[ -n \"\$QUOTA\" ] || exit 0
    if rm '$PWD/turn' 2> /dev/null; then error='$2'; else error='$3'; touch '$PWD/turn'; fi
    echo $1 >&2; exit 1"
  expect_text out 'The command is flaky'
}

record shell
record job QUOTA=0 ROLE=guest

# A time hides nothing that stands next to it.
json='"{\"time\":\"2027-01-06T01:46:40+00:00\",\"error\":\"$error\"}"'
quota_or_role "$json" disk_full denied
quota_or_role '2027-01-06T01:46:40+00:00,ERROR,$error' disk_full denied
quota_or_role '2027-01-06 01:46:40 $error on write' EIO EPERM
in_turns "$json" disk_full denied

# Nor does an ID or a temporary name that changes, and it doesn't make the job flaky.
quota_or_role '"job[$$]:$error"' errno=24 errno=13
ids='$(date -Ins),$$,$(cat /proc/sys/kernel/random/uuid),$(od -An -N4 -tx4 /dev/urandom | tr -d " ")'
ids="$ids"',$(mktemp -u),$(mktemp -u part.XXXXXX)'
quota_or_role "$ids"',$error' disk_full denied
in_turns "$ids"',$error' disk_full denied

# A locale isn't blamed for its quotation marks, but is if the failure needs it.
record shell LANG=C.UTF-8 OUT=out
record job OUT=missing/out
narrow_job 0 'mkdir "$OUT"'
expect_blamed 'variable OUT'
expect_error 'mkdir: cannot create directory'
expect_text err '‘missing/out’: No such file or directory'

record shell LANG=C OUT=out
record job LANG=C.UTF-8 OUT=missing/out
narrow_job 0 '[ "$(locale charmap)" != UTF-8 ] || mkdir "$OUT"'
expect_blamed 'variable LANG,variable OUT'
expect_error '‘missing/out’'

# Nor is a zone blamed for a stamp, though it's still the day before in this one.
record shell TZ=EST5EDT LOGIN=ann
record job TZ=UTC0
stamp='stamp() { date -d @1799200000 "$@"; }'
for stamps in '$(stamp)' \
  '$(stamp -R) / $(stamp "+%b %e %T") / [$(stamp "+%d/%b/%Y:%T %z")] / $(stamp "+%F %T %Z")'; do
  narrow_job 0 "$stamp"'; [ -n "$LOGIN" ] || { echo "'"$stamps"': no password" >&2; exit 1; }'
  expect_blamed 'variable LOGIN'
  expect_error 'no password'
done

narrow_job 0 "$stamp"'; [ "$(stamp +%d)" = 05 ] || { echo "$(stamp): no batch for today" >&2; exit 1; }'
expect_blamed 'variable TZ'
expect_error 'Wed Jan  6 01:46:40 UTC 2027: no batch for today'
