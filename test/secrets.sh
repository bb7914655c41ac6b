#!/bin/sh
set -e
# A secret is in neither the report nor the script, and the trials and the script still run with it.
. "$(dirname "$0")/helpers.sh"
usual_options='--repeats 2'
mkdir sample
record shell
record job QUOTA=0
expect_hidden() { for file in out err reproduce.sh; do expect_no_text $file "$1"; done; }

echo '[ -z "$QUOTA" ] || { echo "no quota for ${2##* }" >&2; exit 1; }' > sample/run
expect_exit 0 narrow -- sh run -H 'Authorization: Bearer tk90125xyz'
expect_blamed 'variable QUOTA'
expect_text out '| no quota for <secret>'
expect_text out 'It reads secret values from reproduce.sh.secrets'
expect_hidden tk90125xyz
expect_exit 1 ./reproduce.sh
expect_text err 'no quota for tk90125xyz'

# These secrets are only in what the command prints.
cat > sample/tell <<'TELL'
[ -z "$QUOTA" ] && exit
cat >&2 <<'SAID'
> Authorization: Basic [REDACTED]
{"token": "ab\"cd ef", "error": "no quota"}
auth: permission denied
SAID
exit 1
TELL
expect_exit 0 narrow -- sh tell
expect_text out '| > Authorization: Basic <secret>'
expect_text out '| {"token": "<secret>", "error": "no quota"}'
expect_text out '| auth: permission denied'
expect_no_text out reproduce.sh.secrets

echo '[ -z "$QUOTA" ] || { echo "no quota for $2" >&2; exit 1; }' > sample/run
expect_exit 0 narrow --secret-text [REDACTED] -- sh run -u ann:[REDACTED]
expect_text out '| no quota for ann:<secret>'
expect_hidden [REDACTED]
expect_exit 1 ./reproduce.sh
expect_text err 'no quota for ann:[REDACTED]'

# Hiding changes neither what a trial is given nor what's blamed, even if it makes two errors read
# alike.
record job QUOTA=0 DISK=full-disk
cat > sample/run <<'RUN'
echo "$1 $QUOTA $DISK" >> "$2"
[ -z "$QUOTA" ] || { echo "error: ${DISK:+over-}limit" >&2; exit 1; }
RUN
expect_exit 0 narrow -- sh run [REDACTED] "$PWD/given"
expect_blamed 'variable DISK,variable QUOTA'
mv given given-unhidden
expect_exit 0 narrow --secret QUOTA --secret-text [REDACTED] --secret-text full-disk \
  --secret-text over-limit --secret-text limit -- sh run [REDACTED] "$PWD/given"
expect_blamed 'variable DISK,variable QUOTA'
for secret in [REDACTED] full-disk over-limit; do expect_hidden $secret; done
cmp given given-unhidden
rm given
expect_exit 1 ./reproduce.sh
expect_text given '[REDACTED] 0 full-disk'

# A form counts inside a shell's line too, and so does a URL that has a second @.
repo=REPO=git+https://ann:swordfish@git.example/lib.git@v1.2
record shell $repo
record job $repo QUOTA=0
cat > sample/run <<'RUN'
[ -n "$QUOTA" ] || exit 0
p=${CONN#*=}
echo "db refused ${p%% *}" >&2
echo "api refused $2" >&2
echo "bad login ann/swordfish" >&2
exit 1
RUN
expect_exit 0 narrow -- sh -c "$(printf 'CONN="password=[REDACTED] host=db" sh run \\\n--token\ttk90125xyz')"
expect_blamed 'variable QUOTA'
for line in 'db refused ' 'api refused ' 'bad login ann/'; do expect_text out "| $line<secret>"; done
for secret in [REDACTED] tk90125xyz swordfish; do expect_hidden $secret; done
expect_exit 1 ./reproduce.sh
expect_text err 'db refused [REDACTED]'
expect_text err 'api refused tk90125xyz'
