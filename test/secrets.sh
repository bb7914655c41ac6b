#!/bin/sh
set -e
# A secret is in neither the report nor the script, and the trials and the script still run with it.
. "$(dirname "$0")/helpers.sh"
mkdir sample
record shell
record job QUOTA=0
narrow() { "$PROGRAM" narrow shell job --sample sample --repeats 2 "$@"; }
expect_hidden() { for file in out err reproduce.sh; do expect_no_text $file "$1"; done; }

echo '[ -z "$QUOTA" ] || { echo "no quota for ${2##* }" >&2; exit 1; }' > sample/run
expect_exit 0 narrow -- sh run -H 'Authorization: Bearer tk90125xyz'
expect_blamed 'variable QUOTA'
expect_text out '| no quota for <secret>'
expect_text out 'It reads secret values from reproduce.sh.secrets'
expect_hidden tk90125xyz
expect_exit 1 ./reproduce.sh
expect_text err 'no quota for tk90125xyz'

# These secrets are only in what the command prints.
cat > sample/tell <<'TELL'
[ -z "$QUOTA" ] && exit
cat >&2 <<'SAID'
> Authorization: Basic [REDACTED]
{"token": "ab\"cd ef", "error": "no quota"}
auth: permission denied
SAID
exit 1
TELL
expect_exit 0 narrow -- sh tell
expect_text out '| > Authorization: Basic <secret>'
expect_text out '| {"token": "<secret>", "error": "no quota"}'
expect_text out '| auth: permission denied'
expect_no_text out reproduce.sh.secrets
