#!/bin/sh
set -e
# Failures that print more than the 64 KB that's compared.
. "$(dirname "$0")/helpers.sh"
mkdir sample
record shell LANG=C.UTF-8
record job BROKEN=1
narrow() { "$PROGRAM" narrow shell job --sample sample --repeats 2 "$@"; }

expect_exit 0 narrow -- sh -c '[ -z "$BROKEN" ] || mkdir $(seq -f no/%g 3000)'
expect_blamed 'variable BROKEN'
