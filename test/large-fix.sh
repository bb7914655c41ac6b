#!/bin/sh
set -e
# fix with about as many variables as a trial can be given, and about as long a list.
. "$(dirname "$0")/helpers.sh"
usual_options='--repeats 2'
mkdir sample

record shell $(seq -f 'V%g=shell' 12000)
record job $(seq -f 'V%g=job' 12000)
expect_exit 0 fix -- sh -c '[ $V77$V9000 = shellshell ]'
expect_text out 'Out of 12,000 differences'
expect_blamed 'variable V77,variable V9000'
record seen $(seq -f 'V%g=job' 12000) ./fix.sh
expect_exit 0 "$PROGRAM" diff job seen
expect_blamed 'variable V77,variable V9000'

record shell "LIBPATH=$(seq -s: -f '/o/%g' 14000)"
record job LIBPATH=/job
expect_exit 0 fix -- sh -c 'case :$LIBPATH: in *:/o/77:*/o/9000:*) ;; *) exit 1 ;; esac'
expect_text out 'in front: /o/77:/o/9000'
long=$(seq -s: -f '/j/%g' 14000)
[ "$(LIBPATH=$long ./fix.sh printenv LIBPATH)" = "/o/77:/o/9000:$long" ] || fail "the list was cut"
