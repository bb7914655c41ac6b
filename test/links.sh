#!/bin/sh
set -e
# No link in the sample lets a trial change the original.
. "$(dirname "$0")/helpers.sh"
here=$(pwd -P)
mkdir sample
echo original > sample/data
ln -s sample alias
record shell
record job BROKEN=1

write_through_link() {
  "$PROGRAM" narrow shell job --sample sample --repeats 2 -- sh -c 'echo x > link; [ -z "$BROKEN" ]'
}

expect_refused() {
  ln -sfn "$1" sample/link
  expect_exit 2 write_through_link
  expect_text err 'back into the sample'
  [ "$(cat sample/data)" = original ] && [ ! -e sample/new ] || fail "$1 let the sample be changed"
}

expect_refused "$here/alias/data"
