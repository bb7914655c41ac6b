#!/bin/sh
set -e
# No link in the sample lets a trial change the original.
. "$(dirname "$0")/helpers.sh"
mkdir sample
echo original > sample/data
ln -s sample alias
record shell
record job BROKEN=1

write_through_link() { narrow --repeats 2 -- sh -c 'echo x > link; [ -z "$BROKEN" ]'; }

expect_link_refused() {
  ln -sfn "$1" sample/link
  expect_exit 2 write_through_link
  expect_text err 'back into the sample'
  [ "$(cat sample/data)" = original ] && [ ! -e sample/new ] || fail "$1 let the sample be changed"
}

for top in "$here" "/$here/." "../../../../../../../../../../../..$here"; do
  for folder in alias sample alias/../sample; do
    for file in data new; do
      expect_link_refused "$top/$folder/$file"
      ln -sfn "$folder/$file" hop
      expect_link_refused "$top/hop"
    done
  done
done

# A link may stay in the copy, lead somewhere else, or lead nowhere.
for target in data new ../sample/data "$here/sample2" "$here/no/such" "$here/job/below" link; do
  ln -sfn "$target" sample/link
  expect_exit 0 write_through_link
done
[ "$(cat sample/data)" = original ] && [ ! -e sample/new ] || fail "the sample was changed"
