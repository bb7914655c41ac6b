#!/bin/sh
set -e
# The script's copy lies as a trial's does: in the same folder, as deep in it, under the same name.
. "$(dirname "$0")/helpers.sh"
usual_options='--repeats 2' notes=place
mkdir sample elsewhere disk "acme's \$(disk) *" ./-disk
ln -s disk alias
record shell CLIENT=acme
record job CLIENT=acme BROKEN=1

# The command notes its folder's name, and what's three folders up, just above the random name.
cat > sample/run <<'RUN'
echo "$(cd ../../.. && pwd -P) $(basename "$(pwd -P)")" > "$1"
[ -z "$BROKEN" ] || exit 4
RUN

expect_same_place() {
  expect_exit 0 narrow "$@"
  mv place trial-place
  (cd elsewhere; expect_exit 4 ../reproduce.sh; [ ! -s err ] || fail "it complained: $(cat err)")
  cmp -s place trial-place || fail "$*: trials ran in $(cat trial-place), the script in $(cat place)"
}

for folder in disk "$here/disk/" alias ../"${here##*/}"/disk ./-disk "acme's \$(disk) *"; do
  expect_same_place --scratch "$folder"
  [ -z "$(ls -A "$folder")" ] || fail "a copy was left in $folder"
done
expect_same_place
cp place default-place

# A secret in that path is hidden, and the next search still knows both files for its own.
for option in --secret=CLIENT --secret-text=acme; do
  expect_same_place $option --scratch "acme's \$(disk) *"
  for file in out err reproduce.sh; do expect_no_text $file acme; done
  expect_text out reproduce.sh.secrets
done

# Without the folder, as on another machine, the script says so and uses /tmp.
expect_fallback() {
  expect_exit 0 narrow --secret CLIENT --scratch "$1"
  rmdir "$1"
  expect_exit 4 ./reproduce.sh
  cmp place default-place
  expect_text err "isn't here, so the copy goes in /tmp"
  [ ! -s out ] && [ ! -e "$1" ] || fail "the script printed something, or made the folder"
}
expect_fallback disk
expect_text err "$here/disk"
expect_fallback "acme's \$(disk) *"
expect_no_text err acme
