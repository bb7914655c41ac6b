#!/bin/sh
set -e
# The script that a search writes fails as the trials did, and gives away no secret.
. "$(dirname "$0")/helpers.sh"
sample="it's a sample" usual_options='--repeats 2'
mkdir "$sample" scripts
cat > "$sample/job" <<'END'
#!/bin/sh
[ ! -e ran ] || exit 9
touch ran
cat /proc/$$/environ /proc/$$/status /proc/$$/limits > "$2"
if [ "$API_TOKEN" = swordfish ] && [ "$(ulimit -n)" = 40 ]; then
  echo "$API_TOKEN and $1 were refused by $DB" >&2
  exit 7
fi
END
chmod +x "$sample/job"

odd="ODD=$(printf 'a\377\n${b} "c'\''`d`')"
record shell API_TOKEN=[REDACTED] DB=postgres://ann:letmein@db/x PIN=2468 "$odd" "PWD=$here"
(ulimit -Sn 40; record job API_TOKEN=swordfish PIN=2468 PWD=/)

expect_exit 0 narrow --secret PIN --script scripts/again -- ./job 2468 "$here/seen"
expect_blamed 'variable API_TOKEN,limit nofile'
for secret in [REDACTED] swordfish letmein 2468; do
  for file in out err scripts/again; do expect_no_text $file $secret; done
done
[ "$(stat -c %a scripts/again.secrets)" = 600 ] || fail "the secrets aren't private"

# It gives the command the blamed mixture and a fresh folder, whatever session it's run from.
(ulimit -Sn 40; record expected API_TOKEN=swordfish DB=postgres://ann:letmein@db/x PIN=2468 "$odd")
for script in scripts/again "$here/scripts/again"; do
  rm seen
  (umask 077; expect_exit 7 env --ignore-signal=USR1 LEAK=1 API_TOKEN=other "$script")
  expect_text err 'swordfish and 2468 were refused by postgres://ann:letmein@db/x'
  expect_exit 0 "$PROGRAM" diff expected seen
  expect_text out 'have 1 difference.'
  expect_text out 'variable PWD'
  scratch=$(grep -o '/tmp/why-it-fails\.[A-Za-z0-9]*' out)
  [ ! -e "$scratch" ] || fail "the script left its copy behind"
done

# A secret in the path of the sample or of the script is hidden too, and the copy keeps its name.
mkdir -p "acme/acme's * data"
record shell CLIENT=acme
record job CLIENT=acme acme_mode=new
expect_exit 0 "$PROGRAM" narrow shell job --sample "acme/acme's * data" --repeats 2 --secret CLIENT \
  --script acme/again -- sh -c '! env | grep -q _mode=new || { basename "$(pwd)"; exit 5; }'
expect_blamed 'variable <secret>_mode'
for file in out err acme/again; do expect_no_text $file acme; done
expect_exit 5 acme/again
expect_text out "acme's * data"

# A hang is cut short at the same deadline, and a crash keeps its signal.
record shell
record job BROKEN=1
expect_exit 0 narrow --deadline 1s -- sh -c '[ -z "$BROKEN" ] || sleep 300'
expect_exit 137 ./reproduce.sh
expect_exit 0 narrow -- sh -c '[ -z "$BROKEN" ] || kill -SEGV $$'
expect_exit 139 ./reproduce.sh
[ ! -e reproduce.sh.secrets ]

# Neither a trial nor the script passes on a descriptor that the caller left open.
expect_exit 0 narrow -- sh -c '[ ! -e /proc/$$/fd/7 ] && [ -z "$BROKEN" ] || { ls /proc/self/fd; exit 4; }' 7< job
expect_exit 4 bash -c './reproduce.sh 7< job 12< job'
[ "$(paste -s out)" = "$(printf '0\t1\t2\t3')" ] || fail "descriptors leaked: $(cat out)"

# Only a script of its own is replaced.
expect_exit 2 narrow --script shell -- true
expect_text err "isn't a script of this program's"

# Nor is a file of the user's replaced or removed for having the name that the secrets would get.
echo 'DB_PASSWORD=only-copy' > deploy.secrets
for word in plain --token=swordfish; do
  expect_exit 2 narrow --script deploy -- sh -c '[ -z "$BROKEN" ]' $word
  expect_text err deploy.secrets
  expect_text deploy.secrets only-copy
done

# The command's streams are of the same kinds as in a trial, and a helper such as tee gets to finish.
expect_exit 0 narrow -- sh -c '[ -n "$BROKEN" ] || exit 0
  stat -Lc %F /proc/$$/fd/0 /proc/$$/fd/1 /proc/$$/fd/2 | cat > "$0"
  [ ! -e "$0.trial" ] || (sleep 0.05; echo last words >&2) &
  exit 4' "$here/kinds"
mv kinds kinds.trial
expect_exit 4 ./reproduce.sh
cmp kinds kinds.trial || fail "the script gave the command other streams: $(cat kinds)"
expect_text err 'last words'

# A limit on the size of files doesn't reach the log that the script's output goes to.
(ulimit -Sf 10; record job)
expect_exit 0 narrow -- sh -c 'echo checking; [ "$(ulimit -f)" != 10 ] || exit 4'
seq 9000 > log
expect_exit 4 sh -c './reproduce.sh >> log'
expect_text log checking

# The script makes its copy where the trials did, from wherever it's run.
record job BROKEN=1
mkdir disk
in_scratch='[ -z "$BROKEN" ] && exit
  case $(pwd -P) in "$0"/*) echo no quota; exit 4 ;; *) echo elsewhere; exit 5 ;; esac'
expect_exit 0 narrow --scratch disk -- sh -c "$in_scratch" "$(pwd -P)/disk"
expect_text out '| no quota'
(cd scripts; expect_exit 4 ../reproduce.sh)
