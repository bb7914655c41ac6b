#!/bin/bash
set -e
# The script that fix writes makes just its changes, and then becomes the command.
. "$(dirname "$0")/helpers.sh"
usual_options='--repeats 2' notes=seen
mkdir sample elsewhere
umask 022

# start [OPTION]... [NAME=VALUE]... COMMAND... starts it with just those variables and signals.
start() { env -i --default-signal "$@"; }

# Checks that the captures in expected and seen are of one launch.
expect_same_launch() {
  expect_exit 0 "$PROGRAM" diff expected seen
  expect_text out 'have 0 differences'
  rm expected seen
}

expect_not_run() {
  ! "$@" touch ran > out 2> err || fail "$*: it didn't fail"
  [ -s err ] && [ ! -s out ] && [ ! -e ran ] || fail "$*: it didn't just complain: $(cat out err)"
}

# This job needs a change of each kind.
odd=$'a\377\n${b} "c\'`d` \\'
(
  ulimit -n 1024; ulimit -Sn 256; ulimit -t 2000; ulimit -St 1000
  record shell env --ignore-signal=USR1 "ODD=$odd" LIBPATH=/opt/a:/opt/b:/opt/c EMPTY=
)
job_limits() { ulimit -n "$1"; ulimit -Sn 32; ulimit -t 4000; ulimit -St 500; umask 077; }
(job_limits 512; record job env --ignore-signal=PIPE LIBPATH=/opt/job QUOTA=0 JOB_ID=7)
cat > sample/run <<'END'
[ -n "$ODD" ] && [ "${EMPTY-unset}" = "" ] && [ -z "$QUOTA" ] && [ "$(umask)" = 0022 ] || exit
case $LIBPATH in *opt/a*opt/c*) ;; *) exit 1 ;; esac
[ "$(ulimit -n)" -ge 100 ] && [ "$(ulimit -Ht)" = 2000 ] || exit
sh -c 'kill -USR1 $$' && ! sh -c 'kill -PIPE $$' || exit
cat /proc/$$/environ /proc/$$/status /proc/$$/limits > "$1"
END
expect_exit 0 fix
expect_text out 'needs 9 changes'

# Started in the failing launch, it gives the command the launch of the trials that worked.
mv seen expected
(
  job_limits 512
  start --ignore-signal=PIPE PATH=/usr/bin:/bin LIBPATH=/opt/job QUOTA=0 JOB_ID=7 \
    ./fix.sh sh sample/run seen
)
expect_same_launch

# Tomorrow's job keeps its own settings, even those that mean something to bash or to the script.
echo "touch '$here/ran'" > startup
own=(
  JOB_ID=8 "RAW=$odd" 'odd name=1' -dash= '@=1' 'a[$(touch ran)]=1' 'BASH_FUNC_export%%=() { :; }'
  _=/job SHLVL=7 OLDPWD=/gone IFS=x PS1=a PS4=b OPTIND=4 RANDOM=4 LINENO=4 PPID=4 UID=4 BASH=/job
  SHELLOPTS=noexec:xtrace BASHOPTS=failglob "BASH_ENV=$here/startup" POSIXLY_CORRECT=1 FUNCNEST=1
  BASH_COMPAT=31 LC_ALL=C.UTF-8 PATH=/nowhere v0=a v1=b entry=c launch=d is_settled=e limits=f
  GLIBC_TUNABLES=glibc.malloc.arena_max=2:glibc.malloc.tcache_count=0
)
for signals in HUP,INT,QUIT,CHLD,TERM,TSTP,XFSZ,40 HUP; do
  (
    job_limits 300; ulimit -f 900
    start --ignore-signal=PIPE,$signals -- "${own[@]}" LIBPATH=/opt/new::/opt/a QUOTA=1 ODD=old \
      ./fix.sh "$BIN/record" seen 2> err
    ulimit -Sn 256; ulimit -St 1000; ulimit -Ht 2000; umask 022
    start --ignore-signal=USR1,$signals -- "${own[@]}" LIBPATH=/opt/a:/opt/c:/opt/new::/opt/a \
      "ODD=$odd" EMPTY= "$BIN/record" expected
  )
  [ ! -s err ] && [ ! -e ran ] || fail "the job's variables steered the script: $(cat err)"
  expect_same_launch
done

# A capture can't tell every GLIBC_TUNABLES from its neighbors, so the command itself says what it got.
variables() { start "$@" /usr/bin/env -0 | grep -azvE '^(ODD|EMPTY|LIBPATH)=' | sort -z; }
pieces=(glibc.malloc.check=0 glibc.malloc.arena_max=2 glibc.unknown=1 A=1 '*' '')
for value in "${pieces[@]}"; do
  for second in "${pieces[@]}"; do
    for tunables in "$value" "$value:$second" "$value:$second:glibc.malloc.tcache_count=0:$value"; do
      job=(glibc.before=1 "GLIBC_TUNABLES=$tunables" glibc.malloc.check=0 A=2 tunables=3)
      cmp -s <(variables "${job[@]}") <(variables "${job[@]}" ./fix.sh) ||
        fail "GLIBC_TUNABLES=$tunables didn't pass through"
    done
  done
done

# Entries stand alone if the list is unset or empty.
for list in OTHER= LIBPATH=; do
  [ "$(start $list ./fix.sh printenv LIBPATH)" = /opt/a:/opt/c ] || fail "$list: wrong entries"
done

# It needs a command, and a hard bound that has room for the soft one.
expect_exit 2 ./fix.sh
expect_text err "there's no command"
(ulimit -n 100; expect_not_run ./fix.sh)

# The command has the script's process, folder, streams and descriptors, and its own words.
(
  cd elsewhere
  echo typed | expect_exit 9 sh -c 'echo $$; exec "$@"' - ../fix.sh \
    sh -c 'echo $$; pwd -P; cat; printf "<%s>" "$@" >&2; echo third >&3; exit 9' - '' 'a *' -i 3> fd3
  pid=$(head -1 out)
  [ "$(paste -sd' ' out)" = "$pid $pid $(pwd -P) typed" ] || fail "it isn't the command: $(cat out)"
  [ "$(cat err fd3)" = '<><a *><-i>third' ] || fail "words or descriptors were lost: $(cat err fd3)"
)
[ "$(./fix.sh ls /proc/self/fd)" = "$(ls /proc/self/fd)" ] || fail "a descriptor leaked"
(ulimit -Sn 6; ulimit -Sf 0; ./fix.sh true)

# The command is sought in the new PATH, whatever it's called.
mkdir tools
for name in tool a=b - -i; do printf '#!/bin/sh\necho found\n' > "tools/$name"; done
chmod +x tools/*
record shell "PATH=/opt/a:$here/tools:/usr/bin:/bin"
record job
echo tool > sample/run
expect_exit 0 fix
for name in tool a=b - -i; do
  [ "$(start PATH=/nowhere ./fix.sh "$name")" = found ] || fail "it didn't run $name"
done
expect_exit 127 ./fix.sh no-such-tool

# As in a trial, PWD names the command's folder if the job has it, or if the fix sets it.
[ "$(start PWD=/ ./fix.sh /usr/bin/printenv PWD)" = "$(pwd -P)" ] || fail "PWD is stale"
expect_exit 1 start ./fix.sh /usr/bin/printenv PWD
record shell PWD=/home/ann
echo 'grep -qz ^PWD= /proc/$$/environ' > sample/run
expect_exit 0 fix
[ "$(start ./fix.sh printenv PWD)" = "$(pwd -P)" ] || fail "PWD wasn't set"

# Secrets come from the file beside the script, from any folder and by any name.
token="it's \$a"$'\n'swordfish
record shell "DB_TOKEN=$token" LIBPATH=/opt/b:https://ann:[REDACTED]@repo
record job LIBPATH=/opt/job acme_mode=1
echo '[ -n "$DB_TOKEN" ] && [ -z "$acme_mode" ] && [ "${LIBPATH%%:*}" = /opt/b ]' > sample/run
mkdir 'my scripts'
expect_exit 0 fix --script 'my scripts/mend' --secret-text acme
secrets='my scripts/mend.secrets'
for secret in swordfish [REDACTED] acme; do
  for file in out err 'my scripts/mend'; do expect_no_text "$file" $secret; done
done
[ "$(stat -c %a "$secrets")" = 600 ] || fail "the secrets aren't private"

expect_secrets_from() {
  (cd "$1"; start "PATH=$2" acme_mode=1 LIBPATH=/opt/job "$3" "$BIN/record" "$here/seen")
  start "PATH=$2" "DB_TOKEN=$token" LIBPATH=/opt/b:https://ann:[REDACTED]@repo "$BIN/record" expected
  expect_same_launch
}
ln -s '../my scripts/mend' elsewhere/link
expect_secrets_from / /bin "$here/my scripts/mend"
expect_secrets_from elsewhere /bin '../my scripts/mend'
expect_secrets_from / "$here/my scripts" mend
expect_secrets_from 'my scripts' : mend
expect_secrets_from . /nowhere elsewhere/link

# Without all of them, the command isn't run.
mv "$secrets" whole
expect_not_run 'my scripts/mend'
expect_text err "can't read"
for damage in 'head -c0' 'head -c20' 'head -3'; do
  $damage whole > "$secrets"
  expect_not_run env secret_word_{0,1,2}=A=1 'my scripts/mend'
done
