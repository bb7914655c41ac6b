# Reviews

## 2027-01-07, at 8ec56e2
Bugs 1, 2 and 3 have since been fixed, and so has the first of the gaps for the owner.

### What was tried
All of it ran the built programs, as root, with glibc 2.36 and bash 5.2. These held up:
- 150 random pairs of launches, with odd bytes, bash's own variable names, up to 30 ignored signals, limits and umasks. A trial, fix.sh and reproduce.sh each gave a command just what a direct start gave it.
- `lacks:`, `adds:` and `order:` for 3,894 random pairs of lists, against a model.
- A capture that's cut short or piped in, `nohup`, a search that's killed during a trial, and a session with an open descriptor and with blocked and ignored signals.
- Hangs, endless and binary output, 5,000 differences, 10,000 secrets, and a list with 60 needed entries. None took over four seconds.

Not tried: another user's process, or a folder that can't be written to.

### Bugs, worst first
`w` and `f` are the working and failing captures, and `s` is an empty folder. Unless more is said, they differ only in `A=1` against `A=2`.

**1. A secret in one of README.md's forms is printed, and written into the script that's meant to be shared.** README.md's table and rule 6 of NOTES.md say that it's hidden. In each case here `[REDACTED]` is there in full, with no warning.
- `NAME=VALUE` after a quotation mark or another `=`:

      why-it-fails narrow w f --sample s -- sh -c 'CONN="password=[REDACTED] host=db"; test $A = 1'
      why-it-fails narrow w f --sample s -- sh -c ": curl -d 'key=[REDACTED]' https://h; test \$A = 1"

  reproduce.sh has the password, and there's no reproduce.sh.secrets. The same goes for `"pwd=[REDACTED];uid=ann"`, `(USER=ann)(PASSWORD=[REDACTED])`, `mode=fast:password=[REDACTED]` and `https://h/#key=[REDACTED]` in such a command. `diff` prints the values `-d "key=[REDACTED]"`, `conn=password=[REDACTED]` and `/opt/a:pwd=[REDACTED]` whole.
- `--NAME VALUE` with two spaces between the words. Give only `w` the variable `OPTS='--user ann --password  [REDACTED]'`. `diff` prints it, and `fix w f --sample s -- sh -c 'test -n "$OPTS"'` puts it in its report and in fix.sh. In a command for `sh -c`, it also reaches reproduce.sh if a tab or a continued line is between the words, or the option begins a line.
- A URL's password that's repeated, if the path has an `@`. Give both captures pip's `REPO=git+https://ann:[REDACTED]@git.example/lib.git@v1.2`, and have the command print `bad login ann/[REDACTED]` as it fails. The report quotes that line whole, though README.md says that such a secret is "hidden wherever it's repeated". Without the `@v1.2`, it is.

**2. fix.sh damages GLIBC_TUNABLES, so a fix that was seen to work fails in the job.** Give both launches `GLIBC_TUNABLES=glibc.malloc.arena_max=2:glibc.malloc.tcache_count=0`, and capture them with `record FILE`.

    why-it-fails fix w f --sample s -- sh -c 'test $A = 1 && printenv GLIBC_TUNABLES | grep tcache'

It offers `A=1`, which "worked all 5 times". Started in the failing launch, `./fix.sh` with that command exits with 1, and `./fix.sh env` shows two variables in place of the one:

    GLIBC_TUNABLES=glibc.malloc.arena_max=2
    glibc.malloc.tcache_count=0

It should pass through as it was, by rule 12 and README.md's "The one variable that the script's shell alters is PWD". `record --pid` of a `sleep`, and README.md's `cat` line, capture the same two wrong variables. So `diff` of such a capture and a `record FILE` of the same launch reports two differences that don't exist.

**3. A put-back that gives different results isn't called flaky, and the report says that it was steady.** `w` has `A=1 B=1` and `f` has `A=2 B=2`. The command prints "no quota" and exits with 1 under `A=2 B=2`, and works if `A=1`. Under `A=2 B=1`, it takes turns to print "disk full" and exit with 7, and to die of SIGSEGV. The search saw three of each.

By rule 3, "If the same settings gave different results, I'm told that the command is flaky". `narrow` exits with 0, shows only "disk full" for B's put-back, and says "each put-back gave its result all 5 times". The crashes are never mentioned.

**4. A variable is blamed only because the error quotes it, if another variable has the same value.** `w` has `A=1 USER=ann LOGNAME=ann`, and `f` has `A=2 USER=batch LOGNAME=root`.

    why-it-fails narrow w f --sample s -- sh -c 'test $A = 1 || { echo "no quota for $USER" >&2; exit 1; }'

Only A should be blamed, since NOTES.md says that quoted values of the variables that differ are left out, and these have three bytes or more. It says "needs these 2 together", A and USER, with "no quota for ann" as another failure.

### For the owner to decide
Each of these is as README.md or NOTES.md says, and was seen to happen.
- **`fix` can send a job's results to the wrong place.** Any name that ends in PATH is a list, even one that holds a single folder. Take `OUT_PATH=/data/good` against an unusable `/data/blocked/out`, and the command `mkdir -p "$OUT_PATH" && echo hi > "$OUT_PATH/result"`. `fix` offers to put `/data/good` in front. The job then exits with 0, having written to `/data/good:/data/blocked/out/result`. Should a variable be changed whole if neither value has a colon?
- **Trials can change the real sample, with no warning.** A command given as the absolute path of a script in the sample, which begins with `cd "$(dirname "$0")"`, appended to a real file 20 times. Another removed a real file through a link to the folder above the sample. Should a word of the command that leads into the sample be refused, as a link is?
- **A needed difference can be missed.** If B turns `error 3221225477` into `error 3221225781`, it isn't blamed, since both are taken for times. A command that prints `errno=13` or `errno=24` at random isn't flaky.
- **A needless one can be blamed.** With `B=1` against `B=2`, the message `failed with B=$B` gets B blamed, since the value is so short.
- **Secrets close to a known form are shown.** `Authorization:Bearer [REDACTED]` with no space, which curl accepts, goes into reproduce.sh.

## 2027-01-07, at be867fb
Bug 1 has since been fixed.

### What was tried
This looked where the review above didn't, and its bugs aren't repeated. All of it ran the built programs, as root, with bash 5.2. These held up:
- Real failures of Python, Go, Java, make and dd, under a shell's launch and a scheduler's, with low limits on files, stack, file size, CPU time and address space. The cause was found each time, once with LANG beside it (see below).
- 1,700 searches whose errors had 17 kinds of random names and numbers. None blamed the wrong thing. Four were called flaky: three fit bug 1, and one is a case that NOTES.md names.
- 1,200 searches and diffs with random Unicode, broken UTF-8 and pieces of times and secrets. Nothing panicked, and each script exited as it should.
- Odd names of samples, odd words in commands, a sample of 23,000 files, and a search that's paused past a trial's deadline.
- Trials that remove their folder, swap it for a link, nest it 3,000 deep or keep starting daemons.
- fix.sh with open and closed descriptors, exported functions and 12,000 variables.

Not tried, again: another user's process, or a folder that can't be written to.

### Bugs, worst first
`w`, `f` and `s` are as above. `narrow CMD` stands for `why-it-fails narrow w f --sample s -- CMD`.

**1. A steady failure is called flaky because an unrelated variable's value turns up inside a changing number or name.** `w` has `A=1 COLUMNS=120 HISTSIZE=500`, and `f` has just `A=2`.

    narrow perl -e '$ENV{A} == 1 and exit; printf STDERR "step $_: loss %.3f\n", rand for 1..100; die "no quota\n"'

A should be blamed. NOTES.md says that a changing number "doesn't make a command flaky", and that "a value that's only part of a longer number or ID isn't a quotation", as 120 is of 0.120. In 37 searches of 40, it said that the command is flaky and exited with 3. With `COLUMNS=80 HISTSIZE=5000`, all 40 blamed A. `EDITOR=vim` does the same when one failing run's temporary name is `/tmp/tmp2byvimo_`.

**2. A difference that only adds a warning is blamed, if the command goes on to print more than 64 KB when it works.** Give `f` also `LC_ALL=en_US.UTF-8`, where that locale isn't installed, so that bash warns as it starts.

    narrow bash -c 'test $A = 1 || { echo no quota >&2; exit 1; }; seq 20000 >&2'

Only A should be blamed. A run that worked printed the same warning, so README.md and NOTES.md call that line harmless. It says "needs these 2 together", A and LC_ALL. With `seq 100`, it blames A alone.

**3. A command that makes its own process group can't be searched, and the report wrongly says that the working launch fails.** Job scripts do this to clean up their children.

    narrow perl -e 'setpgrp or die "setpgrp: $!\n"; exit($ENV{A} != 1)'

With `A=1`, that works when it's started from a script, and `setpgrp` works in an interactive shell too. So A should be blamed. `narrow` and `fix` both say "The command fails under the working launch too", with "setpgrp: Operation not permitted". Python's `os.setpgrp()` gets the same.

**4. reproduce.sh doesn't fail as the trials did,** against rule 7, in two cases.
- Run `narrow sh -c 'sleep 0.2; test $A = 1 || exit 7'`. Then, in an interactive bash, run `export SHELLOPTS; ./reproduce.sh`. It should exit with 7, and does without the export. It exits with 0, so a setting of the session makes the failure seem gone. `env SHELLOPTS=monitor ./reproduce.sh` does the same.
- Run `narrow bash -c 'sleep 100 & trap "" TERM; kill -- -$$ || exit 9; test $A = 1'`, which kills its own process group. The trials exit with 1, and the report says so. The script prints "No such process" and exits with 9.

**5. The search kills a process of the user's that no trial started.** Here a helper starts a daemon while the search is running:

    bash -c '(sleep 0.5; sleep 8 & echo $! > pid) & exec why-it-fails narrow w f --sample s -- sh -c "sleep 0.1; test \$A = 1"'

`sleep 8` should outlive the search, since only a trial's stragglers are to be cleaned up. It's dead when the search ends, with nothing said. With `exec sleep 2` in place of the search, it's alive.

**6. A sample with a link to /dev/stdout is refused.** Containers send their logs there that way. After `ln -s /dev/stdout s/access.log`, `narrow sh -c 'test $A = 1'` should blame A, since the link doesn't lead into the sample. `narrow` and `fix` exit with 2 and say `"/proc/self": access is denied`, even to root, and don't name the link. Links to /dev/stderr and /etc/mtab are refused in the same way.

**7. Two recorders that write one file at once can leave a capture of neither launch.** That can happen when two jobs with the same `record` line overlap.

    A=1 record c & (ulimit -Sn 64; A=2 record c) & wait

`c` should have one launch or the other. In 46 tries of 100, it had one's variables followed by the other's limits, and then its own. A file with two sets of limits isn't refused either. After `cat w f > c`, as `>>` in the `cat` line would give, `diff w c` exits with 0 and takes `c` for `w`'s variables with `f`'s limits. It also lists a made-up variable, whose name is `w`'s status.

**8. A duration makes a command flaky if its unit changes and there's a space before it.** The command fails with "failed after 980 ms" and "failed after 1.2 s" by turns. NOTES.md says that durations such as 9 ms are left out, so A should be blamed, as it is for `980ms` and `1.2s`. It exits with 3.

### For the owner to decide
Each of these is as README.md or NOTES.md says, and was seen to happen.
- **Silent failures at different steps count as one.** Take `A=1 B=1` against `A=2 B=2`, and the script `set -e; echo fetch; test $A = 1; echo load; test $B = 1; echo done`. The job dies after "fetch", because of A. `narrow` blames B, and reproduce.sh dies after "load". The report does say that there's a second cause. Should it count if a trial prints a harmless line that the original never reached?
- **The core limit is blamed for a crash that it doesn't cause.** If only the job allows core files, and a shell's child crashes, "Segmentation fault (core dumped)" isn't "Segmentation fault". So `core` is listed beside the real cause.
- **A put-back that "fails another way" may show no other error.** A Python test that ran out of open files had LANG blamed too. Only the last six lines of each run are quoted, and they differed just in a temporary path, so the report doesn't show why. Should it quote the lines that differ?
- **More secrets close to a known form are shown.** `diff` prints `password: "[REDACTED]"`, `password = [REDACTED]` and `{'password': '[REDACTED]'}` whole, which is how YAML, INI files and Python write them.
