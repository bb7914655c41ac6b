# Reviews

## 2027-01-07, at 8ec56e2

### What was tried
All of it ran the built programs, as root, with glibc 2.36 and bash 5.2. These held up:
- 150 random pairs of launches, with odd bytes, bash's own variable names, up to 30 ignored signals, limits and umasks. A trial, fix.sh and reproduce.sh each gave a command just what a direct start gave it.
- `lacks:`, `adds:` and `order:` for 3,894 random pairs of lists, against a model.
- A capture that's cut short or piped in, `nohup`, a search that's killed during a trial, and a session with an open descriptor and with blocked and ignored signals.
- Hangs, endless and binary output, 5,000 differences, 10,000 secrets, and a list with 60 needed entries. None took over four seconds.

Not tried: another user's process, or a folder that can't be written to.

### Bugs, worst first
`w` and `f` are the working and failing captures, and `s` is an empty folder. Unless more is said, they differ only in `A=1` against `A=2`.

**1. A secret in one of README.md's forms is printed, and written into the script that's meant to be shared.** README.md's table and rule 6 of NOTES.md say that it's hidden. In each case here `[REDACTED]` is there in full, with no warning.
- `NAME=VALUE` after a quotation mark or another `=`:

      why-it-fails narrow w f --sample s -- sh -c 'CONN="password=[REDACTED] host=db"; test $A = 1'
      why-it-fails narrow w f --sample s -- sh -c ": curl -d 'key=[REDACTED]' https://h; test \$A = 1"

  reproduce.sh has the password, and there's no reproduce.sh.secrets. The same goes for `"pwd=[REDACTED];uid=ann"`, `(USER=ann)(PASSWORD=[REDACTED])`, `mode=fast:password=[REDACTED]` and `https://h/#key=[REDACTED]` in such a command. `diff` prints the values `-d "key=[REDACTED]"`, `conn=password=[REDACTED]` and `/opt/a:pwd=[REDACTED]` whole.
- `--NAME VALUE` with two spaces between the words. Give only `w` the variable `OPTS='--user ann --password  [REDACTED]'`. `diff` prints it, and `fix w f --sample s -- sh -c 'test -n "$OPTS"'` puts it in its report and in fix.sh. In a command for `sh -c`, it also reaches reproduce.sh if a tab or a continued line is between the words, or the option begins a line.
- A URL's password that's repeated, if the path has an `@`. Give both captures pip's `REPO=git+https://ann:[REDACTED]@git.example/lib.git@v1.2`, and have the command print `bad login ann/[REDACTED]` as it fails. The report quotes that line whole, though README.md says that such a secret is "hidden wherever it's repeated". Without the `@v1.2`, it is.

**2. fix.sh damages GLIBC_TUNABLES, so a fix that was seen to work fails in the job.** Give both launches `GLIBC_TUNABLES=glibc.malloc.arena_max=2:glibc.malloc.tcache_count=0`, and capture them with `record FILE`.

    why-it-fails fix w f --sample s -- sh -c 'test $A = 1 && printenv GLIBC_TUNABLES | grep tcache'

It offers `A=1`, which "worked all 5 times". Started in the failing launch, `./fix.sh` with that command exits with 1, and `./fix.sh env` shows two variables in place of the one:

    GLIBC_TUNABLES=glibc.malloc.arena_max=2
    glibc.malloc.tcache_count=0

It should pass through as it was, by rule 12 and README.md's "The one variable that the script's shell alters is PWD". `record --pid` of a `sleep`, and README.md's `cat` line, capture the same two wrong variables. So `diff` of such a capture and a `record FILE` of the same launch reports two differences that don't exist.

**3. A put-back that gives different results isn't called flaky, and the report says that it was steady.** `w` has `A=1 B=1` and `f` has `A=2 B=2`. The command prints "no quota" and exits with 1 under `A=2 B=2`, and works if `A=1`. Under `A=2 B=1`, it takes turns to print "disk full" and exit with 7, and to die of SIGSEGV. The search saw three of each.

By rule 3, "If the same settings gave different results, I'm told that the command is flaky". `narrow` exits with 0, shows only "disk full" for B's put-back, and says "each put-back gave its result all 5 times". The crashes are never mentioned.

**4. A variable is blamed only because the error quotes it, if another variable has the same value.** `w` has `A=1 USER=ann LOGNAME=ann`, and `f` has `A=2 USER=batch LOGNAME=root`.

    why-it-fails narrow w f --sample s -- sh -c 'test $A = 1 || { echo "no quota for $USER" >&2; exit 1; }'

Only A should be blamed, since NOTES.md says that quoted values of the variables that differ are left out, and these have three bytes or more. It says "needs these 2 together", A and USER, with "no quota for ann" as another failure.

### For the owner to decide
Each of these is as README.md or NOTES.md says, and was seen to happen.
- **`fix` can send a job's results to the wrong place.** Any name that ends in PATH is a list, even one that holds a single folder. Take `OUT_PATH=/data/good` against an unusable `/data/blocked/out`, and the command `mkdir -p "$OUT_PATH" && echo hi > "$OUT_PATH/result"`. `fix` offers to put `/data/good` in front. The job then exits with 0, having written to `/data/good:/data/blocked/out/result`. Should a variable be changed whole if neither value has a colon?
- **Trials can change the real sample, with no warning.** A command given as the absolute path of a script in the sample, which begins with `cd "$(dirname "$0")"`, appended to a real file 20 times. Another removed a real file through a link to the folder above the sample. Should a word of the command that leads into the sample be refused, as a link is?
- **A needed difference can be missed.** If B turns `error 3221225477` into `error 3221225781`, it isn't blamed, since both are taken for times. A command that prints `errno=13` or `errno=24` at random isn't flaky.
- **A needless one can be blamed.** With `B=1` against `B=2`, the message `failed with B=$B` gets B blamed, since the value is so short.
- **Secrets close to a known form are shown.** `Authorization:Bearer [REDACTED]` with no space, which curl accepts, goes into reproduce.sh.
