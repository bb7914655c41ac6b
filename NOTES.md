# Notes

## Rules that must always hold
1. Every difference that's blamed is needed: the report shows that the failure went away when that one was put back.
2. In `narrow`, a trial counts only if it fails the way the original did.
3. If the same settings gave different results, the command is reported as flaky, and nothing is blamed. For `fix`, the only results are working and failing.
4. A number that changes by chance never makes a command flaky. But two runs that name different errors are never one failure because a time or a changing ID stands next to the error.
5. A difference that only changes the quotation marks, or a stamp in one of README.md's forms, is never blamed.
6. Each value, entry, bound, umask and ignored signal of a trial comes from one of the two captures, and never from the session that the search is run in.
7. Every trial starts in a fresh copy of the sample folder, ends by its deadline, and leaves no process behind.
8. A secret in one of README.md's forms, or one that's named by `--secret` or `--secret-text`, is in neither the report nor the script, wherever in the text it stands.
9. Hiding a secret never changes what a trial is given, or what's blamed. The one exception is that `fix` changes a list whole if it holds a secret.
10. An entry of a list is only listed if one launch's value has it and the other's doesn't. Listing it changes nothing about what's tried, what's blamed or what's in a script.
11. A fix is only offered if the failing launch was seen to work with exactly those changes, and to fail with any one change or added entry left out.
12. `fix` puts nothing in front of a variable unless one of its two values has a colon.
13. `narrow`'s script fails as the trials did. README.md's known limits have two cases where it doesn't yet.
14. Started in the failing launch, `fix`'s script gives the command the settings that were seen to work, and passes the rest through, apart from PWD.

## Other rules
These are the rules that neither SPEC.md nor README.md gives.

### Captures
- `record --pid` refuses another user's process, even for root, and one that has overwritten its variables. A capture is only written to a regular file.
- If glibc cut GLIBC_TUNABLES before a part that doesn't begin with `glibc.`, such as the empty one after a last colon, only `record FILE` captures it whole.
- Signals 32 and 33 belong to the C library, and are neither compared nor set.

### What a command is given
- A limit's soft and hard bounds are one difference. A hard bound that this session can't raise itself to stops the search before it starts.
- Of two variables with one name the first is kept, and an entry with no name or no `=` is dropped. A trial gets them sorted by name, and `fix`'s script may change their order.
- A command can't be started with more than about 14,000 variables. That stops a search, and `fix`'s script fails without running the command.
- PWD, if a launch has it, names the folder that the command runs in, so its value is never blamed. If a fix sets PWD, the report shows the working capture's value, but the script sets it to the folder that it's started in.
- A sample is refused if a link in its copy would lead into the original.

### What's blamed
- The original failure is what the command does when it's rerun with all of the failing launch.
- A difference is put back into the reproduction, which is the working launch plus the blamed differences. The failure has gone away even if another takes its place, and the report says which happened.
- The blamed set has nothing to spare, but a smaller one may exist elsewhere. If the failing launch has a second, separate cause, the report says so.

### Comparing runs
- Two runs are the same failure if they end alike and print the same lines, in any order, in the last 64 KB of each stream. A line that one run has there may be in the 64 KB before that in the other. The text of `--match` is sought in all of the output, and `--match ''` compares just the ending.
- That comparison leaves out times, numbers and random names that change, quoted values of the variables that differ, and lines that a run which worked also printed. The rest of a line counts, with or without spaces.
- A killed run's unfinished last line counts, unless it follows other lines and may have been cut: the stream ends at a multiple of 4,096 bytes, or was written to in the second half of a run that the deadline, SIGKILL or SIGXCPU ended.
- If standard output is never the same twice, only standard error is compared, and the report says so. If that has only harmless lines, the command is flaky.

### Flakiness
- The runs of a put-back that fails another way are compared with each other as the failing launch's are, and so are those of the failing launch with all the blamed differences put back. The one exception is that they may have only harmless lines on standard error, if the failing launch's standard output was left out too.
- `fix` takes two trials for the same settings if they gave the command the same launch, whichever changes led to it. If those of a flaky command are neither capture's, the report names the settings that were changed in the failing launch.
- Flakiness rarer than about one run in `--repeats` may be missed.

### Times, and numbers and names that change
- Besides README.md's stamps, a time is a date such as 2027-01-06, a clock with seconds, a duration such as 0.25s or 9 ms, or any number of ten digits or more. So errors 3221225477 and 3221225781 are one failure unless `--match` names one. A fraction, a zone or a date that's joined to a clock goes with it.
- A number that changes between repeats is left out, whether it's a process ID or `errno=24` against `errno=13`, but an error in words isn't. It's the failing launch's repeats that show what changes. For a line that only the working launch prints, or for the runs of a put-back, their own repeats show it.
- A number that reads as part of its neighbor goes with it: the 24 of `4982.24`, the 13 of `13:01:46:40`, the -11 of `2027-01-06 01:46:40 -11`, and the 404 of `01:46:40,404 gone`. Three digits after a clock and a comma count if another comma or the end of the line follows, unless they vary.
- A name with no digit is taken for random if every repeat has a new one, of one size and in one place, and the names have mixed capitals, some have digits, or their path has "tmp" in it. With `--repeats 2`, two errors of one size can pass for such a name.

### Quoted values
- A value isn't taken to be quoted where it's only part of a longer number or ID, or is in a number or a random name that changes. It does count there if every repeat has it in that same place, as in `job4711_$RANDOM`.
- A line that really quotes one value, and has another by chance, is known by trying each reading of it. With more than five values in the line, those that are equal are read alike, and only the five shortest can be chance.
- A quoted value of under three bytes, or a default printed in its place, isn't recognized. Its variable is then listed, with a put-back that "fails another way" and a hint to use `--match`. The one default that's known is /tmp, for TMPDIR.

### Secrets
- A secret of under four bytes is hidden as its variable's value, but isn't looked for in other text. Nor is a secret that the command prints encoded.
- JSON whose own quotation marks are escaped isn't one of the forms. Output is masked a line at a time, so a form isn't known there if it's split over two.
- A mark or a bracket doesn't end an unquoted value, so `'key=VALUE'` is shown as `'key=<secret>`. Between double marks, `\"` doesn't end the value. More of a value that's joined to its closing mark, as in `'it'\''s'`, is hidden too.
- A password may have a `/` or an `@` in it, so it's hidden up to the URL's last `@`, and `https://host:8080/@scope/pkg` has `8080/` hidden. "An `@` in the path doesn't count" only applies to a user name without a password.
- A `NAME=VALUE` inside another's unquoted value is also hidden where it's repeated alone, as is what a URL's password would be if it ended at an earlier `@`. That goes for the first eight in one value.
- A list's entries are compared as they really are, so two lines may read alike once they're masked. A secret with colons in it is a `<secret>` in each entry that it reaches, and so is an empty entry beside one of those colons.
- A secret is hidden in a variable's name, and in the path of the sample, the script or `--scratch`, too. A message about the program's own trouble goes to standard error unmasked, and quotes a path or a name as it was given.

### What's offered as a fix
- Entries in front, or the soft bound alone, count as not working if they failed together with the rest of the final fix. One run is enough to show that.
- A list is also changed whole if the working value has no entries, or if putting them in front would pass the kernel's 128 KB for one variable.

### The scripts
- The script and PATH.secrets only replace files that this program wrote. Any other file of either name stops the search before it starts. If PATH is a symbolic link, the script is written where that leads.
- `narrow`'s script copies the sample as it is when the script is run, with the script itself if that was written there. Its copy has the same name as a trial's, and lies as deep in the same folder. It knows that folder and the sample by their absolute paths, with links resolved when the search began.
- `narrow`'s script has the working launch's locale and zone unless they're blamed, so its quotation marks and stamps may differ from the report's.
- `narrow`'s script passes the command's output through pipes, and waits up to two seconds for them to close. It then kills what's left of its process group, but doesn't hunt stragglers as a trial does.
- `fix`'s script puts its entries in front even if they're there already. It doesn't cap a soft bound again, so it fails if that day's hard bound is below it.
- `fix`'s script looks for its secrets beside the name that it was started by, and if there's no such file, beside the file that this name is a link to. A file that lacks one of them counts as unreadable.
