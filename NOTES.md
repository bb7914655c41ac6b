# Notes

## Rules that must always hold
1. Every difference that it blames is needed: I'm shown that the failure went away when that one was put back.
2. In `narrow`, a trial counts only if it fails the way the original did.
3. If the same settings gave different results, I'm told that the command is flaky, and nothing is blamed. For `fix`, the only results are working and failing. A number that changes by chance never makes a command flaky.
4. Each value, entry, bound, umask and ignored signal of a trial comes from one of my two captures, and never from the session that I run the search in.
5. Every trial starts in a fresh copy of my sample folder, ends by its deadline, and leaves no process behind.
6. A secret in one of README.md's forms, or one that I name by `--secret` or `--secret-text`, is in neither the report nor the script, wherever in the text it stands.
7. `narrow`'s script fails as the trials did.
8. Two runs that name different errors are never one failure because a time or a changing ID stands next to the error.
9. A difference that only changes the quotation marks, or a stamp in one of README.md's forms, is never blamed.
10. Hiding a secret never changes what a trial is given, or what's blamed. The one exception is that `fix` changes a list whole if it holds a secret.
11. A fix is only offered if the failing launch was seen to work with exactly those changes, and to fail with any one change or added entry left out.
12. Started in the failing launch, `fix`'s script gives the command the settings that were seen to work, and passes the rest through, apart from the variables that README.md lists.
13. An entry of a list is only listed if one launch's value has it and the other's doesn't.
14. The lines that say how a list differs change nothing about what's tried, what's blamed or what's in a script.
15. `fix` puts nothing in front of a variable unless one of its two values has a colon.

## Other rules
- The original failure is what the command does when it's rerun with all of the failing launch. The report shows it, and `--match` pins it to a text.
- A failure has gone away even if another takes its place. The report says of each blamed difference whether putting it back makes the command work or fail another way.
- The runs of a put-back that fails another way are compared with each other as the failing launch's are, and their own repeats show which numbers and names vary. With `--match`, only their endings are. By rule 3, the same goes for the failing launch with all the blamed differences put back.
- A difference is put back into the reproduction, which is the working launch plus the blamed differences. If the failing launch has a second, separate cause, the report says so.
- A number that changes between repeats is left out, whether it's a process ID or `errno=24` against `errno=13`, so it doesn't make a command flaky. An error in words does.
- Two runs are the same failure if they end alike and print the same lines, in any order, in the last 64 KB of each stream. A line that one run has there may be in the 64 KB before that in the other. The text of `--match` is sought in all of the output.
- A killed run's unfinished last line counts, unless it follows other lines and may have been cut: the stream ends at a multiple of 4,096 bytes, or was written to in the second half of a run that the deadline, SIGKILL or SIGXCPU ended.
- That comparison leaves out times, numbers and random names that varied between repeats of the failing launch, quoted values of the variables that differ, and lines that a run which worked also printed. The rest of a line counts, with or without spaces. For a line that only the working launch prints, its own repeats show what varies.
- Besides README.md's stamps, a time is a date such as 2027-01-06, a clock with seconds, a duration such as 0.25s or 9 ms, or any number of ten digits or more, so errors 3221225477 and 3221225781 are one failure unless `--match` names one. A fraction, a zone or a date that's joined to a clock goes with it.
- A number that reads as part of its neighbor goes with it: the 24 of `4982.24`, the 13 of `13:01:46:40`, the -11 of `2027-01-06 01:46:40 -11`, and the 404 of `01:46:40,404 gone`. Three digits after a clock and a comma count if another comma or the end of the line follows, unless they vary.
- A name with no digit is taken for random if every repeat has a new one, of one size and in one place, and the names have mixed capitals, some have digits, or their path has "tmp" in it. With `--repeats 2`, two errors of one size can pass for such a name.
- A number or a random name that changes between repeats is left out even where it has a variable's value in it. The value only counts as quoted there if every repeat has it in that same place, as in `job4711_$RANDOM`.
- A line that really quotes one value, and has another by chance, is known by trying each reading of it. With more than five values in the line, those that are equal are read alike, and only the five shortest can be chance.
- A quoted value of under three bytes, or a default printed in its place, isn't recognized. Its variable is then listed, with a put-back that "fails another way" and a hint to use `--match`. The one default that's known is /tmp, for TMPDIR. A value that's only part of a longer number or ID isn't a quotation.
- If standard output is never the same twice, only standard error is compared, and the report says so. If that has only harmless lines, the command is flaky, unless they're a put-back's and the failing launch's standard output was left out too. `--match ''` compares just the ending.
- The blamed set has nothing to spare, but a smaller one may exist elsewhere. Flakiness rarer than about one run in `--repeats` may be missed.
- A limit's soft and hard bounds are one difference. A hard bound that this session can't raise itself to stops the search before it starts.
- PWD, if a launch has it, names the trial's folder, so its value is never blamed. Other paths to the real sample aren't redirected, and a sample is refused if a link in its copy would lead into the original. A link to a folder above the sample is allowed.
- Signals 32 and 33 belong to the C library, and are neither compared nor set.
- Variables reach a trial sorted by name. Of two with one name, the first is kept. A mixture of more than about 14,000 can't be started, and stops the search.
- If glibc cut GLIBC_TUNABLES before a part that doesn't begin with `glibc.`, such as the empty one after a last colon, `record --pid` and the `cat` line don't capture it whole. `record FILE` does, and `fix`'s script passes it through.
- `record --pid` refuses another user's process, even for root, and one that has overwritten its variables. A capture is only written to a regular file.
- A secret of under four bytes is hidden as its variable's value, but isn't looked for in other text. Nor is a secret that the command prints encoded.
- The forms of secrets are taken literally, so `Authorization:Bearer x` with no space isn't one, nor is JSON whose own quotation marks are escaped. Output is masked a line at a time, so a form isn't known there if it's split over two.
- A mark or a bracket doesn't end an unquoted value, so `'key=VALUE'` is shown as `'key=<secret>`. Between double marks, `\"` doesn't end the value. More of a value that's joined to its closing mark, as in `'it'\''s'`, is hidden too.
- A `NAME=VALUE` inside another's unquoted value is also hidden where it's repeated alone, as is what a URL's password would be if it ended at an earlier `@`. That goes for the first eight in one value.
- A password may have a `/` or an `@` in it, so it's hidden up to the URL's last `@`, and `https://host:8080/@scope/pkg` has `8080/` hidden. "An `@` in the path doesn't count" only applies to a user name without a password.
- A list's entries are compared as they really are, and each is shown with whatever is hidden of it in the whole value. So two lines may read alike, and a secret with colons in it is a `<secret>` in each entry that it reaches. An empty entry beside one of those colons is a `<secret>` too.
- A list whose name makes it secret, or that `--secret` names, has no `lacks:`, `adds:` or `order:` lines, since its value is hidden altogether.
- A secret is hidden in a variable's name, and in the path of the sample, the script or `--scratch`, too. A message about the program's own trouble goes to standard error unmasked, and quotes a path or a name as I gave it.
- `narrow`'s script copies the sample as it is when the script is run, with the script itself if that was written there. Its copy has the same name as a trial's, and lies as deep in the same folder. It knows that folder and the sample by their absolute paths, with links resolved when the search began.
- `narrow`'s script has the working launch's locale and zone unless they're blamed, so its quotation marks and stamps may differ from the report's.
- The script and PATH.secrets only replace files that this program wrote. Any other file of either name stops the search before it starts. If PATH is a symbolic link, the script is written where that leads.
- `narrow`'s script passes the command's output through pipes, and waits up to two seconds for them to close. It then kills what's left of its process group, but doesn't hunt stragglers as a trial does.
- `fix` takes two trials for the same settings if they gave the command the same launch, whichever changes led to it. If those of a flaky command are neither capture's, the report names the settings that were changed in the failing launch.
- A list or a limit is changed whole only if entries in front, or the soft bound alone, failed together with the rest of the final fix. One run is enough to show that.
- A list is also changed whole if the working value has no entries, or if putting them in front would pass the kernel's 128 KB for one variable.
- If a fix sets PWD, the report shows the working capture's value, but the script sets it to the folder that it's started in, as a trial does.
- `fix`'s script puts its entries in front even if they're there already. It doesn't cap a soft bound again, so it fails if that day's hard bound is below it.
- `fix`'s script hands on the job's variables as a trial gets them: of two with one name the first is kept, an entry with no name or no `=` is dropped, and with more than about 14,000 it fails without running the command. Their order may change.
- `fix`'s script looks for its secrets beside the name that it was started by, and if there's no such file, beside the file that this name is a link to. A file that lacks one of them counts as unreadable.
