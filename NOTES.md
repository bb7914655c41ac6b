# Notes

## Open questions about the spec
- **What is "the original" failure?** A capture holds settings and no output, so the original is what the command does when it's rerun with all of the failing launch. The report shows it, so that she can see it's the one she meant, and `--match` pins it to a text.
- **Has a failure "gone away" if another takes its place?** Here it has, since only the original failure counts. The report says of each blamed difference whether putting it back makes the command work or fail another way.
- **Put back into what?** Into the reproduction: the working launch plus the blamed differences. If the failing launch has a second, separate cause, putting them back there isn't enough, and the report says so.
- **Is a job flaky if its error is only a number, and that changes at random?** Here it isn't. A number that changes between repeats is left out, whether it's a process ID or `errno=24` against `errno=13`. An error in words does make it flaky.
- **Do "her session's settings" go beyond the four kinds that are captured?** Here they don't, so a trial has the search's user, niceness, CPUs, cgroup and mounts. The alternative is to capture niceness and CPUs too.
- **Should messages about the program's own trouble be masked?** Here they aren't, so a missing `--sample` path is quoted with any secret that's in it. Masking would make a mistyped path harder to see.
- **How far should secrets be guessed?** A password in JSON, a bearer token in a header, a token in a URL's user name, and what follows `,`, `;`, `&` or `?` in an unquoted option are shown. `--secret` hides a variable that has one, but nothing hides such a word of the command. A `--secret` that names no variable is accepted, though it may be a typo.
- **Should the script keep to the search's folders?** It copies the sample as it is when the script is run, with the script itself if that was written there. It copies to /tmp whatever `--scratch` was, so that it runs elsewhere too.
- **Is a number of ten digits always a time?** Here it is, so errors 3221225477 and 3221225781 are one failure unless `--match` names one.

## Rules that must always hold
1. Every difference that it blames is needed: I'm shown that the failure went away when that one was put back.
2. A trial counts only if it fails the way the original did.
3. If the same settings gave different results, I'm told that the command is flaky, and nothing is blamed.
4. Each variable, limit, umask and ignored signal of a trial comes from one of my two captures, and never from the session that I run the search in.
5. Every trial starts in a fresh copy of my sample folder, ends by its deadline, and leaves no process behind.
6. My secrets don't appear in the report or in the script.
7. The script fails as the trials did.
8. Two runs that name different errors are never one failure because a time or a changing ID stands next to the error.
9. A difference that only changes the quotation marks, or a stamp in one of README.md's forms, is never blamed.

## Other rules
- Two runs are the same failure if they end alike and print the same lines, in any order, in the last 64 KB of each stream. A line that one run has there may be in the 64 KB before that in the other. The text of `--match` is sought in all of the output.
- A killed run's unfinished last line counts, unless it follows other lines and may have been cut: the stream ends at a multiple of 4,096 bytes, or was written to in the second half of a run that the deadline, SIGKILL or SIGXCPU ended.
- That comparison leaves out times, numbers and random names that varied between repeats of the failing launch, quoted values of the variables that differ, and lines that a run which worked also printed. The rest of a line counts, with or without spaces. For a line that only the working launch prints, its own repeats show what varies.
- Besides README.md's stamps, a time is a date such as 2027-01-06, a clock with seconds, a duration such as 0.25s or 9 ms, or any number of ten digits or more. A fraction, a zone or a date that's joined to a clock goes with it.
- A number that reads as part of its neighbor goes with it: the 24 of `4982.24`, the 13 of `13:01:46:40`, the -11 of `2027-01-06 01:46:40 -11`, and the 404 of `01:46:40,404 gone`. Three digits after a clock and a comma count if another comma or the end of the line follows, unless they vary.
- A name with no digit is taken for random if every repeat has a new one, of one size and in one place, and the names have mixed capitals, some have digits, or their path has "tmp" in it. With `--repeats 2`, two errors of one size can pass for such a name.
- A quoted value of under three bytes, or a default printed in its place, isn't recognized. Its variable is then listed, with a put-back that "fails another way" and a hint to use `--match`. The one default that's known is /tmp, for TMPDIR. A value that's only part of a longer number or ID isn't a quotation.
- If standard output is never the same twice, only standard error is compared, and the report says so. If that has only harmless lines, the command is flaky. `--match ''` compares just the ending.
- The blamed set has nothing to spare, but a smaller one may exist elsewhere. Flakiness rarer than about one run in `--repeats` may be missed.
- A limit's soft and hard bounds are one difference. A hard bound that this session can't raise itself to stops the search before it starts.
- PWD, if a launch has it, names the trial's folder, so its value is never blamed. Other paths to the real sample aren't redirected, and a sample is refused if a link in its copy would lead into the original. A link to a folder above the sample is allowed.
- What a capture doesn't hold, such as the user, niceness, CPUs, cgroup and mounts, is the same in every trial, and is that of the search. Signals 32 and 33 belong to the C library, and are neither compared nor set.
- Variables reach a trial sorted by name. Of two with one name, the first is kept. A mixture of more than about 14,000 can't be started, and stops the search.
- `record --pid` refuses another user's process, even for root, and one that has overwritten its variables. A capture is only written to a regular file.
- A secret of under four bytes is hidden as its variable's value, but isn't looked for in other text. Nor is a secret that the command prints encoded.
- A secret is hidden in a variable's name, and in the path of the sample or the script, too. A message about the program's own trouble goes to standard error, and quotes a path or a name as I gave it.
- The script has the working launch's locale and zone unless they're blamed, so its quotation marks and stamps may differ from the report's.
- The script and PATH.secrets only replace files that this program wrote. Any other file of either name stops the search before it starts.
- The script passes the command's output through pipes, and waits up to two seconds for them to close. It then kills what's left of its process group, but doesn't hunt stragglers as a trial does.
